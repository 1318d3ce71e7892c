import test_tabs { css, open_tab }
import ../page_helpers { open_after, put_in, saved }
import ../rules/evidence { Judgement }
import ../rules/grading { Fruit, usual_limits }
import ../rules/samples { judged, sharp_on_scars }

with test_tabs

test "the welcome gives way to the truth about the last orange" {
  tab = open_after([])
  expect tab.is_visible("Where do you draw the line?") and tab.count(css(".feedback")) == 0
  put_in(tab, "Export")
  expect not tab.is_visible("Where do you draw the line?") and tab.count(css(".feedback")) == 1
}

test "in a new browser, Guest's first orange is well scarred, in spots" {
  tab = open_tab("/")
  expect tab.is_visible("Guest is at the belt. Change sorter")
  put_in(tab, "Export")
  expect tab.texts(css(".feedback h2")) == ["Local, not Export"]
  expect tab.is_visible("It counts toward your lines for scars.")
  expect tab.texts(css(".feedback li"))[0] == "Scars 8.7% Local"
  expect saved(tab).current().history[0].fruit.is_scattered
}

test "a wrong choice is corrected, with each defect's amount and grade" {
  tab = open_after([
    Judgement {
      fruit: Fruit { scar: 40, green: 181, shape: 12 },
      chosen: :local,
      limits: usual_limits,
    },
  ])
  expect tab.texts(css(".feedback h2")) == ["Juice, not Local"]
  expect tab.texts(css(".feedback li"))
    == ["Scars 4.0% Local", "Green 18.1% Juice", "Shape 1.2% Export"]
  expect tab.has_text(css(".feedback"), "It's only practice, and doesn't move your lines.")

  // The scars' meter runs to 16%, so the needle is a quarter of the way along.
  (meter, needle) = (tab.bounding_boxes(css(".meter"))[0], tab.bounding_boxes(css(".meter b"))[0])
  expect (needle.x + needle.width / 2.0).is_near(meter.x + meter.width / 4.0, 1.0)
}

test "a right choice says which lines it counts toward" {
  tab = open_after(judged(:shape, [240], :local))
  expect tab.texts(css(".feedback h2")) == ["Right: Local"]
  expect tab.is_visible("It counts toward your lines for shape.")
}

test "an orange with only traces is practice, beside the belt and in her report" {
  fruit = Fruit { scar: 7, green: 15, shape: 25 }
  tab = open_after([Judgement { fruit, chosen: :export, limits: usual_limits }])
  expect tab.texts(css(".feedback h2")) == ["Right: Export"]
  expect tab.is_visible("It has no defect to speak of, so it doesn't move your lines.")

  tab.click("Report")
  expect tab.texts(css(".log tbody tr"))
    == ["1 0.7% 1.5% 2.5% Export Export Right Practice only Look"]
  expect tab.texts(css(".findings header p"))
    == List.filled(3, "From 0 oranges with no other defect to speak of")
}

test "no leaning shows until the third orange on the other side" {
  strict = judged(:green, [18, 20, 22, 24], :export)
    + judged(:green, [32, 36, 40, 44, 50, 56, 70, 80], :local)
  tab = open_after(strict)
  expect tab.texts(css(".progress .tag")) == List.filled(11, "Too early")

  later = open_after(strict + judged(:green, [90], :local))
  expect later.texts(css(".progress .tag"))[..6]
    == ["Too early", "Too early", "Too early", "Too early", "Too strict", "Too early"]
}

test "the panel beside the belt gives each line and her steadiness" {
  expect open_after(sharp_on_scars).texts(css(".progress dl div"))[..3]
    == ["Export line Too strict", "Local line Too lenient", "Steadiness Steady"]
}

test "the panel beside the belt has every verdict that the report has" {
  history = each(sharp_on_scars, samples.badly_fooled, samples.fooled_both_ways)
  tab = open_after(history + judged(:green, [20], :export))
  beside_the_belt = tab.texts(css(".progress .tag"))
  tab.click("Report")
  expect beside_the_belt == tab.texts(css(".findings .tag"))
}

test "the thumbnail is the orange that she graded, with its defect in view" {
  tab = open_after(judged(:green, [200], :juice))
  middle = tab.bounding_box(css(".thumbnail canvas")).width / 2.0
  color = tab.color_at(css(".thumbnail canvas"), middle, middle)
  expect color.g > color.r
}
