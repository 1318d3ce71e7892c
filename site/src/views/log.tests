import test_tabs { css, role }
import ../page_helpers { on_report, open_after }
import ../rules/evidence { Judgement }
import ../rules/grading { Fruit, usual_limits }
import ../rules/samples { judged }

with test_tabs

const mixed = Judgement {
  fruit: Fruit { scar: 120, green: 65, shape: 4 },
  chosen: :local,
  limits: usual_limits,
}

test "the log is newest first, and numbers oranges from her very first" {
  history = judged(:scar, List.filled(303, 20), :export) + [mixed] + judged(:shape, [150], :local)
  tab = on_report(open_after(history))
  expect tab.texts(css(".log tbody tr"))[..3] == [
    "305 0.0% 0.0% 15.0% Local Local Right Shape Look",
    "304 12.0% 6.5% 0.4% Juice Local Missed Practice only Look",
    "303 2.0% 0.0% 0.0% Export Export Right Scars Look",
  ]
}

test "her misses can be picked out, and looked at again" {
  tab = on_report(open_after([mixed] + judged(:green, [20, 30], :export)))
  tab.click("Filter by Result")
  tab.click(role(:checkbox, "Missed"))
  tab.press("escape")
  expect tab.count(css(".log tbody tr")) == 1

  tab.click("Look at orange 1")
  expect tab.texts(css("dialog h2, dialog p"))
    == ["Orange 1: Juice", "Scars 12.0%, green 6.5% and shape 0.4%. You put it in Local."]
  tab.press("escape")
  expect tab.count(css("dialog")) == 0
}

test "grades are sorted by their names, and a miss is marked in red" {
  tab = on_report(open_after(judged(:scar, [20], :export) + judged(:scar, [50, 150], :juice)))
  tab.click(css(".log th button", showing: "True grade"))
  expect tab.texts(css(".log tbody td:nth-child(5)")) == ["Export", "Juice", "Local"]
  expect tab.texts(css(".log tbody tr:has(.danger) td:first-child")) == ["2"]
}
