import test_tabs { css, wait }
import ../page_helpers { open_after, saved }
import ../rules/samples { judged }

with test_tabs

const grounding = judged(:green, [30, 35, 40], :export)
  + judged(:green, [90, 100], :local)
  + judged(:green, [250, 280, 300], :juice)

test "three misses one way stop the belt, and show oranges round that limit" {
  tab = open_after(grounding + judged(:green, [190, 200, 210], :local, is_scattered: true))
  expect tab.texts(css(".references header")) == [
    "You're drifting lenient on green Of your last 11 with green patches, you let through 3 that were over the local limit. Here's where that line really is.",
  ]
  expect tab.texts(css(".references figcaption")) == [
    "Within 12.6% of the peel green Local",
    "At the limit 18.0% of the peel green Local",
    "Over 25.2% of the peel green Juice",
  ]
  expect tab.attribute("Scattered spots", "aria-pressed") == "true"
}

test "no key grades the hidden orange, and the references stay until she leaves them" {
  tab = open_after(grounding + judged(:green, [45, 50, 60], :local))
  expect tab.has_text(css(".references"), "you sent down 3 that were within the export limit")
  wait(1s)
  tab.press("1")
  tab.reload()
  tab.click("Back to the belt")  // This is as quick as the second half of a double click.
  expect saved(tab).current().graded == 11 and tab.is_focused("Back to the belt")

  // The time that she spends on them isn't put down to the next orange.
  wait(30s)
  tab.press("enter")
  tab.press("1")
  expect saved(tab).current().graded == 11
  wait(1s)
  tab.press("1")
  expect saved(tab).current().history[11].took_ms < 1200
  expect tab.is_visible("Export") and tab.count(css(".references")) == 0
}

test "the references can be seen as one patch or as spots" {
  tab = open_after(grounding + judged(:green, [45, 50, 60], :local))
  canvas = css(".references figure:nth-child(2) canvas")
  middle = tab.bounding_box(canvas).width / 2.0
  expect tab.color_at(canvas, middle + 25.0, middle).r < 150
  tab.click("Scattered spots")
  expect tab.color_at(canvas, middle + 25.0, middle).r > 150
}
