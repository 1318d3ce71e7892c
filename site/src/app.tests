import test_tabs { css, open_tab, wait }

test "an orange is painted with its scar in view, and the arrow keys roll that away"
    with test_tabs {
  tab = open_tab("/")
  middle = tab.bounding_box(css("canvas")).width / 2.0
  expect tab.color_at(css("canvas"), middle, middle).r < 200
  for _ in 0..3 { tab.press_in(css(".orange"), "right") }

  wait(100ms)
  expect tab.color_at(css("canvas"), middle, middle).r > 220
}
