import json
import test_tabs { css, open_tab, wait }
import ./page_helpers {
  belt_colors, house_after, on_belt, open_after, open_on, open_on_text, put_in, saved, set_limit,
}
import ./rules/evidence { Judgement }
import ./rules/grading { Fruit }
import ./rules/old_saves { saved_without_limits }
import ./rules/packhouse { Packhouse }
import ./rules/samples { judged, sharp_on_scars }

with test_tabs

test "each bin, and its key, records a choice for the orange that was shown" {
  tab = open_after([])
  shown = on_belt(tab)
  for bin in ["Juice", "Export", "Local"] { put_in(tab, bin) }

  for key in ["1", "2", "3"] {
    wait(2s)
    tab.press(key)
  }

  history = saved(tab).current().history
  expect history.map(it => it.chosen.name).join(" ") == "juice export local export local juice"
  expect history[0].fruit == shown and history[5].took_ms / 100 == 20
}

test "a double click or a held key grades just one orange" {
  tab = open_after([])
  wait(1s)
  tab.double_click("Export")
  expect saved(tab).current().graded == 1

  wait(1s)
  tab.key_down("2")
  wait(1s)
  tab.key_repeat("2")
  tab.key_up("2")
  expect saved(tab).current().graded == 2
}

test "her 0.3 s and her time run from when the orange reaches the screen, however late that is" {
  (late, other) = (open_after([]), open_tab("/"))

  // A hidden tab paints nothing, like a slow one that's still building the orange.
  late.hide()
  put_in(other, "Export")
  wait(5s)
  late.show()
  wait(200ms)
  late.click("Juice")
  expect saved(late).current().graded == 1

  wait(800ms)
  late.click("Juice")
  expect saved(late).current().history.map(it => (it.took_ms + 50) / 100)[1..] == [10]
}

test "the crate shows which were right, and the next orange starts a new one" {
  tab = open_after(
    judged(:scar, List.filled(13, 20), :export) + judged(:green, List.filled(7, 200), :local)
  )
  expect tab.texts(css(".crate p")) == ["Crate 1 · 13 of 20 right"]
  expect tab.count(css(".pips .right")) == 13 and tab.count(css(".pips .wrong")) == 7
  put_in(tab, saved(tab).limits.grade(on_belt(tab)).label)
  expect tab.texts(css(".crate p")) == ["Crate 2 · 1 of 1 right"]
    and tab.count(css(".pips i")) == 20
}

test "a reload keeps the orange on the belt, and grading brings another" {
  tab = open_after([])
  put_in(tab, "Local")
  wait(1s)
  before = belt_colors(tab)
  tab.reload()
  expect belt_colors(tab) == before
  put_in(tab, "Local")
  expect belt_colors(tab) != before
}

test "the rollers turn the orange until they're stopped" {
  tab = open_tab("/")
  first = belt_colors(tab)
  wait(200ms)
  expect belt_colors(tab) != first
  tab.click("Stop the rollers")
  wait(100ms)
  stopped = belt_colors(tab)
  wait(1s)
  expect belt_colors(tab) == stopped and tab.is_visible("Start the rollers")
}

test "at 4 frames a second or more, the rollers bring a hidden patch well into view within 7 s" {
  set_time_limit(240s)
  var house = Packhouse()
  house.clear_record(1, 296)
  tab = open_on(house)
  expect on_belt(tab) == Fruit { green: 80, seed: 296 }
  tab.set_frame_rate(each(4, 6, 60))
  tab.click("Start the rollers")

  // The grid only covers the middle of the orange.
  var waited = 0s
  while waited <= 7s and not belt_colors(tab).any(it => it.g > it.r) {
    wait(250ms)
    waited += 250ms
  }

  expect 1s < waited <= 7s
}

test "a drag or an arrow key rolls the orange, and a drag that's cut short lets go of it" {
  tab = open_after([])
  first = belt_colors(tab)
  tab.press_in("The orange to grade", "right")
  wait(100ms)
  pushed = belt_colors(tab)
  expect pushed != first

  tab.finger_down("The orange to grade", 100.0, 200.0)
  tab.finger_move("The orange to grade", 250.0, 200.0)
  tab.cancel_touch()
  wait(100ms)
  dragged = belt_colors(tab)
  expect dragged != pushed

  tab.point_at("The orange to grade", 150.0, 150.0)
  wait(1s)
  expect belt_colors(tab) == dragged
}

test "starting the rollers turns an orange that has been picked up" {
  tab = open_after([])
  tab.press_in("The orange to grade", "right")
  wait(100ms)
  held = belt_colors(tab)
  tab.click("Start the rollers")
  wait(200ms)
  expect belt_colors(tab) != held
}

test "two tabs share one record, and show the same orange" {
  (one, other) = (open_after([]), open_tab("/"))
  put_in(one, "Export")
  next = on_belt(one)
  put_in(other, "Juice")
  expect saved(one).current().graded == 2 and saved(one).current().history[1].fruit == next
}

test "a full crate offers the report" {
  tab = open_after(judged(:scar, List.filled(19, 20), :export))
  expect not tab.is_visible("Crate done. See your report")
  put_in(tab, "Local")
  tab.click("Crate done. See your report")
  expect tab.is_visible("Report for Guest")
}

test "saved text that breaks a rule is set aside, and she's told" {
  broken = json.encode(house_after(sharp_on_scars)).replace(`"export":30`, `"export":0`)
  tab = open_on_text(broken)
  expect tab.is_visible("The saved records couldn't be read, so the drill has started afresh.")
  put_in(tab, "Local")
  expect saved(tab).current().graded == 1 and tab.stored(:local, "packhouse.unread") == broken
}

test "with the storage full, she's told, and can go on grading" {
  tab = open_after([])
  tab.set_storage_full(true)
  put_in(tab, "Local")
  put_in(tab, "Local")
  expect tab.has_text(css(".crate p"), "of 2 right") and tab.count(css("[role=alert]")) == 1
}

test "every screen fits a phone, with the bins in reach" {
  tab = open_after(sharp_on_scars)
  tab.resize(360, 640)
  bin = tab.bounding_box("Juice")
  expect bin.y + bin.height <= 640.0
  for screen in ["Test", "Report", "Limits", "Crew", "Drill"] {
    tab.click(test_tabs.role(:tab, screen))
    expect not tab.overflows_horizontally(css("html"))
  }
}

test "clicking and typing at random never breaks the page" {
  set_time_limit(120s)
  tab = open_after(sharp_on_scars)
  tab.run_random_steps(120)
  expect not saved(tab).sorters.is_empty()
}

test "old records open, as graded under the limits that were saved with them" {
  tab = open_on_text(saved_without_limits)
  expect tab.texts(css(".feedback h2")) == ["Right: Export"]
  expect tab.is_visible("It counts toward your lines for scars.")

  // They keep those limits once others have been saved.
  limits = saved(tab).limits
  set_limit(tab, "Scars, export", 3)
  tab.reload()
  expect tab.texts(css(".feedback h2")) == ["Right: Export"]
  expect saved(tab).sorters.map(it => "{it.id} {it.name} {it.next_seed} {it.graded}")
    == ["1 Guest 21 0", "3 Ana 9 41"]
  fruit = Fruit { scar: 40, is_scattered: true, seed: 8 }
  expect saved(tab).current().history
    == [Judgement { fruit, chosen: :export, limits, took_ms: 1500, led_to_references: true }]
}

test "limits that are saved in one tab apply to the next choice in another, and to none before" {
  (supervisor, sorter) = (open_after([]), open_tab("/"))
  put_in(sorter, "Export")
  set_limit(supervisor, "Scars, export", 5)
  put_in(sorter, "Export")
  expect saved(sorter).current().history.map(it => it.limits.scar.export) == [30, 50]
}

test "each test is shuffled and painted afresh" {
  tab = open_after([])
  tab.click("Test")
  var firsts = List<List<test_tabs.TestColor>>()
  for _ in 0..3 {
    tab.click("Start")
    wait(1s)
    expect not firsts.has(belt_colors(tab))
    firsts.push(belt_colors(tab))
    tab.click("Stop the test")
  }
}
