import test_tabs { BrowserTab, css, open_tab, role, wait }
import ../drills { belt_colors, house_after, on_belt, open_on, saved, set_limit }
import ../examiner { Shuffler }
import ../rules/candidates { Candidate }
import ../rules/samples { sharp_on_scars }
import ../sittings { KnownShuffler, ana_after, answer, known_seed, place, scores, standing, start }

with test_tabs, Shuffler = KnownShuffler {}

fn drill_report(tab: BrowserTab) -> List<Text> {
  tab.click(role(:tab, "Report"))
  tab.texts(css(".figures, .findings .part"))
}

test "a faultless test signs her off, and leaves her drill as it was" {
  set_time_limit(180s)
  var house = house_after(sharp_on_scars)
  house.rename(1, "Ana")
  tab = open_on(house)
  (report, orange) = (drill_report(tab), on_belt(tab))
  expect tab.texts(css("#findings-scar .tag"))[0] == "Too strict"

  tab.click(role(:tab, "Test"))
  expect standing(tab) == "Not tested"
  tab.click("Start")
  answer(tab, :right)
  expect tab.is_visible("Test result for Ana") and tab.is_visible("Finished on Mar 1, 2027")
  expect scores(tab)
    == "Passed. Every score reaches the mark. | Total 78 of 78 | Scars 24 of 24 | Green 24 of 24 | Shape 24 of 24 | Too slow 0"
  expect standing(tab) == "Signed off Tested Mar 1, 2027"

  tab.reload()
  tab.click(role(:tab, "Test"))
  expect standing(tab) == "Signed off Tested Mar 1, 2027"
  expect saved(tab).current().results.kept == [Candidate.right.sit(seed: known_seed)]
  expect saved(tab).current().history == house.current().history
  expect drill_report(tab) == report and on_belt(tab) == orange
}
