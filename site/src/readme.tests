// The first session in README.md, step by step.
import test_tabs { css, open_blank_tab, role, wait }
import ./exam_helpers { KnownShuffler, answer, printed, scores, shown_standing }
import ./examiner { Shuffler }
import ./page_helpers { on_report }

with test_tabs, Shuffler = KnownShuffler {}

test "a newcomer drills, reads a report and signs Ana off" {
  set_time_limit(240s)
  tab = open_blank_tab()
  tab.set_reduced_motion(true)
  tab.visit("/")
  wait(1s)
  tab.press("1")
  expect tab.texts(css(".feedback h2")) == ["Local, not Export"]
  expect tab.texts(css(".feedback li"))[0] == "Scars 8.7% Local"

  on_report(tab).click("See an example")
  expect tab.texts(css("#findings-scar .tag"))[..3] == ["Too strict", "Too strict", "Steady"]
  expect tab.texts(css("#findings-scar .part p"))[0]
    == "You draw it at about 2.0%, and probably between 1.9% and 2.1%. The limit is 3.0%."
  expect tab.has_text(css(".advice li", showing: "Inconsistent on green"), "Slow down")

  for button in ["Crew", "Add a sorter"] { tab.click(button) }
  tab.type("Name", "Ana")
  for button in ["Save", "Drill Ana", role(:tab, "Test")] { tab.click(button) }
  expect shown_standing(tab) == "Not tested"
  tab.click("Start")
  answer(tab, :strict_on_four)
  expect scores(tab).starts_with("Passed.") and scores(tab).contains("Scars 20 of 24")
  expect printed(tab).ends_with("Standing now: Signed off | Supervisor's signature")
}
