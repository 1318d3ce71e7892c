// Helpers for the page's tests of taking a test, and of its result.
import test_tabs { BrowserTab, css, role, wait }
import ./examiner { Shuffler }
import ./rules/candidates { Candidate }
import ./rules/exam { Exam }
import ./rules/grading { usual_limits }
import ./rules/packhouse { Packhouse }
import ./rules/paper { paper }

pub const known_seed: u32 = 7

pub data KnownShuffler {}

pub KnownShuffler is Shuffler {
  fn seed(self) -> u32 { known_seed }
}

// Ana has joined Guest, has the belt, and has finished these tests.
pub fn ana_after(exams: [Exam]) -> Packhouse {
  var house = Packhouse()
  house.add("Ana", 5)
  house.switch_to(2)
  for exam in exams { house.keep_exam(house.current().record_id(), exam) }

  house
}

pub fn start(tab: BrowserTab) {
  tab.click(role(:tab, "Test"))
  tab.click("Start")
}

// She answers the oranges at these places with the keys, going by the usual limits.
pub fn answer(tab: BrowserTab, candidate: Candidate, from: Int = 1, to: Int = 78) {
  for fruit in paper(usual_limits, known_seed)[from - 1..to] {
    bin = candidate.answer(fruit, usual_limits) else {
      wait(8050ms)
      continue
    }

    wait(400ms)
    tab.press("{bin.rank + 1}")
  }
}

pub fn delete_test(tab: BrowserTab, number: Int) {
  tab.click("Delete test {number}")
  tab.click("Delete the test")
}

pub fn place(tab: BrowserTab) -> Text { tab.texts(css(".place")).join("") }

pub fn shown_standing(tab: BrowserTab) -> Text { tab.texts(css(".standing")).join(" | ") }

pub fn scores(tab: BrowserTab) -> Text { tab.texts(css(".outcome, .scores dl div")).join(" | ") }

// What the open result says on paper, leaving out its scores and findings.
pub fn printed(tab: BrowserTab) -> Text {
  tab.set_printing(true)
  parts = tab.texts(css(".result > :not(.panel)"))
  tab.set_printing(false)
  parts.join(" | ")
}
