// Every screen is drawn in the one page, which would otherwise stay scrolled as the last one was.
import browser
import ./examiner
import ./screens { Screen }

// What fills the page. It opens at its top whenever this changes, and nothing else moves it, such
// as a choice or another tab's save.
type Showing =
  | screen(Screen)
  | exam_belt
  | fresh_result
  | kept_result
  | example
  | report(sorter_id: Int)

live showing: Showing = match screens.screen {
  :exam if examiner.is_under_way => :exam_belt
  :exam if examiner.ending is some(:finished(_)) => :fresh_result
  :report if screens.open_exam is not none => :kept_result
  :report if screens.shows_example => :example
  :report => :report(screens.reported.id)
  else => :screen(screens.screen)
}

pub view OpenAtTop() {
  task follow {
    restart on @showing

    go_to_top()
  }
}

// Reference oranges aren't a kind of `Showing`, since the drill mustn't move as they come, or when
// another tab dismisses them. Their own button calls this.
pub fn go_to_top() { Window.scroll("html", 0, 0) }

// A reload opens the drill, and the browser would scroll that to her place on some other screen.
task forget_place_on_reload { window.history.scroll_restoration = :manual }
