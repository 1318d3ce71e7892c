// Every screen is drawn in the one page, which would otherwise stay scrolled as the last one was.
import browser

// This goes to the top when it appears, and again whenever its key changes.
pub view OpenAtTop() {
  task scroll { Window.scroll("html", 0, 0) }
}

// A reload opens the drill, and the browser would scroll that to her place on some other screen.
task forget_place_on_reload { window.history.scroll_restoration = :manual }
