// Times her look at an orange, in the drill or in a test.

// A press that comes sooner than this is the second half of a double click. She hasn't seen the
// new orange yet, so it mustn't count as her opinion of it.
const shortest_look = 300ms
const longest_look = 1h

pub helper stopwatch() {
  // It's none while the orange is being painted. Like an event's `time_stamp`, it's in
  // milliseconds.
  var shown_at: F64? = none

  pub fn reset() { @shown_at = none }

  // Starts from when what has just been drawn reaches the screen, and waits until then.
  pub fn start() {
    reset()
    @shown_at = await Window.next_frame()
  }

  // How long she looked before a press, or none if it came too soon to count.
  pub fn look_before(pressed_at: F64) -> Duration? {
    look = Duration.from_ms((pressed_at - try @shown_at).to_int_clamped(0, longest_look.ms()))
    if look < shortest_look { none } else { look }
  }
}
