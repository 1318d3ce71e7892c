import site
import widgets/shortcuts
import ./bench
import ./views/belt { bin_keys }
import ./views/drill { Drill }

const config = site.Config { base: "./" }

view Page() {
  var keys = shortcuts.Listener()

  // A key that's held down would otherwise grade a stream of oranges unseen.
  fn press(event: KeyEvent) {
    if not event.repeat and @keys.press(event, bin_keys) is some(grade) { bench.grade(grade) }
  }

  <div class="page" on.keydown={press(event)}>
    <header class="masthead">
      <h1>"Grading Oranges " <em>"by Eye"</em></h1>
    </header>
    <main><Drill/></main>
  </div>
}
