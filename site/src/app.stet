import icons { Icon }
import site
import widgets/dialog
import widgets/shortcuts
import widgets/tabs
import ./bench
import ./coach
import ./examiner { RandomShuffler, Shuffler }
import ./screens { Screen }
import ./scrolling { OpenAtTop }
import ./views/belt { bin_keys }
import ./views/crew { CrewScreen }
import ./views/drill { Drill }
import ./views/exam { ExamBelt, ExamScreen }
import ./views/kept { question_about }
import ./views/limits { LimitsScreen }
import ./views/report { ReportScreen }

const config = site.Config { base: "./" }

with Shuffler = RandomShuffler {}

// A record is only erased, or a test deleted, once somebody has said yes to that.
claim before bench.save(change) {
  (change.erased_id() is none and change is not :delete_exam(_, _))
    or dialog.confirm(is_destructive: true) returned true
}

// That yes was to a question about the very test that's deleted.
claim before bench.delete_exam(person, named) {
  dialog.confirm(title: question_about(person, named)) returned true
}

// Nothing goes round that, whether by the slot, another slot or the browser's storage itself.
claim never uses Storage.set except [bench.save]

view Page() {
  var keys = shortcuts.Listener()

  // A key that's held down would otherwise grade a stream of oranges unseen.
  fn press(event: KeyEvent) {
    if not event.repeat and @keys.press(event, bin_keys) is some(grade) {
      if examiner.is_under_way {
        examiner.grade(grade, event.time_stamp)
      } else {
        coach.grade(grade, event.time_stamp)
      }
    }
  }

  <div class="page" on.keydown={press(event)}>
    if examiner.on_belt is some(fruit) { <ExamBelt fruit={fruit}/> } else { <Screens/> }
    <OpenAtTop/>
    <dialog.ConfirmDialog/>
  </div>
}

view Screens() {
  <header class="masthead">
    <h1>"Grading Oranges " <em>"by Eye"</em></h1>
    <tabs.Tabs
      id="screens"
      aria-label="Screens"
      items={Screen.all}
      selected={screens.screen}
      on.select={screens.show(value)}
    >
      view label(screen) { {screen.label} }
    </tabs.Tabs>
    <button
      class="ghost who"
      aria-label="{bench.sorter.name} is at the belt. Change sorter"
      on.click={screens.show(:crew)}
    >
      <Icon name={icons.user_round}/><span>{bench.sorter.name}</span>
    </button>
  </header>
  <main>
    if bench.is_unreadable {
      <p class="alert warning" role="alert">
        "The saved records couldn't be read, so the drill has started afresh."
      </p>
    }
    <tabs.Panel id="screens">
      match screens.screen {
        :drill => <Drill/>
        :exam => <ExamScreen/>
        :report => <ReportScreen/>
        :limits => <LimitsScreen/>
        :crew => <CrewScreen/>
      }
    </tabs.Panel>
  </main>
}
