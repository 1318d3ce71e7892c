// Everyone who drills on this device, for the supervisor to compare and to hand the belt between.
import fields
import icons { Icon }
import extra/data_table { column }
import widgets/dialog
import widgets/menus
import ../advice { advise }
import ../bench
import ../rules/assessment { assess }
import ../rules/grading { Defect }
import ../rules/settings { Settings }
import ../rules/sorter { Sorter, count_right, crate_size }
import ../rules/standing { standing }
import ../screens
import ../words
import ./name_dialog { NameDialog }
import ./standing_line { StandingLine }

data Member {
  id: Int,
  name: Text,
  graded: Int,
  percent_right: Int?,
  lines_found: Int,
  faults: List<Text>,
  standing: Text,
  tests_finished: Int,
  tests_kept: Int,
}

Member is fields.Fields

const columns = [
  column("name", "Sorter", cell_class: "wrap"),
  column("graded", "Graded"),
  column("percent_right", "Right, of last {crate_size}", width: 105),
  column("lines_found", "Lines found"),
  column("faults", "To work on", width: 250, cell_class: "wrap", has_data: false),
  column("standing", "Standing", width: 195),
  data_table.actions_column("Actions", width: 190),
]

fn summarize(person: Sorter, settings: Settings) -> Member {
  assessments = Defect.all.map(defect => assess(person.history, settings.limits, defect))
  latest = person.latest(crate_size)
  Member {
    id: person.id,
    name: person.name,
    graded: person.graded,
    percent_right: if latest.is_empty() { none } else { 100 * count_right(latest) / latest.size },
    lines_found: assessments.sum(found => found.lines_found()),
    faults: assessments.flat_map(found => advise(found)).map(item => item.title),
    standing: words.standing_label(standing(person.results, settings)).label,
    tests_finished: person.results.finished,
    tests_kept: person.results.kept.size,
  }
}

pub view CrewScreen() {
  var is_adding = false
  var renaming: Member? = none
  live members = bench.crew.map(person => summarize(person, bench.settings_in_force))
  live table = data_table.table(
    @members,
    member => "{member.id}",
    columns,
    default_sort: "name",
    is_paged: false,
  )

  <div class="screen">
    <header>
      <div>
        <h2>"The crew"</h2>
        <p>
          "Each sorter has a record of her own. They're kept in this browser, and sent nowhere."
        </p>
      </div>
      <button class="primary" on.click={@is_adding = true}>"Add a sorter"</button>
    </header>
    <section class="panel crew">
      <data_table.Table table={@table} label="The crew" class="fitted">
        view cell(member, field) {
          match field {
            "name" => {
              <strong>{member.name}</strong>
              if member.id == bench.sorter.id {
                " " <span class="tag tone-good">"At the belt"</span>
              }
            }
            "percent_right" => if member.percent_right is some(right) { "{right}%" } else { "–" }
            "lines_found" => "{member.lines_found} of 6"
            "faults" => if member.faults.is_empty() {
              <span class="muted">"Nothing so far"</span>
            } else {
              for fault in member.faults { <div>{fault}</div> }
            }
            "standing" => if bench.crew.first_where(it => it.id == member.id) is some(person) {
              <StandingLine results={person.results}/>
            }
            "actions" => <Actions member={member} on.rename={@renaming = member}/>
            else => "{@table.cell_text(member, field)}"
          }
        }
      </data_table.Table>
    </section>
  </div>
  if @is_adding { <NameDialog on.close={@is_adding = false}/> }
  if @renaming is some(member) {
    <NameDialog id={member.id} old_name={member.name} on.close={@renaming = none}/>
  }
}

view Actions(member: Member, on.rename) {
  <div class="actions">
    <button
      class="small"
      aria-label="Drill {member.name}"
      on.click={screens.start_drill(member.id)}
    >
      "Drill"
    </button>
    <button
      class="small"
      aria-label="Report for {member.name}"
      on.click={screens.show_report(member.id)}
    >
      "Report"
    </button>
    <menus.Menu class="ghost icon small" aria-label="More for {member.name}">
      view label() { <Icon name={icons.ellipsis}/> }
      <menus.MenuItem on.click={on.rename()}>"Rename"</menus.MenuItem>
      <menus.MenuItem
        disabled={member.graded == 0 and member.tests_finished == 0}
        on.click={ask_to_clear(member)}
      >
        "Start over"
      </menus.MenuItem>
      <menus.MenuItem disabled={bench.crew.size == 1} on.click={ask_to_remove(member)}>
        "Remove"
      </menus.MenuItem>
    </menus.Menu>
  </div>
}

action ask_to_clear(member: Member) {
  skip if running

  if await dialog.confirm(
    "Start {member.name} over?",
    detail: loss(member),
    accept: "Erase the record",
    is_destructive: true,
  ) {
    bench.clear_record(member.id)
  }
}

action ask_to_remove(member: Member) {
  skip if running

  if await dialog.confirm(
    "Remove {member.name}?",
    detail: loss(member),
    accept: "Remove the sorter",
    is_destructive: true,
  ) {
    bench.remove_sorter(member.id)
  }
}

fn loss(member: Member) -> Text {
  tests = if member.tests_kept == 0 {
    ""
  } else {
    " and {member.tests_kept.with_noun("test", "tests")}"
  }

  "The record of {member.graded.with_noun("orange", "oranges")}{tests} will be lost for good."
}
