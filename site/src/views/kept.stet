// Her kept tests in a table, from which any of them can be opened or deleted.
import fields
import locale
import extra/data_table { column }
import widgets/dialog
import ../bench
import ../rules/exam { Exam }
import ../rules/results { Numbered }
import ../rules/sorter { Sorter }

data Row { number: Int, date: Text, outcome: Text, total: Int, scar: Int, green: Int, shape: Int }

Row is fields.Fields

const columns = [
  column("number", "Test"),
  column("date", "Date", sortable: false),
  column("outcome", "Result"),
  column("total", "Total, of 78"),
  column("scar", "Scars, of 24"),
  column("green", "Green, of 24"),
  column("shape", "Shape, of 24"),
  data_table.actions_column("Actions", width: 150),
]

fn Row.new(number: Int, exam: Exam) -> Row {
  [total, scar, green, shape] =
    exam.scores().map(it => it.right) else panic("there are four scores")
  outcome = if exam.is_passed() { "Passed" } else { "Failed" }
  Row { number, date: locale.date(exam.finished_on), outcome, total, scar, green, shape }
}

pub view KeptExams(person: Sorter, on.open: Numbered) {
  live table = data_table.table(
    person.results.kept.map(it => Row(it.number, it.exam)),
    row => "{row.number}",
    columns,
    default_sort: "-number",
    is_paged: false,
  )

  <section class="panel kept">
    <h2>"Your tests"</h2>
    <p class="muted">"Your first test is kept, and your latest four."</p>
    <data_table.Table table={@table} label="Your tests" class="fitted">
      view cell(row, field) {
        match field {
          "actions" => if person.results.kept.first_where(it => it.number == row.number)
              is some(listed) {
            <div class="actions">
              <button class="small" aria-label="Open test {row.number}" on.click={on.open(listed)}>
                "Open"
              </button>
              <button
                class="small"
                aria-label="Delete test {row.number}"
                on.click={ask_to_delete(person, listed)}
              >
                "Delete"
              </button>
            </div>
          }
          else => "{@table.cell_text(row, field)}"
        }
      }
    </data_table.Table>
  </section>
}

// It holds on to who and what was named, whatever another tab does while she's deciding.
action ask_to_delete(person: Sorter, named: Numbered) {
  skip if running

  standing = if named.number == person.results.finished {
    " It's her latest, so her standing will still go by it until she finishes another."
  } else {
    ""
  }

  if await dialog.confirm(
    question_about(person, named),
    detail: "She finished it on {locale.date(named.exam.finished_on)}. Its result will be lost for good.{standing}",
    accept: "Delete the test",
    is_destructive: true,
  ) {
    bench.delete_exam(person, named)
  }
}

pub fn question_about(person: Sorter, named: Numbered) -> Text {
  "Delete test {named.number} for {person.name}?"
}
