// Her kept tests in a table, from which any of them can be opened.
import fields
import locale
import extra/data_table { column }
import ../rules/exam { Exam }
import ../rules/results { Numbered, Results }

data Row { number: Int, date: Text, outcome: Text, total: Int, scar: Int, green: Int, shape: Int }

Row is fields.Fields

const columns = [
  column("number", "Test"),
  column("date", "Date", sortable: false),
  column("outcome", "Result"),
  column("total", "Total, of 78"),
  column("scar", "Scars, of 24"),
  column("green", "Green, of 24"),
  column("shape", "Shape, of 24"),
  data_table.actions_column("Open", width: 80),
]

fn Row.new(number: Int, exam: Exam) -> Row {
  [total, scar, green, shape] =
    exam.scores().map(it => it.right) else panic("there are four scores")
  outcome = if exam.is_passed() { "Passed" } else { "Failed" }
  Row { number, date: locale.date(exam.finished_on), outcome, total, scar, green, shape }
}

pub view KeptExams(results: Results, on.open: Numbered) {
  live table = data_table.table(
    results.kept.map(it => Row(it.number, it.exam)),
    row => "{row.number}",
    columns,
    default_sort: "-number",
    is_paged: false,
  )

  fn open(number: Int) {
    if results.kept.first_where(it => it.number == number) is some(found) { on.open(found) }
  }

  <section class="panel kept">
    <h2>"Your tests"</h2>
    <p class="muted">"Your first test is kept, and your latest four."</p>
    <data_table.Table table={@table} label="Your tests">
      view cell(row, field) {
        match field {
          "actions" => <button
            class="small"
            aria-label="Open test {row.number}"
            on.click={open(row.number)}
          >
            "Open"
          </button>
          else => "{@table.cell_text(row, field)}"
        }
      }
    </data_table.Table>
  </section>
}
