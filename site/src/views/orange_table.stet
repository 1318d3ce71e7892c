// Oranges that she was given, in a table from which any of them can be picked up again.
import fields
import extra/data_table { Column, column }
import widgets/dialog
import ../rules/grading { Fruit, Grade }
import ../words { percent }
import ./orange { Orange }

// It has no bin if it went by as too slow.
pub data Given { number: Int, fruit: Fruit, truth: Grade, chosen: Grade? }

fn Given.is_right(self) -> Bool { @chosen == @truth }

// The table sorts and filters by the words that she reads, so a row has those beside its orange.
pub type Row { orange: Given, true_grade: Text, bin: Text, outcome: Text, counts_for: Text }

pub Row is fields.Fields

pub fn Row.new(orange: Given, counts_for: Str = "") -> Row {
  Row {
    orange,
    true_grade: orange.truth.label,
    bin: orange.chosen.map(bin => bin.label) else "Too slow",
    outcome: if orange.is_right() { "Right" } else { "Missed" },
    counts_for,
  }
}

const usual_columns = [
  column("orange.number", "No."),
  column("orange.fruit.scar", "Scars"),
  column("orange.fruit.green", "Green"),
  column("orange.fruit.shape", "Shape"),
  column("true_grade", "True grade"),
  column("bin", "Your bin"),
]

pub const outcome_column = column("outcome", "Result", filter: true)
pub const counts_for_column = column("counts_for", "Counts toward", filter: true)

// Each of `filters` is one more column, which she can filter by.
pub view OrangeTable(
  title: Str,
  rows: List<Row>,
  filters: List<Column> = [],
  is_newest_first: Bool = false,
  ...section,
) {
  var query = data_table.Query { page_size: 10 }
  var picked: Given? = none
  live columns = usual_columns + filters + [data_table.actions_column("Look again", width: 80)]
  live table = data_table.table(
    rows,
    row => "{row.orange.number}",
    @columns,
    @query,
    default_sort: if is_newest_first { "-orange.number" } else { "orange.number" },
    on.query: @query = value,
  )

  <section class="panel" ...>
    <header class="row">
      <h2>{title}</h2>
      for filter in filters key filter.field {
        <data_table.Filter table={@table} field={filter.field}/>
      }
    </header>
    <data_table.Table table={@table} label={title} cards={false}>
      view cell(row, field) {
        orange = row.orange
        match field {
          "orange.fruit.scar" => "{percent(orange.fruit.scar)}"
          "orange.fruit.green" => "{percent(orange.fruit.green)}"
          "orange.fruit.shape" => "{percent(orange.fruit.shape)}"
          "outcome" => <span class.danger={not orange.is_right()}>{row.outcome}</span>
          "actions" => <button
            class="small"
            aria-label="Look at orange {orange.number}"
            on.click={@picked = orange}
          >
            "Look"
          </button>
          else => "{@table.cell_text(row, field)}"
        }
      }
    </data_table.Table>
    <data_table.Footer table={@table}/>
  </section>
  if @picked is some(orange) { <SecondLook orange={orange} on.close={@picked = none}/> }
}

view SecondLook(orange: Given, on.close) {
  (number, fruit) = (orange.number, orange.fruit)

  <dialog.Dialog aria-label="Orange {number}" on.close={on.close()}>
    <div class="second-look">
      <h2>"Orange {number}: {orange.truth.label}"</h2>
      <Orange fruit={fruit} size={440} label="Orange {number}, which can be rolled"/>
      <p>
        "Scars {percent(fruit.scar)}, green {percent(fruit.green)} and shape {percent(fruit.shape)}. "
        if orange.chosen is some(bin) {
          "You put it in {bin.label}."
        } else {
          "It went by as too slow."
        }
      </p>
      <button autofocus on.click={on.close()}>"Close"</button>
    </div>
  </dialog.Dialog>
}
