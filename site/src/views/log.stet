// Her latest oranges in a table, from which any of them can be picked up again.
import fields
import extra/data_table { column }
import widgets/dialog
import ../rules/grading { Fruit, Limits }
import ../rules/sorter { Sorter }
import ../words { noun, percent }
import ./orange { Orange }

data Entry { number: Int, fruit: Fruit, truth: Text, chosen: Text, outcome: Text, counts_for: Text }

Entry is fields.Fields

const columns = [
  column("number", "No."),
  column("fruit.scar", "Scars"),
  column("fruit.green", "Green"),
  column("fruit.shape", "Shape"),
  column("truth", "True grade"),
  column("chosen", "Your bin"),
  column("outcome", "Result", filter: true),
  column("counts_for", "Counts toward", filter: true),
  data_table.actions_column("Look again", width: 80),
]

fn entries(person: Sorter, limits: Limits) -> List<Entry> {
  first_number = person.graded - person.history.size + 1
  List.filled_by(person.history.size, i => {
    judgement = person.history[i]
    Entry {
      number: first_number + i,
      fruit: judgement.fruit,
      truth: judgement.true_grade().label,
      chosen: judgement.chosen.label,
      outcome: if judgement.is_right() { "Right" } else { "Missed" },
      counts_for: match judgement.use_under(limits) {
        :counts(defect) => defect.label
        :outdated(defect) => "Left out: limits for {noun(defect)} changed"
        :practice => "Practice only"
      },
    }
  })
}

pub view Log(person: Sorter, limits: Limits) {
  var query = data_table.Query { page_size: 10 }
  var picked: Entry? = none
  live table = data_table.table(
    entries(person, limits),
    entry => "{entry.number}",
    columns,
    @query,
    default_sort: "-number",
    on.query: @query = value,
  )

  <section class="panel log">
    <header class="row">
      <h2>"Your latest oranges"</h2>
      <data_table.Filter table={@table} field="outcome"/>
      <data_table.Filter table={@table} field="counts_for"/>
    </header>
    <data_table.Table table={@table} label="Your latest oranges" cards={false}>
      view cell(entry, field) {
        match field {
          "fruit.scar" => "{percent(entry.fruit.scar)}"
          "fruit.green" => "{percent(entry.fruit.green)}"
          "fruit.shape" => "{percent(entry.fruit.shape)}"
          "outcome" => <span class.danger={entry.chosen != entry.truth}>{entry.outcome}</span>
          "actions" => <button
            class="small"
            aria-label="Look at orange {entry.number}"
            on.click={@picked = entry}
          >
            "Look"
          </button>
          else => "{@table.cell_text(entry, field)}"
        }
      }
    </data_table.Table>
    <data_table.Footer table={@table}/>
  </section>
  if @picked is some(entry) {
    <SecondLook
      number={entry.number}
      fruit={entry.fruit}
      truth={entry.truth}
      on.close={@picked = none}
    >
      "You put it in {entry.chosen}."
    </SecondLook>
  }
}

// `children` say what she did with it.
pub view SecondLook(number: Int, fruit: Fruit, truth: Str, children: view(), on.close) {
  <dialog.Dialog aria-label="Orange {number}" on.close={on.close()}>
    <div class="second-look">
      <h2>"Orange {number}: {truth}"</h2>
      <Orange fruit={fruit} size={440} label="Orange {number}, which can be rolled"/>
      <p>
        "Scars {percent(fruit.scar)}, green {percent(fruit.green)} and shape {percent(fruit.shape)}. "
        children()
      </p>
      <button autofocus on.click={on.close()}>"Close"</button>
    </div>
  </dialog.Dialog>
}
