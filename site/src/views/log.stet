// Her latest oranges from the drill, and what each counts toward.
import ../rules/grading { Limits }
import ../rules/sorter { Sorter }
import ../words { noun }
import ./orange_table { Given, OrangeTable, Row, counts_for_column, outcome_column }

pub view Log(person: Sorter, limits: Limits) {
  <OrangeTable
    class="log"
    title="Your latest oranges"
    rows={rows(person, limits)}
    filters={[outcome_column, counts_for_column]}
    is_newest_first={true}
  />
}

fn rows(person: Sorter, limits: Limits) -> List<Row> {
  first_number = person.graded - person.history.size + 1
  List.filled_by(person.history.size, i => {
    made = person.history[i]
    counts_for: Text = match made.use_under(limits) {
      :counts(defect) => defect.label
      :outdated(defect) => "Left out: limits for {noun(defect)} changed"
      :practice => "Practice only"
    }

    orange = Given {
      number: first_number + i,
      fruit: made.fruit,
      truth: made.true_grade(),
      chosen: made.chosen,
    }

    Row(orange, counts_for: counts_for)
  })
}
