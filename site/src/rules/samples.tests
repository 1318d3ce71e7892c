// Short ways to write a sorter's history in a test.
import ./evidence { Judgement }
import ./grading { Amount, Defect, Fruit, Grade }

// She gave one grade to some oranges that each had just this defect.
pub fn judged(
  defect: Defect,
  amounts: [Amount],
  chosen: Grade,
  is_scattered: Bool = false,
) -> List<Judgement> {
  amounts.map(amount => Judgement { fruit: Fruit { is_scattered }.having(defect, amount), chosen })
}
