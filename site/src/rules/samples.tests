// Short ways to write a sorter's history in a test.
import ./evidence { Judgement }
import ./grading { Amount, Defect, Fruit, Grade }

// She gave one grade to some oranges that each had just this defect.
pub fn judged(
  defect: Defect,
  amounts: [Amount],
  chosen: Grade,
  is_scattered: Bool = false,
) -> List<Judgement> {
  amounts.map(amount => Judgement { fruit: Fruit { is_scattered }.having(defect, amount), chosen })
}

// She draws her lines for scars sharply, at about 2% and 14%, and treats spots as she does patches.
pub const sharp_on_scars = [false, true].flat_map(
  is_scattered => judged(:scar, [14, 16, 17, 18, 19], :export, is_scattered: is_scattered)
    + judged(:scar, [21, 22, 24, 28, 110, 120, 130], :local, is_scattered: is_scattered)
    + judged(:scar, [150, 160, 170], :juice, is_scattered: is_scattered)
)
