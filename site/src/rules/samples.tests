// Short ways to write a sorter's history in a test.
import ./evidence { Judgement }
import ./grading { Allowance, Amount, Defect, Fruit, Grade, Limit, Limits, usual_limits }
import ./pretend { Eye, Habit }

// Limits that are the same for every defect.
pub fn limits_of(export: Limit, local: Limit) -> Limits {
  allowance = Allowance { export, local }
  Limits { scar: allowance, green: allowance, shape: allowance }
}

// The usual limits, the least and the most that can be set, far apart, close together, and mixed.
pub const varied_limits = [
  usual_limits,
  limits_of(10, 10),
  limits_of(250, 250),
  limits_of(10, 250),
  limits_of(50, 60),
  Limits {
    scar: Allowance { export: 150, local: 250 },
    green: Allowance { export: 10, local: 40 },
    shape: Allowance { export: 40, local: 50 },
  },
]

// She has this habit on one defect, and a good eye for the other two.
pub fn eye_with(habit: Habit, defect: Defect) -> Eye {
  match defect {
    :scar => Eye { scar: habit }
    :green => Eye { green: habit }
    :shape => Eye { shape: habit }
  }
}

// She gave one grade to some oranges that each had just this defect.
pub fn judged(
  defect: Defect,
  amounts: [Amount],
  chosen: Grade,
  is_scattered: Bool = false,
  limits: Limits = usual_limits,
) -> List<Judgement> {
  amounts.map(amount => Judgement {
    fruit: Fruit { is_scattered }.having(defect, amount),
    chosen,
    limits,
  })
}

// She draws her lines for scars sharply, at about 2% and 14%, and treats spots as she does patches.
pub const sharp_on_scars = [false, true].flat_map(
  is_scattered => judged(:scar, [14, 16, 17, 18, 19], :export, is_scattered: is_scattered)
    + judged(:scar, [21, 22, 24, 28, 110, 120, 130], :local, is_scattered: is_scattered)
    + judged(:scar, [150, 160, 170], :juice, is_scattered: is_scattered)
)

// She put these scarred oranges in each bin.
pub data Bins { export: List<Amount>, local: List<Amount> = [], juice: List<Amount> = [] }

pub fn Bins.judged_as(self, is_scattered: Bool) -> List<Judgement> {
  judged(:scar, @export, :export, is_scattered: is_scattered)
    + judged(:scar, @local, :local, is_scattered: is_scattered)
    + judged(:scar, @juice, :juice, is_scattered: is_scattered)
}

pub fn Bins.in_both_patterns(self) -> List<Judgement> { @judged_as(false) + @judged_as(true) }

// She grades 28 scarred oranges rightly, close to each of the usual limits.
pub const faultless = Bins {
  export: [22, 24, 26, 28, 29],
  local: [31, 33, 36, 85, 92, 97],
  juice: [103, 110, 120],
}.in_both_patterns()

// These four never make an exception, and each is far from the usual limits in her own way.
pub const juices_over_two_percent = Bins {
  export: [10, 12, 14, 16, 18],
  juice: [21, 22, 24, 26, 28, 32, 36, 40, 50, 110, 120, 130],
}.in_both_patterns()

pub const very_lenient = Bins {
  export: [20, 25, 28, 110, 120, 125, 130, 135, 140, 145],
  local: [155, 160, 170, 190],
  juice: [210, 220, 230, 240],
}.in_both_patterns()

pub const never_juices = Bins {
  export: [22, 24, 26, 28, 29],
  local: [31, 32, 34, 36, 38, 90, 200, 250, 300, 350, 400, 450, 500, 550],
}.in_both_patterns()

pub const badly_fooled = Bins {
  export: [12, 13, 14],
  local: [16, 17, 18, 19, 20, 35, 40, 45],
  juice: [55, 58, 60, 65, 110, 120, 130],
}.judged_as(false)
  + Bins {
    export: [20, 25, 28, 45, 50, 55, 58],
    local: [62, 65, 70, 150, 160, 170, 190],
    juice: [210, 220, 240],
  }.judged_as(true)

// She juices nothing, up to the largest scar that can be drawn, but for one slip of the finger.
pub const juices_once = never_juices
  + Bins { export: [], local: [700, 750, 750] }.in_both_patterns()
  + judged(:scar, [300], :juice)

// She exports nothing, down to the least that can count, but for one slip of the finger.
pub const exports_once = Bins {
  export: [],
  local: [8, 8, 8, 9, 12, 40, 80, 90, 95],
  juice: [105, 110, 120],
}.in_both_patterns() + judged(:scar, [25], :export)

// In spots she allows twice as much as in a patch at her export line, and half as much at the
// other.
pub const fooled_both_ways = Bins {
  export: [16, 18, 20],
  local: [22, 24, 26, 32, 35, 38, 120, 130, 138],
  juice: [145, 150, 160],
}.judged_as(false)
  + Bins {
    export: [20, 24, 28, 36, 38, 40],
    local: [44, 46, 50, 62, 66, 70],
    juice: [74, 78, 84, 110, 120, 130],
  }.judged_as(true)

// She never makes an exception, but all her oranges are crowded right up against her lines.
pub const crowded = Bins {
  export: [10, 20, 25, 59, 60],
  local: [61, 62, 119, 120],
  juice: [121, 122],
}.judged_as(false)
  + Bins { export: [29, 30], local: [31, 32, 399, 400], juice: [401, 402] }.judged_as(true)

// She's right on patches, and puts spots in these bins.
pub fn right_on_patches(spots: Bins) -> List<Judgement> {
  Bins { export: [20, 24, 28], local: [33, 36, 40, 80, 90, 95], juice: [110, 120, 150] }.judged_as(
    false
  ) + spots.judged_as(true)
}
