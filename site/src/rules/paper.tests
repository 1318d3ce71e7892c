import ./grading { Allowance, Grade, usual_limits }

// The amounts of the oranges that have just this defect, in this pattern.
fn amounts(limits: Limits, defect: Defect, is_scattered: Bool) -> List<Int> {
  paper(limits, 1)
    .filter(it => it.is_scattered == is_scattered and defects_of(it) == [defect])
    .map(it => Int(it.amount(defect)))
    .sorted()
}

fn defects_of(fruit: Fruit) -> List<Defect> { Defect.all.filter(it => fruit.amount(it) > 0) }

fn unpainted(oranges: [Fruit]) -> List<(Int, Int, Int, Bool)> {
  oranges.map(it => (Int(it.scar), Int(it.green), Int(it.shape), it.is_scattered))
}

test "the usual limits give these amounts and grades" {
  expect amounts(usual_limits, :scar, each(false, true))
    == [18, 23, 26, 36, 41, 48, 60, 75, 85, 120, 135, 160]

  oranges = paper(usual_limits, 1)
  both = oranges.filter(it => defects_of(it) == [Defect.scar, :green]).sorted_by(it => it.scar)
  expect unpainted(both) == [(23, 45, 0, false), (75, 135, 0, false)]
  expect both.map(it => usual_limits.grade(it)) == [Grade.export, :local]
  expect Grade.all.map(grade => oranges.count(it => usual_limits.grade(it) == grade))
    == [21, 39, 18]
}

test "with both limits at 1%, each amount comes four times" {
  limits = Limits { ..usual_limits, scar: Allowance { export: 10, local: 10 } }
  expect amounts(limits, :scar, each(false, true)) == [6, 6, 8, 8, 9, 9, 12, 12, 14, 14, 16, 16]
}

test "a second test has the same amounts in another order, painted afresh" {
  (first, second) = (paper(usual_limits, 1), paper(usual_limits, 2))
  expect unpainted(first) != unpainted(second)
  expect unpainted(first).sorted() == unpainted(second).sorted()
  expect Set.of((first + second).map(it => it.seed)).size == 2 * 78
}

fn rounded(limit: Int, percent: Int) -> Int {
  (F64(limit * percent) / 100.0).round().to_int_clamped()
}

test "any limits and seed give the oranges that a plain list does" (limits: Limits, seed: u32) {
  var wanted = List<(Int, Int, Int, Bool)>()
  for line in Line.all {
    (scar, green, shape) =
      (limits.at(:scar, line), limits.at(:green, line), limits.at(:shape, line))
    for percent in [60, 75, 85, 120, 135, 160] {
      for in_spots in [false, true] {
        wanted.push((rounded(scar, percent), 0, 0, in_spots))
        wanted.push((0, rounded(green, percent), 0, in_spots))
        wanted.push((0, 0, rounded(shape, percent), false))
      }
    }

    wanted.push((rounded(scar, 75), rounded(green, 75), 0, false))
    wanted.push((rounded(scar, 75), 0, rounded(shape, 75), false))
    wanted.push((0, rounded(green, 75), rounded(shape, 75), false))
  }

  expect unpainted(paper(limits, seed)).sorted() == wanted.sorted()
}

// If this fails, every result that has been saved would be marked against other oranges.
test "a seed gives the oranges that it always has" {
  oranges = paper(usual_limits, 7)
  expect unpainted(oranges[..3]) == [(18, 0, 0, false), (0, 135, 0, true), (0, 288, 0, true)]
  expect (oranges[0].seed, oranges[77].seed) == (1_336_801_490, 3_329_002_295)
  expect oranges
      .map(it => "{it.scar + it.green + it.shape}{if it.is_scattered { "s" } else { "" }}")
      .join(" ")
    == "18 135s 288s 204 144 216 75 51 85 36 255 315 60 48 48s 96 324 51s 72 135 "
      + "204 120 108s 288 36 81s 216s 160 75s 45s 45 60 23 135s 243s 85s 135 72s 153 180 "
      + "144 85 60s 160 153s 75 135 384 160s 26s 36s 26 18s 243 384 85 135 160 324 36s "
      + "68 120 96s 288 120 180 75 108 41s 81 23s 41 210 120 98 288 120s 60"
}
