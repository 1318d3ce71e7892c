// Sorters who never make an exception, with any defect, any limits, and their lines anywhere.
import random { Rng }
import ../advice { advise }
import ./assessment { Assessment, Leaning, assess }
import ./evidence { Judgement }
import ./grading { Defect, Fruit, Grade, Limits, Line, max_amount }
import ./samples

// The most of the defect that she puts in Export, and in Local, for one pattern.
data Lines { export: Int, local: Int }

fn Lines.at(self, line: Line) -> Int {
  if line == :export { @export } else { @local }
}

data Drill { limits: Limits, defect: Defect }

fn Drill.least(self) -> Int { @limits.at(@defect, :export) / 4 + 1 }

// Anywhere that has some oranges on each side, drawn evenly by ratio.
fn Drill.any_line(self, edit rng: Rng) -> Int {
  (low, high) = (1.25 * F64(@least()), 0.8 * F64(max_amount))
  (low * (high / low).pow(rng.float())).round().to_int_clamped()
}

fn Drill.any_lines(self, edit rng: Rng) -> Lines {
  (one, other) = (@any_line(edit rng), @any_line(edit rng))
  Lines { export: min(one, other), local: max(one, other) }
}

// She judges six oranges on each side of each of her lines, or the nearest to them that can count,
// and three on each side of the limits.
fn Drill.choices(self, lines: Lines, is_scattered: Bool) -> List<Judgement> {
  var amounts = List<Int>()
  for gap in [10, 30, 50] {
    amounts.push(@limits.at(@defect, :export) * (100 - gap) / 100)
    amounts.push(@limits.at(@defect, :local) * (100 + gap) / 100)
  }

  for line in [lines.export, lines.local] {
    for gap in [0, 5, 10, 15, 20, 30] {
      amounts += [line - line * gap / 100, line + 1 + line * gap / 100]
    }
  }

  amounts.map(wanted => {
    amount = wanted.clamp(@least(), max_amount)
    chosen: Grade = if amount <= lines.export {
      :export
    } else if amount <= lines.local {
      :local
    } else {
      :juice
    }

    Judgement { fruit: Fruit { is_scattered }.having(@defect, amount), chosen, limits: @limits }
  })
}

fn Drill.assessed(self, patches: Lines, spots: Lines) -> Assessment {
  assess(@choices(patches, false) + @choices(spots, true), @limits, @defect)
}

// Her line is between the last amount that she keeps and the next.
fn exactly(last_kept: Int) -> F64 { F64(last_kept * (last_kept + 1)).sqrt() }

// Figures are whole numbers, and the oranges next to her lines are 5% apart.
fn is_about(figure: Int?, truth: F64) -> Bool {
  figure is some(found) and F64(found).is_near(truth, 0.05 * truth + 1.0)
}

test "she's steady, and her lines are given where she draws them" (drill: Drill, seed: u32) {
  var rng = random.new(seed)
  patches = drill.any_lines(edit rng)
  spots = if drill.defect.can_scatter and rng.chance(0.7) {
    drill.any_lines(edit rng)
  } else {
    patches
  }

  found = drill.assessed(patches, spots)

  expect found.wobble?.verdict == :steady
  for line in Line.all {
    half_way = (exactly(patches.at(line)) * exactly(spots.at(line))).sqrt()
    expect is_about(found.at(line).figure()?.best, half_way)
  }
}

test "one pattern is enough to put her lines where she draws them" (
  drill: Drill,
  seed: u32,
  is_scattered: Bool,
) {
  var rng = random.new(seed)
  lines = drill.any_lines(edit rng)
  found = assess(drill.choices(lines, is_scattered), drill.limits, drill.defect)

  expect found.wobble?.verdict != :inconsistent
  for line in Line.all {
    expect is_about(found.at(line).figure()?.best, exactly(lines.at(line)))
  }
}

test "a bin that she never uses doesn't hide her steadiness, her other line or what spots do" (
  drill: Drill,
  seed: u32,
  used: Line,
) {
  var rng = random.new(seed)
  patch = drill.any_line(edit rng)
  spots = if drill.defect.can_scatter { drill.any_line(edit rng) } else { patch }
  found = match used {
    :export => drill.assessed(
      Lines { export: patch, local: max_amount },
      Lines { export: spots, local: max_amount },
    )
    :local => drill.assessed(Lines { export: 0, local: patch }, Lines { export: 0, local: spots })
  }

  expect found.wobble?.verdict == :steady
  (unused, leaning) = if used == :export {
    (found.local, Leaning.lenient)
  } else {
    (found.export, Leaning.strict)
  }

  expect unused.cutoff?.verdict == leaning and unused.figure() is none
  expect is_about(found.at(used).figure()?.best, (exactly(patch) * exactly(spots)).sqrt())
  if drill.defect.can_scatter {
    // Her line could be anywhere between two whole amounts, in each pattern.
    scatter = F64(found.scatter?.estimate.best else 0)
    expect 90.0 * F64(spots) / F64(patch + 1) - 1.0
      <= scatter
      <= 110.0 * F64(spots + 1) / F64(patch) + 1.0
  }
}

test "she's called fooled if spots plainly move one of her lines, whatever they do to the other" (
  drill: Drill,
  seed: u32,
  moved: Line,
) {
  if not drill.defect.can_scatter { return }
  var rng = random.new(seed)

  // In one pattern her lines are at the limits. In the other, one is well off, and one anywhere.
  (export, local) = (drill.limits.at(drill.defect, :export), drill.limits.at(drill.defect, :local))
  other_ratio = 0.5 * 4.0.pow(rng.float())
  ratios = if moved == :export { (0.6, other_ratio) } else { (other_ratio, 1.6) }
  (one, other) = (
    Lines { export, local },
    Lines {
      export: (F64(export) * ratios.0).to_int_clamped(),
      local: (F64(local) * ratios.1).to_int_clamped(),
    },
  )

  if other.export > other.local { return }
  found = if rng.chance(0.5) { drill.assessed(one, other) } else { drill.assessed(other, one) }
  expect found.scatter?.verdict is some(:strict | :lenient)
}

test "if she's right in one pattern and fooled in the other, her only advice is about spots" (
  drill: Drill,
  seed: u32,
  is_right_in_spots: Bool,
) {
  if not drill.defect.can_scatter { return }
  var rng = random.new(seed)
  allowance = drill.limits.allowance(drill.defect)
  right = Lines { export: allowance.export, local: allowance.local }

  // In the other pattern her lines are anywhere, or everything goes in one bin.
  wrong = match rng.below(4) {
    0 => Lines { export: max_amount, local: max_amount }
    1 => Lines { export: 0, local: 0 }
    else => drill.any_lines(edit rng)
  }

  found = if is_right_in_spots {
    drill.assessed(wrong, right)
  } else {
    drill.assessed(right, wrong)
  }

  if found.scatter?.verdict is not some(:strict | :lenient) { return }
  expect advise(found).map(it => it.title)
    == ["Fooled by scattered {drill.defect.label.lower_ascii()}"]
}

test "at a small limit, rounding doesn't put her line for patches off it" {
  drill = Drill { limits: samples.limits_of(10, 40), defect: :scar }
  spots = each(Lines { export: 0, local: 0 }, Lines { export: 17, local: 53 })
  expect advise(drill.assessed(Lines { export: 10, local: 40 }, spots)).map(it => it.title)
    == ["Fooled by scattered scars"]
}

// The most that she kept and the least that she sent down, in one pattern.
fn gap(judgements: [Judgement], defect: Defect, line: Line, is_scattered: Bool) -> (F64, F64) {
  alike = judgements.filter(it => it.fruit.is_scattered == is_scattered)
  kept = alike.filter(it => line.keeps(it.chosen)).map(it => it.fruit.amount(defect))
  sent = alike.filter(it => not line.keeps(it.chosen)).map(it => it.fruit.amount(defect))
  (F64(kept.max() else 0), sent.min().map(it => F64(it)) else F64.infinity())
}

test "however few oranges are near her line, its figure never goes against her choices" (
  drill: Drill,
  seed: u32,
) {
  var rng = random.new(seed), history = List<Judgement>()
  patches = drill.any_lines(edit rng)
  spots = if drill.defect.can_scatter { drill.any_lines(edit rng) } else { patches }
  for (lines, is_scattered) in [(patches, false), (spots, true)] {
    all = drill.choices(lines, is_scattered)
    history += all[..6] + rng.sample(all[6..], 4)
  }

  found = assess(history, drill.limits, drill.defect)
  for line in Line.all {
    cutoff = found.at(line).cutoff?.estimate else continue
    (patch, spot) =
      (gap(history, drill.defect, line, false), gap(history, drill.defect, line, true))
    expect (patch.0 * spot.0).sqrt().floor() <= F64(cutoff.best) <= (patch.1 * spot.1).sqrt().ceil()
    expect cutoff.low <= cutoff.best <= cutoff.high
  }
}
