// The oranges of a test. They follow from the limits and a seed, and never from her record.
//
// A saved test keeps only its seed, so what a seed gives must never change. paper.tests pins it.
import random
import ./grading { Amount, Defect, Fruit, Limit, Limits, Line }

pub const paper_size = 78

// A percentage of a limit.
type Share = Int where 60 <= it <= 160

pub fn paper(limits: Limits, seed: u32) -> List<Fruit> {
  claim result.size == 78

  // Each defect has 24 of its own, whatever the limits are.
  claim every defect: Defect { result.count(it => limits.sole_defect(it) == defect) == 24 }

  var rng = random.new(seed), oranges = in_order(limits)
  rng.shuffle(edit oranges)
  seeds = List.filled_by(paper_size, _ => u32.wrap(rng.next()))
  painted = List.filled_by(paper_size, at => Fruit { ..oranges[at], seed: seeds[at] })
  prove every defect: Defect { oranges.count(it => limits.sole_defect(it) == defect) == 24 }
  painted
}

fn in_order(limits: Limits) -> List<Fruit> {
  claim result.size == 78
  claim every defect: Defect { result.count(it => limits.sole_defect(it) == defect) == 24 }

  own_oranges(limits, :scar)
    + own_oranges(limits, :green)
    + own_oranges(limits, :shape)
    + mixed_oranges(limits, :export)
    + mixed_oranges(limits, :local)
}

fn own_oranges(limits: Limits, defect: Defect) -> List<Fruit> {
  claim result.size == 24 and result.all(it => limits.sole_defect(it) == defect)
  claim every other: Defect {
    result.count(it => limits.sole_defect(it) == other) == if other == defect { 24 } else { 0 }
  }

  around(limits, defect, :export, false)
    + around(limits, defect, :export, defect.can_scatter)
    + around(limits, defect, :local, false)
    + around(limits, defect, :local, defect.can_scatter)
}

// Three within one limit and three over it, with no other defect.
fn around(limits: Limits, defect: Defect, line: Line, is_scattered: Bool) -> List<Fruit> {
  claim result.size == 6 and result.all(it => limits.sole_defect(it) == defect)

  shares: List<Share> = [60, 75, 85, 120, 135, 160]
  shares.map(
    share => Fruit { is_scattered }.having(defect, share_of(limits.at(defect, line), share))
  )
}

// One for each pair of defects. Both are within this line, so they catch someone who adds them up.
fn mixed_oranges(limits: Limits, line: Line) -> List<Fruit> {
  claim result.size == 3
  claim every defect: Defect { result.count(it => limits.sole_defect(it) == defect) == 0 }

  scar = share_of(limits.at(:scar, line), 75)
  green = share_of(limits.at(:green, line), 75)
  shape = share_of(limits.at(:shape, line), 75)
  [Fruit { scar, green }, Fruit { scar, shape }, Fruit { green, shape }]
}

fn share_of(limit: Limit, share: Share) -> Amount {
  // It's the nearest tenth of a percent, and a half goes up.
  claim -50 < 100 * result - limit * share <= 50

  (limit * share + 50) / 100
}
