// What an orange is, what the supervisor allows, and the grade that follows from the two.
import json { Json }

// Every defect is measured in tenths of a percent, so that a comparison with a limit is exact.
pub const max_amount = 750
pub const min_limit = 10
pub const max_limit = 250

pub type Amount = Int where 0 <= it <= max_amount
pub type Limit = Int where min_limit <= it <= max_limit

// The grades run from best to worst.
pub table Grade | label: Str | rank: Int {
  export        | "Export"   | 0
  local         | "Local"    | 1
  juice         | "Juice"    | 2
}

pub table Defect | label: Str | can_scatter: Bool {
  scar           | "Scars"    | true
  green          | "Green"    | true
  shape          | "Shape"    | false
}

// Each defect has two lines. An orange that's over one can't have the grade that the line guards.
pub table Line | better: Grade | worse: Grade {
  export       | :export       | :local
  local        | :local        | :juice
}

pub data Fruit {
  scar: Amount = 0,  // The share of the peel that's scarred.
  green: Amount = 0,  // The share of the peel that's green.
  shape: Amount = 0,  // How much its longest diameter exceeds its shortest.
  is_scattered: Bool = false,  // Whether its marks are many spots, and not one patch.
  seed: u32 = 0,  // This decides where the marks fall, and has no bearing on the grade.
}

// The most of one defect that an orange may have for export, and for local sale.
pub data Allowance { export: Limit, local: Limit } where export <= local

pub data Limits { scar: Allowance, green: Allowance, shape: Allowance }

pub Fruit is Json
pub Limits is Json

pub const usual_limits = Limits {
  scar: Allowance { export: 30, local: 100 },
  green: Allowance { export: 60, local: 180 },
  shape: Allowance { export: 100, local: 240 },
}

pub fn Fruit.amount(self, defect: Defect) -> Amount {
  match defect {
    :scar => @scar
    :green => @green
    :shape => @shape
  }
}

pub fn Fruit.having(self, defect: Defect, amount: Amount) -> Fruit {
  claim every other: Defect {
    result.amount(other) == if other == defect { amount } else { @amount(other) }
  }

  match defect {
    :scar => Fruit { ..self, scar: amount }
    :green => Fruit { ..self, green: amount }
    :shape => Fruit { ..self, shape: amount }
  }
}

// An orange with just one defect, to show what an amount of it looks like. They all share a seed,
// so that two side by side differ only in the amount.
pub fn specimen(defect: Defect, amount: Amount, is_scattered: Bool = false) -> Fruit {
  Fruit { is_scattered, seed: 2 }.having(defect, amount)
}

pub fn Limits.allowance(self, defect: Defect) -> Allowance {
  match defect {
    :scar => @scar
    :green => @green
    :shape => @shape
  }
}

pub fn Limits.at(self, defect: Defect, line: Line) -> Limit {
  match line {
    :export => @allowance(defect).export
    :local => @allowance(defect).local
  }
}

// The grade that one defect gives. An orange that's exactly at a limit is within it.
pub fn Limits.grade_by(self, defect: Defect, fruit: Fruit) -> Grade {
  claim every line: Line {
    line.keeps(result) == (fruit.amount(defect) <= @at(defect, line))
  }

  (amount, allowance) = (fruit.amount(defect), @allowance(defect))
  if amount <= allowance.export { return :export }
  if amount <= allowance.local { :local } else { :juice }
}

// Whether a grade is on the better side of this line.
pub fn Line.keeps(self, grade: Grade) -> Bool {
  claim result == if self == :export { grade == :export } else { grade != :juice }

  grade.rank <= @better.rank
}

// An orange's true grade is the worst that any one defect gives it.
pub fn Limits.grade(self, fruit: Fruit) -> Grade {
  claim every defect: Defect { @grade_by(defect, fruit).rank <= result.rank }
  claim any defect: Defect { @grade_by(defect, fruit) == result }

  // Nothing that's over a limit is shipped, and nothing that's within them all is pulped.
  claim (result == :export)
    == (fruit.scar <= @scar.export
      and fruit.green <= @green.export
      and fruit.shape <= @shape.export)
  claim (result == :juice)
    == (fruit.scar > @scar.local or fruit.green > @green.local or fruit.shape > @shape.local)

  worse(@grade_by(:scar, fruit), worse(@grade_by(:green, fruit), @grade_by(:shape, fruit)))
}

fn worse(a: Grade, b: Grade) -> Grade {
  if a.rank >= b.rank { a } else { b }
}

// Up to a quarter of the export limit is only a trace, which nobody would downgrade an orange for.
pub fn Limits.largest_trace(self, defect: Defect) -> Amount { @at(defect, :export) / 4 }

// The defect that decides an orange by itself: the only one of which it has more than a trace.
//
// It isn't enough that one defect gives the worst grade. If a second is close to its own limit, the
// sorter may have been looking at that one, and her choice would be put down to the wrong defect.
pub fn Limits.sole_defect(self, fruit: Fruit) -> Defect? {
  claim every defect: Defect {
    (result == defect) == every other: Defect {
      (fruit.amount(other) * 4 > @at(other, :export)) == (other == defect)
    }
  }

  // That defect gives the true grade, and without it the orange would be fit for export.
  claim if result is some(defect) {
    @grade(fruit) == @grade_by(defect, fruit) and @grade(fruit.having(defect, 0)) == :export
  }

  match (@shows(:scar, fruit), @shows(:green, fruit), @shows(:shape, fruit)) {
    (true, false, false) => :scar
    (false, true, false) => :green
    (false, false, true) => :shape
    else => none
  }
}

// Whether an orange has more than a trace of a defect.
pub fn Limits.shows(self, defect: Defect, fruit: Fruit) -> Bool {
  fruit.amount(defect) > @largest_trace(defect)
}
