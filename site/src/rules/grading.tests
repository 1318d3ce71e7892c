fn grade_of(scar: Amount, green: Amount, shape: Amount) -> Grade {
  usual_limits.grade(Fruit { scar, green, shape })
}

test grade_of {
  0, 0, 0       => :export
  30, 60, 100   => :export
  31, 0, 0      => :local
  0, 61, 0      => :local
  0, 0, 101     => :local
  100, 180, 240 => :local
  101, 0, 0     => :juice
  31, 181, 0    => :juice
  0, 61, 241    => :juice
}

fn sole_defect_of(scar: Amount, green: Amount, shape: Amount) -> Defect? {
  usual_limits.sole_defect(Fruit { scar, green, shape })
}

test sole_defect_of {
  7, 15, 25   => none
  8, 15, 25   => :scar
  7, 200, 25  => :green
  0, 0, 90    => :shape
  50, 70, 0   => none
  150, 59, 0  => none
  150, 16, 0  => none
  20, 50, 300 => none
}

test "with both limits the same, a defect never gives local sale" (fruit: Fruit) {
  limits = Limits { ..usual_limits, scar: Allowance { export: 50, local: 50 } }
  expect limits.grade_by(:scar, fruit) != :local
}
