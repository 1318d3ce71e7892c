import ./grading { usual_limits }

// Her nth orange has the seed n, and takes her as long as `times` says.
fn after_grading(times: [u32]) -> Sorter {
  var sorter = Sorter(1, "Ana", 1)
  for took_ms in times {
    fruit = Fruit { seed: sorter.next_seed }
    sorter.record(
      Judgement { fruit, chosen: :export, limits: usual_limits, took_ms },
      sorter.next_seed + 1,
    )
  }

  sorter
}

fn crate_after(count: Size) -> (Int, Int) {
  sorter = after_grading(List.filled(count, u32(0)))
  (sorter.crate_number(), sorter.crate().size)
}

test crate_after {
  0   => (1, 0)
  1   => (1, 1)
  20  => (1, 20)
  21  => (2, 1)
  347 => (18, 7)
}

test "only her latest oranges are kept, though all are counted" {
  sorter = after_grading(List.filled(305, u32(0)))
  expect sorter.graded == 305 and sorter.history.size == 300 and sorter.history[0].fruit.seed == 6
}

test "the orange on the belt can be recorded, but only once" (seed: u32) {
  var sorter = Sorter(1, "Ana", seed)
  judgement = Judgement {
    fruit: sorter.on_belt(usual_limits),
    chosen: :local,
    limits: usual_limits,
  }

  sorter.record(judgement, seed +% 1)
  sorter.record(judgement, seed +% 2)
  expect sorter.history == [judgement]
}

test "her usual time ignores a break, and older crates" {
  expect after_grading([]).usual_seconds() is none
  expect after_grading([2000, 900_000, 1000, 4000]).usual_seconds() == 3.0
  expect after_grading(List.filled(30, u32(9000)) + List.filled(11, u32(2000))).usual_seconds()
    == 2.0
}
