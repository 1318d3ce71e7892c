import ./rules/assessment { assess }
import ./rules/evidence { Judgement }
import ./rules/grading { usual_limits }
import ./rules/samples { badly_fooled }

test "the cure for spots depends on which way they fool her" {
  (is_swapped, cure) =
    each((false, "Spots add up to more than they seem."), (true, "Spots cover less than they seem"))
  history = badly_fooled.map(it => Judgement {
    ..it,
    fruit: grading.Fruit { ..it.fruit, is_scattered: it.fruit.is_scattered != is_swapped },
  })

  [advice] = advise(assess(history, usual_limits, :scar)) else panic("she has just one fault")
  expect advice.title == "Fooled by scattered scars" and advice.cure.starts_with(cure)
}
