fn peel_of(fruit: Fruit) -> Peel { Peel(fruit, globe.grid(64), 64) }

// The shares that look scarred and green, in tenths of a percent, read from a different grid.
fn measure(peel: Peel) -> (F64, F64) {
  nodes = globe.grid(75)
  var scar = 0.0, green = 0.0
  for i, node in nodes {
    if node.direction.dot(stem) > stem_radius.cos() { continue }  // The stem is painted over this.
    sample = peel.sample(i / (76 * 76), node.u, node.v)
    if sample.scar > 0.0 { scar += node.area } else if sample.green > 0.0 { green += node.area }
  }

  whole = nodes.sum(node => node.area)
  (1000.0 * scar / whole, 1000.0 * green / whole)
}

test "marks cover the share that's graded, scattered or not, even where they overlap" {
  (scar, green) = each((0, 0), (30, 0), (0, 60), (100, 180), (370, 370), (750, 60))
  fruit = Fruit { scar, green, is_scattered: each(false, true), seed: each(1, 2) }
  (scarred, greened) = measure(peel_of(fruit))
  expect scarred.is_near(F64(scar), 0.03 * F64(scar))
  expect greened.is_near(F64(green), 0.03 * F64(green))
}

// How far the scarred nodes are from balancing round the orange's middle, from 0 to 1.
fn one_sidedness(fruit: Fruit) -> F64 {
  var total = Vector.zero(), count = 0.0
  peel = peel_of(fruit)
  for i, node in globe.grid(64) {
    if peel.scar[i] > 0.0 { (total, count) = (total + node.direction, count + 1.0) }
  }

  total.length() / count
}

test "a patch is all on one side, and spots are all round" {
  fruit = Fruit { scar: 50, seed: each(1, 2, 3, 4) }
  expect one_sidedness(fruit) > 0.85
  expect one_sidedness(Fruit { ..fruit, is_scattered: true }) < 0.5
}
