// These measure the painted pixels, and know nothing of how the marks were laid.
const usual_side = 140

data Seen { all: Int = 0, scar: Int = 0, green: Int = 0, width: Int = 0 }

fn look(model: Model, from: Vector, pores: Pores) -> Seen {
  side = model.size
  turn = space.Quat.rotation_between(from, vec3(0.0, 0.0, 1.0)) else panic("it has a length")
  var pixels = List.filled(4 * side * side, u8(0)), seen = Seen {}, columns = Set<Int>()
  model.paint(turn, pores, edit pixels)
  for i in 0..side * side {
    (red, green) = (F64(pixels[4 * i]), F64(pixels[4 * i + 1]))
    (blue, alpha) = (F64(pixels[4 * i + 2]), pixels[4 * i + 3])
    if alpha < 64 { continue }
    seen.all += 1
    columns.add(i % side)

    // A shine adds the same to all three, so differences from blue tell the colors apart. That
    // fails where red is at its top, which only happens on ripe peel. The two ratios are those
    // of peel that's half way to each mark's color.
    if red < 255.0 and green - blue > 0.71 * (red - blue) {
      seen.green += 1
    } else if blue > 0.14 * red and red < 200.0 {
      seen.scar += 1
    }
  }

  Seen { ..seen, width: columns.size }
}

fn look_all_round(fruit: Fruit, side: Size = usual_side) -> List<Seen> {
  (model, pores) = (Model(fruit, side), Pores())
  globe.spiral(40).map(from => look(model, from, pores))
}

// Seen from every side in turn, each part of a rounded body fills its own share of the pixels.
test "rolled all the way round, an orange shows the shares of scar and green that it's graded by" {
  set_time_limit(120s)
  (scar, green, shape) = each((100, 0, 0), (0, 180, 0), (60, 120, 240))
  views = look_all_round(Fruit { scar, green, shape, is_scattered: each(false, true), seed: 5 })
  all = F64(views.sum(it => it.all))
  expect (1000.0 * F64(views.sum(it => it.scar)) / all).is_near(F64(scar), 0.08 * F64(scar) + 2.0)
  expect (1000.0 * F64(views.sum(it => it.green)) / all).is_near(
    F64(green),
    0.08 * F64(green) + 2.0,
  )
}

// The shares of scar and green that are seen, in tenths of a percent. The stem's colors are like
// theirs, so what's seen on the same orange with no marks is taken off.
fn marks_seen(fruit: Fruit, side: Size = usual_side) -> (F64, F64) {
  (views, bare) = (
    look_all_round(fruit, side: side),
    look_all_round(Fruit { ..fruit, scar: 0, green: 0 }, side: side),
  )
  all = F64(views.sum(it => it.all))
  (
    1000.0 * F64(views.sum(it => it.scar) - bare.sum(it => it.scar)) / all,
    1000.0 * F64(views.sum(it => it.green) - bare.sum(it => it.green)) / all,
  )
}

fn looks_like(seen: F64, graded: Int) -> Bool {
  seen.is_near(F64(graded), max(0.08 * F64(graded), 0.3))
}

test "marks look the size that they're graded, from the least that counts to the most" {
  set_time_limit(120s)
  amount = each(3, 10, 30, 250, 750)
  (scar, green) = each((amount, 0), (0, amount))
  fruit = Fruit { scar, green, is_scattered: each(false, true), seed: each(1, 2, 3, 4) }
  (scarred, greened) = marks_seen(fruit)
  expect looks_like(if scar > 0 { scarred } else { greened }, amount)
}

test "small marks look their size beside each other too, and on an orange that's out of round" {
  set_time_limit(120s)
  (scar, green, shape) = each((10, 10, 0), (30, 60, 100), (10, 30, 370))
  fruit = Fruit { scar, green, shape, is_scattered: each(false, true), seed: each(1, 2, 3, 4) }
  (scarred, greened) = marks_seen(fruit)
  expect looks_like(scarred, scar) and looks_like(greened, green)
}

// A larger picture lays its marks on a finer grid.
test "small spots look their size in a picture as large as the belt's" {
  set_time_limit(120s)
  fruit = Fruit { scar: 10, green: 10, is_scattered: true, seed: each(1, 2, 3) }
  (scarred, greened) = marks_seen(fruit, side: 440)
  expect looks_like(scarred, 10) and looks_like(greened, 10)
}

test "its widest and narrowest outlines differ by as much as it's out of round" {
  set_time_limit(120s)
  shape = each(0, 240)
  widths = look_all_round(Fruit { shape, seed: each(1, 2, 3) }).map(it => F64(it.width)).sorted()
  expect (widths[39] / widths[0] - 1.0).is_near(F64(shape) / 1000.0, 0.04)
}

test "any orange is painted whole, and inside its square" (fruit: Fruit) {
  var pixels = List.filled(4 * 40 * 40, u8(0))
  Model(fruit, 40).paint(space.Quat.identity(), Pores(), edit pixels)
  for y in 0..40 {
    solid = List.filled_by(40, x => x).filter(x => pixels[4 * (40 * y + x) + 3] == 255)
    if y == 0 { expect solid.is_empty() }

    // The most misshapen is 21 pixels across, and its edges are soft for 3 each.
    if y == 20 { expect solid.size >= 15 }
    if solid.size > 0 {
      expect solid[0] > 0 and solid.size == solid[solid.size - 1] - solid[0] + 1
    }
  }
}
