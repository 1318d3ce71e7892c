// The solid shape of an orange.
import random
import ../rules/grading { Fruit }
import ./globe { Vector, stem }

// An ellipsoid, with a lump that makes it a pear, or lopsided. What the lump adds on one side it
// takes from the other, so it leaves every diameter as it was, and the orange is exactly as far out
// of round as its grade says.
pub type Body { axis: Vector, stretch: F64, lump_axis: Vector, lump: F64, scale: F64 }

// A larger lump would put a hollow in the outline, which the painter doesn't allow for.
const largest_lump = 0.05

pub fn Body.new(fruit: Fruit) -> Body {
  var rng = random.stream(fruit.seed, 0)
  excess = F64(fruit.shape) / 1000.0
  askew = globe.any_direction(edit rng)
  (axis, stretch, lump_axis) = match rng.below(3) {
    0 => (stem, 1.0 + excess, stem)                                          // A pear.
    1 => (stem, 1.0 / (1.0 + excess), askew)                                 // A squat one.
    else => (askew, 1.0 + excess, (askew + stem * 0.8).normalize_or_zero())  // A lopsided one.
  }

  // They all have the same volume, so that size is no clue.
  Body {
    axis,
    stretch,
    lump_axis,
    lump: min(0.2 * excess, largest_lump),
    scale: 1.0 / stretch.cbrt(),
  }
}

pub fn Body.radius(self, direction: Vector) -> F64 {
  (along, toward_lump) = (direction.dot(@axis), direction.dot(@lump_axis))
  ellipsoid = @scale / (1.0 - (1.0 - 1.0 / (@stretch * @stretch)) * along * along).sqrt()
  ellipsoid * (1.0 + @lump * toward_lump * (2.5 * toward_lump * toward_lump - 1.5))
}

// A side from which it looks out of round, with the stem just in view.
pub fn Body.profile(self) -> Vector {
  sideways = @axis.unit_perpendicular() else panic("an axis has a length")
  (sideways + stem * 0.2).normalize_or_zero()
}

pub fn Body.point(self, direction: Vector) -> Vector { direction * @radius(direction) }

pub fn Body.normal(self, direction: Vector) -> Vector {
  east = direction.unit_perpendicular() else panic("a direction has a length")
  north = direction.cross(east)
  here = @point(direction)
  eastward = @point((direction + east * 0.001).normalize_or_zero()) - here
  northward = @point((direction + north * 0.001).normalize_or_zero()) - here
  eastward.cross(northward).normalize_or_zero()
}

test "the longest diameter exceeds the shortest by the amount that's graded" (
  shape: grading.Amount,
  seed: u32,
) {
  body = Body(Fruit { shape, seed })
  diameters =
    globe.spiral(4000).map(way => (body.point(way) - body.point(way * -1.0)).length()).sorted()
  expect (diameters[diameters.size - 1] / diameters[0] - 1.0).is_near(F64(shape) / 1000.0, 0.004)
}
