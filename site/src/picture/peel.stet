// Lays an orange's scars and green patches on its peel, so that they cover just the share that it's
// graded by.
//
// Each node of a grid is given its distance from the nearest mark's middle. The marks then grow
// outward together, until they have the area that they should.
import math { tau }
import random { Rng }
import ../rules/grading { Amount, Fruit }
import ./body { Body }
import ./globe { Node, Vector, stem }

// The radius of the stem's button, in radians.
pub const stem_radius = 0.085

const spot_count = 18

// `scar` and `green` say how far inside such a mark a point is, in radians, and are negative
// outside it. `tone` is a harmless mottling, from about -1 to 1.
pub data Sample { scar: F64, green: F64, tone: F64 }

pub type Peel {
  pub readonly marked_side: Vector,  // The middle of one mark, of the kind that there's more of.
  cells: Size,
  scar: List<F64>,
  green: List<F64>,
  tone: List<F64>,
}

// `nodes` is the globe's grid of that many cells.
pub fn Peel.new(fruit: Fruit, nodes: [Node], cells: Size) -> Peel {
  var rng = random.stream(fruit.seed, 1)
  body = Body(fruit)
  ripples =
    [3.0, 4.5, 7.0, 10.0, 15.0, 22.0, 31.0, 43.0].map(frequency => Ripple(frequency, edit rng))

  // Distances are measured from a point that's been pushed aside, which makes outlines ragged.
  pushed = nodes.map(node => push_aside(node.direction, ripples))
  tone = List.filled_by(nodes.size, i => 7.0 * (pushed[i].x - nodes[i].direction.x))

  // The first places of the spiral are left out, since they're next to the stem.
  places = rng.sample(globe.spiral(44, twist: tau * rng.float())[3..], 2 * spot_count)
  count = if fruit.is_scattered { spot_count } else { 1 }
  scar_marks = places[..count].map(place => Mark(place, 0.85, edit rng))
  green_marks = places[spot_count..spot_count + count].map(place => Mark(place, 0.5, edit rng))

  var free = nodes.map(node => node.area * body.radius(node.direction).powi(2))
  whole = free.sum()

  // The stem hides what's under it, and a scar hides green, so neither counts toward a mark's area.
  for i, node in nodes {
    if node.direction.dot(stem) > stem_radius.cos() { free[i] = 0.0 }
  }

  scar = grow(scar_marks, fruit.scar, pushed, free, whole)
  for i, depth in scar {
    if depth > 0.0 { free[i] = 0.0 }
  }

  green = grow(green_marks, fruit.green, pushed, free, whole)
  marked_side = if fruit.scar >= fruit.green { scar_marks[0].middle } else { green_marks[0].middle }
  Peel { marked_side, cells, scar, green, tone }
}

// What's on the peel at a point of one of the globe's faces.
pub fn Peel.sample(self, face: Int, u: F64, v: F64) -> Sample {
  (x, y) = (u * F64(@cells), v * F64(@cells))
  (column, row) = (x.to_int_clamped(0, @cells - 1), y.to_int_clamped(0, @cells - 1))
  (right, down) = (x - F64(column), y - F64(row))
  upper = (face * (@cells + 1) + row) * (@cells + 1) + column
  lower = upper + @cells + 1
  Sample {
    scar: blend(@scar, upper, lower, right, down),
    green: blend(@green, upper, lower, right, down),
    tone: blend(@tone, upper, lower, right, down),
  }
}

fn blend(values: [F64], upper: Int, lower: Int, right: F64, down: F64) -> F64 {
  above = values[upper] + (values[upper + 1] - values[upper]) * right
  below = values[lower] + (values[lower + 1] - values[lower]) * right
  above + (below - above) * down
}

data Ripple { wave: Vector, phase: F64, push: Vector }

fn Ripple.new(frequency: F64, edit rng: Rng) -> Ripple {
  Ripple {
    wave: globe.any_direction(edit rng) * frequency,
    phase: tau * rng.float(),
    push: globe.any_direction(edit rng) * (0.55 / frequency),
  }
}

fn push_aside(direction: Vector, ripples: [Ripple]) -> Vector {
  var point = direction
  for ripple in ripples {
    point += ripple.push * (point.dot(ripple.wave) + ripple.phase).sin()
  }

  point.normalize_or_zero()
}

// An oval, which is longest along `grain`.
data Mark { middle: Vector, grain: Vector, size: F64 }

// At a `streakiness` of 0 it's round, and near 1 it may be a streak, as a twig would leave.
fn Mark.new(place: Vector, streakiness: F64, edit rng: Rng) -> Mark {
  middle = (place + globe.any_direction(edit rng) * 0.08).normalize_or_zero()
  sideways = middle.cross(globe.any_direction(edit rng)).normalize_or_zero()
  Mark {
    middle,
    grain: sideways * (streakiness * rng.float().sqrt()).sqrt(),
    size: 0.75 + 0.5 * rng.float(),
  }
}

fn distance_to_nearest(marks: [Mark], point: Vector) -> F64 {
  var nearest = F64.max_value()
  for mark in marks {
    along = point.dot(mark.grain)
    squared = 2.0 - 2.0 * point.dot(mark.middle) - along * along
    nearest = min(nearest, squared / (mark.size * mark.size))
  }

  max(nearest, 0.0).sqrt()
}

// Returns how deep each point is in the marks, once they cover this much of the `whole` peel.
fn grow(marks: [Mark], amount: Amount, points: [Vector], free: [F64], whole: F64) -> List<F64> {
  if amount == 0 { return List.filled(points.size, -1.0) }
  distances = points.map(point => distance_to_nearest(marks, point))
  var too_small = 0.0, too_large = 3.0
  for _ in 0..16 {
    reach = (too_small + too_large) / 2.0
    var covered = 0.0
    for i, distance in distances {
      if distance < reach { covered += free[i] }
    }

    if covered < whole * F64(amount) / 1000.0 { too_small = reach } else { too_large = reach }
  }

  distances.map(distance => too_large - distance)
}
