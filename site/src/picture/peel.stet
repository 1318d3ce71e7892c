// Lays an orange's scars and green patches on its peel, so that they cover just the share that it's
// graded by.
//
// Each node of a grid is given its distance from the nearest mark's middle. The marks then grow
// outward together, until they have the area that they should. That's measured between the nodes,
// as it will be painted, since a spot that's only a few cells wide comes out smaller there.
import math { tau }
import random { Rng }
import ../rules/grading { Amount, Fruit }
import ./body { Body }
import ./globe { Node, Vector, stem }

// The radius of the stem's button, in radians.
pub const stem_radius = 0.085

const spot_count = 18

// A cell that's within this many radians of a mark's edge is measured at these places, each way.
const edge_width = 0.04
const places_in_cell = [1.0 / 6.0, 0.5, 5.0 / 6.0]

// A mark that's smaller than this is made as deep, or its soft and ragged edge would be most of it.
const small_mark_radius = 0.1

// `scar` and `green` say how far inside such a mark a point is, in radians, and are negative
// outside it. `tone` is a harmless mottling, from about -1 to 1.
pub data Sample { scar: F64, green: F64, tone: F64 }

pub type Peel {
  pub readonly marked_side: Vector,  // The middle of one mark, of the kind that there's more of.
  cells: Size,
  scar: List<F64>,
  green: List<F64>,
  tone: List<F64>,
}

// `nodes` is the globe's grid of that many cells.
pub fn Peel.new(fruit: Fruit, nodes: [Node], cells: Size) -> Peel {
  var rng = random.stream(fruit.seed, 1)
  body = Body(fruit)
  ripples =
    [3.0, 4.5, 7.0, 10.0, 15.0, 22.0, 31.0, 43.0].map(frequency => Ripple(frequency, edit rng))

  // Distances are measured from a point that's been pushed aside, which makes outlines ragged.
  pushed = nodes.map(node => push_aside(node.direction, ripples))
  tone = List.filled_by(nodes.size, i => 7.0 * (pushed[i].x - nodes[i].direction.x))

  // The first places of the spiral are left out, since they're next to the stem.
  places = rng.sample(globe.spiral(44, twist: tau * rng.float())[3..], 2 * spot_count)
  count = if fruit.is_scattered { spot_count } else { 1 }
  scar_marks = places[..count].map(place => Mark(place, 0.85, edit rng))
  green_marks = places[spot_count..spot_count + count].map(place => Mark(place, 0.5, edit rng))

  var free = nodes.map(node => node.cell_area * body.radius(node.direction).powi(2))
  whole = at_middles(free, cells).sum()

  // The stem hides what's under it, and a scar hides green, so neither counts toward a mark's area.
  for i, node in nodes {
    if node.direction.dot(stem) > stem_radius.cos() { free[i] = 0.0 }
  }

  scar = grow(scar_marks, fruit.scar, pushed, free, whole, cells)
  for i, depth in scar {
    if depth > 0.0 { free[i] = 0.0 }
  }

  green = grow(green_marks, fruit.green, pushed, free, whole, cells)
  marked_side = if fruit.scar >= fruit.green { scar_marks[0].middle } else { green_marks[0].middle }
  Peel { marked_side, cells, scar, green, tone }
}

// What's on the peel at a point of one of the globe's faces.
pub fn Peel.sample(self, face: Int, u: F64, v: F64) -> Sample {
  (x, y) = (u * F64(@cells), v * F64(@cells))
  (column, row) = (x.to_int_clamped(0, @cells - 1), y.to_int_clamped(0, @cells - 1))
  (right, down) = (x - F64(column), y - F64(row))
  upper = (face * (@cells + 1) + row) * (@cells + 1) + column
  lower = upper + @cells + 1
  Sample {
    scar: blend(@scar, upper, lower, right, down),
    green: blend(@green, upper, lower, right, down),
    tone: blend(@tone, upper, lower, right, down),
  }
}

fn blend(values: [F64], upper: Int, lower: Int, right: F64, down: F64) -> F64 {
  above = values[upper] + (values[upper + 1] - values[upper]) * right
  below = values[lower] + (values[lower + 1] - values[lower]) * right
  above + (below - above) * down
}

// The node at the top left of a cell. Cells are listed as nodes are, by face, row and column.
fn corner_of(cell: Int, cells: Size) -> Int {
  rows = cell / cells
  cell + rows + rows / cells * (cells + 1)
}

// The value at the middle of each cell, given those at the nodes.
fn at_middles(values: [F64], cells: Size) -> List<F64> {
  var middles = List.filled(globe.faces.size * cells * cells, 0.0)
  for first in 0..middles.size by cells {
    upper = corner_of(first, cells)
    for column in 0..cells {
      middles[first + column] = blend(values, upper + column, upper + column + cells + 1, 0.5, 0.5)
    }
  }

  middles
}

data Ripple { wave: Vector, phase: F64, push: Vector }

fn Ripple.new(frequency: F64, edit rng: Rng) -> Ripple {
  Ripple {
    wave: globe.any_direction(edit rng) * frequency,
    phase: tau * rng.float(),
    push: globe.any_direction(edit rng) * (0.55 / frequency),
  }
}

fn push_aside(direction: Vector, ripples: [Ripple]) -> Vector {
  var point = direction
  for ripple in ripples {
    point += ripple.push * (point.dot(ripple.wave) + ripple.phase).sin()
  }

  point.normalize_or_zero()
}

// An oval, which is longest along `grain`.
data Mark { middle: Vector, grain: Vector, size: F64 }

// At a `streakiness` of 0 it's round, and near 1 it may be a streak, as a twig would leave.
fn Mark.new(place: Vector, streakiness: F64, edit rng: Rng) -> Mark {
  middle = (place + globe.any_direction(edit rng) * 0.08).normalize_or_zero()
  sideways = middle.cross(globe.any_direction(edit rng)).normalize_or_zero()
  Mark {
    middle,
    grain: sideways * (streakiness * rng.float().sqrt()).sqrt(),
    size: 0.75 + 0.5 * rng.float(),
  }
}

fn distance_to_nearest(marks: [Mark], point: Vector) -> F64 {
  var nearest = F64.max_value()
  for mark in marks {
    along = point.dot(mark.grain)
    squared = 2.0 - 2.0 * point.dot(mark.middle) - along * along
    nearest = min(nearest, squared / (mark.size * mark.size))
  }

  max(nearest, 0.0).sqrt()
}

// Returns how deep each point is in the marks, once they cover this much of the `whole` peel.
fn grow(
  marks: [Mark],
  amount: Amount,
  points: [Vector],
  free: [F64],
  whole: F64,
  cells: Size,
) -> List<F64> {
  if amount == 0 { return List.filled(points.size, -1.0) }
  distances = points.map(point => distance_to_nearest(marks, point))
  rough = Pieces { distances: at_middles(distances, cells), areas: at_middles(free, cells) }
  var wanted = whole * F64(amount) / 1000.0
  edge = rough.reach_covering(wanted, 0.0, 3.0)

  // The cells along the edge are then measured again, in finer pieces.
  var fine = Pieces { distances: [], areas: [] }
  for cell, distance in rough.distances {
    if distance < edge - edge_width {
      wanted -= rough.areas[cell]
    } else if distance < edge + edge_width {
      upper = corner_of(cell, cells)
      for down in places_in_cell {
        for right in places_in_cell {
          fine.distances.push(blend(distances, upper, upper + cells + 1, right, down))
          fine.areas.push(rough.areas[cell] / F64(places_in_cell.size * places_in_cell.size))
        }
      }
    }
  }

  reach = fine.reach_covering(wanted, edge - edge_width, edge + edge_width)
  steepness = max(1.0, small_mark_radius / reach)
  distances.map(distance => steepness * (reach - distance))
}

// Pieces of peel, each with its distance from the nearest mark.
data Pieces { distances: List<F64>, areas: List<F64> }

// How far the marks have to reach to cover this area, to a thousandth of the span that's searched.
fn Pieces.reach_covering(self, area: F64, least: F64, most: F64) -> F64 {
  var too_small = least, too_large = most
  for _ in 0..9 {
    reach = (too_small + too_large) / 2.0
    var covered = 0.0
    for i, distance in @distances {
      if distance < reach { covered += @areas[i] }
    }

    if covered < area { too_small = reach } else { too_large = reach }
  }

  (too_small + too_large) / 2.0
}
