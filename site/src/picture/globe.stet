// Maps a sphere as the six faces of a cube, which has no poles for a picture to pinch at.
import math { pi, tau }
import random { Rng }
import vectors { vec3 }

pub type Vector = vectors.Vec3<F64>

// The stem is at the top of an orange, in the middle of the first face.
pub const stem: Vector = vec3(0.0, 1.0, 0.0)

pub data Face { middle: Vector, across: Vector, along: Vector }

pub const faces: List<Face> = [
  face(stem, vec3(1.0, 0.0, 0.0)),
  face(vec3(0.0, -1.0, 0.0), vec3(1.0, 0.0, 0.0)),
  face(vec3(1.0, 0.0, 0.0), vec3(0.0, 0.0, 1.0)),
  face(vec3(-1.0, 0.0, 0.0), vec3(0.0, 0.0, 1.0)),
  face(vec3(0.0, 0.0, 1.0), stem),
  face(vec3(0.0, 0.0, -1.0), stem),
]

fn face(middle: Vector, across: Vector) -> Face {
  Face { middle, across, along: middle.cross(across) }
}

// A point of the grid. `u` and `v` run from 0 to 1 over its face, and `area` is in proportion to
// the part of the sphere that's nearest to it. `cell_area` is that of a whole cell there.
pub data Node { direction: Vector, u: F64, v: F64, area: F64, cell_area: F64 }

// A grid of `cells` by `cells` on each face. Its nodes are listed by face, then row, then column.
pub fn grid(cells: Size) -> List<Node> {
  // Equal angles, and not equal steps along the cube, keep the cells nearly the same size.
  offsets = List.filled_by(cells + 1, i => ((F64(i) / F64(cells) - 0.5) * pi / 2.0).tan())

  // A node on an edge is listed again by the next face, so each gives it half.
  shares = List.filled_by(cells + 1, i => if i == 0 or i == cells { 0.5 } else { 1.0 })
  var nodes = List<Node>()
  for side in faces {
    for row, y in offsets {
      for column, x in offsets {
        length = (1.0 + x * x + y * y).sqrt()
        stretch = (1.0 + x * x) * (1.0 + y * y) / (length * length * length)
        nodes.push(Node {
          direction: (side.middle + side.across * x + side.along * y) * (1.0 / length),
          u: F64(column) / F64(cells),
          v: F64(row) / F64(cells),
          area: stretch * shares[row] * shares[column],
          cell_area: stretch,
        })
      }
    }
  }

  nodes
}

pub fn any_direction(edit rng: Rng) -> Vector {
  direction_at(2.0 * rng.float() - 1.0, tau * rng.float())
}

// Directions that are evenly spaced from top to bottom, along a sunflower's spiral.
pub fn spiral(count: Size, twist: F64 = 0.0) -> List<Vector> {
  golden_angle = pi * (3.0 - 5.0.sqrt())
  List.filled_by(
    count,
    i => direction_at(1.0 - F64(2 * i + 1) / F64(count), twist + golden_angle * F64(i)),
  )
}

fn direction_at(height: F64, angle: F64) -> Vector {
  ring = (1.0 - height * height).sqrt()
  vec3(ring * angle.cos(), height, ring * angle.sin())
}

test "a cap that's a tenth of the sphere's height has a tenth of the grid's area" {
  (nodes, axis) = (grid(40), spiral(5)[each(0..5)])
  cap = nodes.filter(node => node.direction.dot(axis) > 0.8)
  expect (cap.sum(node => node.area) / nodes.sum(node => node.area)).is_near(0.1, 0.002)
}
