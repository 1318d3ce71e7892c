// Paints an orange a pixel at a time, so that it needs no GPU.
//
// The orange has no hollows, so the triangles that face the viewer never overlap, and they can be
// painted in any order. There's no perspective, which would change its proportions as it turned.
import math { pi }
import vectors { vec3 }
import extra/space
import ../rules/grading { Fruit }
import ./body { Body }
import ./globe { Vector }
import ./peel { Peel }
import ./skin { Color, Pores, Skin, skin_of }

// How an orange has been turned. On the screen, x runs right, y up, and z toward the viewer.
pub type Turn = space.Quat<F64>

const mesh_cells = 24

// A round orange's radius, as a share of the picture's width, and the most that any may have.
const usual_radius = 0.39
const largest_radius = 0.49

const light: Vector = vec3(-0.42, 0.58, 0.7).normalize_or_zero()
const glint: Vector = (light + vec3(0.0, 0.0, 1.0)).normalize_or_zero()

data Corner { point: Vector, normal: Vector, u: F64, v: F64 }

// An orange that's ready to be painted in a square of `size` pixels.
pub type Model {
  pub readonly telling_side: Vector,  // A side that shows whatever stands out most.
  size: Size,
  radius: F64,
  corners: List<Corner>,
  peel: Peel,
}

pub fn Model.new(fruit: Fruit, size: Size) -> Model {
  body = Body(fruit)
  corners = globe.grid(mesh_cells).map(node => Corner {
    point: body.point(node.direction),
    normal: body.normal(node.direction),
    u: node.u,
    v: node.v,
  })

  farthest = corners.map(corner => corner.point.length()).max() else 1.0
  peel_cells = max(48, size / 6)
  surface = Peel(fruit, globe.grid(peel_cells), peel_cells)
  Model {
    telling_side: if 3 * (fruit.scar + fruit.green) > fruit.shape {
      surface.marked_side
    } else {
      body.profile()
    },
    size,
    radius: F64(size) * min(usual_radius, largest_radius / farthest),
    corners,
    peel: surface,
  }
}

// One face of the globe, as it's turned now.
data Facing { index: Int, across: Vector, along: Vector }

// Fills `pixels`, which has four bytes for each: red, green, blue and alpha.
pub fn Model.paint(self, turn: Turn, pores: Pores, edit pixels: [u8]) {
  pixels.fill(0)
  placed = @corners.map(corner => @place(corner, turn))
  stride = mesh_cells + 1
  for index, face in globe.faces {
    facing = Facing { index, across: turn.rotate(face.across), along: turn.rotate(face.along) }
    for row in 0..mesh_cells {
      for column in 0..mesh_cells {
        at = (index * stride + row) * stride + column
        (first, last) = (placed[at], placed[at + stride + 1])
        @paint_triangle(first, placed[at + stride], last, facing, pores, edit pixels)
        @paint_triangle(first, last, placed[at + 1], facing, pores, edit pixels)
      }
    }
  }
}

// Turns a corner, and gives its point in pixels from the top left.
fn Model.place(self, corner: Corner, turn: Turn) -> Corner {
  (turned, middle) = (turn.rotate(corner.point) * @radius, F64(@size) / 2.0)
  Corner {
    ..corner,
    point: vec3(middle + turned.x, middle - turned.y, turned.z),
    normal: turn.rotate(corner.normal),
  }
}

fn Model.paint_triangle(
  self,
  a: Corner,
  b: Corner,
  c: Corner,
  facing: Facing,
  pores: Pores,
  edit pixels: [u8],
) {
  area = twice_area(a.point, b.point, c.point.x, c.point.y)
  if area <= 0.0 { return }  // It faces away.

  (left, right) = @span(a.point.x, b.point.x, c.point.x)
  (top, bottom) = @span(a.point.y, b.point.y, c.point.y)
  for y in top..=bottom {
    for x in left..=right {
      of_a = twice_area(b.point, c.point, F64(x), F64(y)) / area
      of_b = twice_area(c.point, a.point, F64(x), F64(y)) / area
      of_c = 1.0 - of_a - of_b

      // The slack stops rounding from leaving a pinhole between two triangles.
      if min(of_a, min(of_b, of_c)) < -1e-9 { continue }
      normal = a.normal * of_a + b.normal * of_b + c.normal * of_c
      u = a.u * of_a + b.u * of_b + c.u * of_c
      v = a.v * of_a + b.v * of_b + c.v * of_c
      color = @color_at(facing, u, v, normal, pores)
      at = 4 * (y * @size + x)
      pixels[at] = to_byte(color.x)
      pixels[at + 1] = to_byte(color.y)
      pixels[at + 2] = to_byte(color.z)

      // This is about how many pixels in from the outline it is, which smooths the edge.
      pixels[at + 3] = to_byte(0.4 * @radius * normal.z * normal.z)
    }
  }
}

fn twice_area(from: Vector, to: Vector, x: F64, y: F64) -> F64 {
  (to.x - from.x) * (y - from.y) - (to.y - from.y) * (x - from.x)
}

// The first and last pixels between three positions.
fn Model.span(self, a: F64, b: F64, c: F64) -> (Int, Int) {
  first = min(a, min(b, c)).ceil().to_int_clamped(0, @size)
  (first, max(a, max(b, c)).floor().to_int_clamped(-1, @size - 1))
}

fn Model.color_at(self, facing: Facing, u: F64, v: F64, normal: Vector, pores: Pores) -> Color {
  pore = pores.at(u, v)
  plain = skin_of(@peel.sample(facing.index, u, v), pore.grain)
  surface = if facing.index == 0 {
    plain.under_stem((u - 0.5) * pi / 2.0, (v - 0.5) * pi / 2.0)
  } else {
    plain
  }

  // In a small picture the pores are finer than the pixels, and would only look like noise.
  depth = min(0.24, @radius / 750.0)
  pitted = normal + (facing.across * pore.across + facing.along * pore.along) * depth
  lit(surface, pitted * (1.0 / pitted.length()))
}

// The light is soft, as it is over a grading table, so that no mark is lost in shadow.
fn lit(surface: Skin, normal: Vector) -> Color {
  daylight = 0.62 + 0.42 * normal.dot(light)
  squared = max(normal.dot(glint), 0.0) * normal.dot(glint)
  sheen = squared * squared * squared * squared
  broad = sheen * sheen
  shine = surface.gloss * (0.1 * broad + 0.42 * broad * broad * broad * broad * broad)

  // Peel lets red light through, so its shadows are redder than the rest.
  vec3(
    surface.color.x * (0.24 + 0.76 * daylight) + shine,
    surface.color.y * (0.06 + 0.96 * daylight) + shine,
    surface.color.z * daylight + shine,
  )
}

fn to_byte(level: F64) -> u8 { u8((255.0 * level).to_int_clamped(0, 255)) }
