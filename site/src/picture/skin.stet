// The color and the shine of one point of peel.
import math { tau }
import random
import vectors { vec3 }
import ./globe { Vector }
import ./peel { Sample, stem_radius }

// Red, green and blue, from 0 to 1.
pub type Color = Vector

const ripe: Color = vec3(1.0, 0.53, 0.05)
const mottle: Color = vec3(0.0, 0.024, 0.01)
const unripe: Color = vec3(0.42, 0.55, 0.1)
const cork: Color = vec3(0.66, 0.48, 0.28)
const scab: Color = vec3(0.42, 0.25, 0.12)
const calyx: Color = vec3(0.47, 0.42, 0.17)
const cut_stalk: Color = vec3(0.85, 0.77, 0.55)

pub data Skin { color: Color, gloss: F64 }

// A mark is half way to its full color at its very edge, so a soft edge doesn't change its area.
pub fn skin_of(sample: Sample, grain: F64) -> Skin {
  greenness = ramp((sample.green + 0.018 * grain) / 0.09)
  scarring = ramp((sample.scar + 0.012 * grain) / 0.016)
  living = (ripe + mottle * sample.tone).mix(unripe + mottle * (grain - sample.tone), greenness)
  if scarring == 0.0 { return Skin { color: living, gloss: 1.0 } }

  dead = scab.mix(cork, ramp(min(sample.scar / 0.1, 0.4) + 0.45 * grain + 0.25 * sample.tone - 0.3))
  Skin { color: living.mix(dead, scarring), gloss: 1.0 - 0.9 * scarring }
}

// Paints the stem's five-pointed button over the skin. `x` and `y` are radians from its middle.
pub fn Skin.under_stem(self, x: F64, y: F64) -> Skin {
  if x.abs() > 2.0 * stem_radius or y.abs() > 2.0 * stem_radius { return self }
  distance = x.hypot(y) / stem_radius
  cover = ramp((1.0 + 0.16 * (5.0 * y.atan2(x)).cos() - distance) / 0.15)
  button = (calyx * (0.55 + 0.5 * distance)).mix(cut_stalk, ramp((0.36 - distance) / 0.15))
  Skin { color: @color.mix(button, cover), gloss: @gloss * (1.0 - cover) }
}

fn ramp(x: F64) -> F64 { (0.5 + x).clamp(0.0, 1.0) }

// The slope of the peel in two directions, and a roughness from about -1 to 1.
pub data Pore { across: F64, along: F64, grain: F64 }

// A square of pitted peel, which is repeated over every orange. It's read for every pixel, and in
// a browser, lists of numbers are several times as quick to read as one list of Pores.
pub type Pores { across: List<F64>, along: List<F64>, grain: List<F64> }

const tile_size = 128
const pit_count = 380
const pit_reach = 8

pub fn Pores.new() -> Pores {
  flat = List.filled(tile_size * tile_size, 0.0)
  var rng = random.new(1), tile = Pores { across: flat, along: flat, grain: flat }
  for _ in 0..pit_count {
    (x, y) = (rng.below(tile_size), rng.below(tile_size))
    (width, roughness) = (2.0 + 1.8 * rng.float(), (tau * rng.float()).sin())
    for dy in -pit_reach..=pit_reach {
      for dx in -pit_reach..=pit_reach {
        depth = (-F64(dx * dx + dy * dy) / (width * width)).exp()
        at = (y + dy).floor_mod(tile_size) * tile_size + (x + dx).floor_mod(tile_size)
        tile.across[at] -= depth * F64(dx) / width
        tile.along[at] -= depth * F64(dy) / width
        tile.grain[at] += depth * roughness
      }
    }
  }

  tile
}

// The tile fits four times each way on a face of the globe.
pub fn Pores.at(self, u: F64, v: F64) -> Pore {
  x = (u * 4.0 * tile_size).to_int_clamped(0, 4 * tile_size) % tile_size
  y = (v * 4.0 * tile_size).to_int_clamped(0, 4 * tile_size) % tile_size
  at = y * tile_size + x
  Pore { across: @across[at], along: @along[at], grain: @grain[at] }
}
