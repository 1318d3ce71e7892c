// How an orange turns, on the rollers and in the hand.
import math { pi }
import random
import vectors { vec3 }
import ./globe { Vector }
import ./painter { Turn }

// The rollers' speed, in radians a second.
const roller_speed = 1.9

// They bring the whole peel into view within this many seconds, at 4 frames a second or more.
pub const seconds_to_show_all = 7

// A hidden tab gets no frames, so a gap between two counts for no more than this many seconds. It's
// twice the gap at 4 frames a second, since a slow device's frames come unevenly.
const longest_gap = 0.5

// A flick that's slower than this has stopped.
const slowest_spin = 0.05

pub type Pose {
  pub readonly turn: Turn,
  pub readonly is_handled: Bool = false,  // Once it's been picked up, the rollers leave it alone.
  spin: Vector = vec3(0.0, 0.0, 0.0),
  seconds_rolled: F64 = 0.0,
}

// An orange that lies anyhow, as it would on the belt.
pub fn Pose.tumbled(seed: u32) -> Pose {
  var rng = random.stream(seed, 2)
  Pose { turn: Turn.from_rotation_vector(globe.any_direction(edit rng) * (3.0 * rng.float())) }
}

// An orange with this side toward the viewer, and its stem as near the top as that allows.
pub fn Pose.showing(side: Vector) -> Pose {
  swivel = Turn.from_rotation_vector(vec3(0.0, -side.x.atan2(side.z), 0.0))
  tilt = Turn.from_rotation_vector(vec3(side.y.clamp(-1.0, 1.0).asin(), 0.0, 0.0))
  Pose { turn: tilt.times(swivel) }
}

pub fn Pose.is_moving(self, rollers_are_on: Bool) -> Bool {
  if @is_handled { @spin.length() > slowest_spin } else { rollers_are_on }
}

// `gap` is the time since the last frame, in seconds.
pub fn Pose.advance(edit self, gap: F64) {
  seconds = min(gap, longest_gap)
  if @is_handled {
    @rotate(@spin * seconds)
    @spin = @spin * (-2.5 * seconds).exp()
    return
  }

  // Rolling straight ahead would leave two sides always at the edge, so after each full turn it
  // changes between rolling forward and sideways.
  @seconds_rolled += seconds
  turns = roller_speed * (@seconds_rolled + 0.2) / (2.0 * pi)
  heading = pi / 4.0 * (1.0 - (6.0 * (pi * turns).sin()).clamp(-1.0, 1.0))
  @rotate(vec3(heading.cos(), heading.sin(), 0.0) * (roller_speed * seconds))
}

// Picks it up, and rolls its near side to the right and downward by these angles.
pub fn Pose.push(edit self, right: F64, down: F64) {
  @flick(0.0, 0.0)
  @rotate(vec3(down, right, 0.0))
}

// Leaves it spinning, at these speeds in radians a second.
pub fn Pose.flick(edit self, right: F64, down: F64) {
  (@is_handled, @spin) = (true, vec3(down, right, 0.0))
}

pub fn Pose.put_back(edit self) { @is_handled = false }

fn Pose.rotate(edit self, by: Vector) {
  @turn = Turn.from_rotation_vector(by).times(@turn).normalize() else @turn
}

test "within seven seconds, the rollers bring every part of the peel well into view" {
  var pose = Pose.tumbled(1), unseen = globe.spiral(200)
  for _ in 0..10 * seconds_to_show_all {
    pose.advance(0.1)
    unseen.retain(point => pose.turn.rotate(point).z < 0.5)
  }

  expect unseen.is_empty()
}

type FrameRate = Int where 4 <= it <= 144

test "so they do at 4 frames a second or more, however unevenly those come" (
  seed: u32,
  rate: FrameRate,
  is_even: Bool,
) {
  var rng = random.new(seed), pose = Pose.tumbled(seed), unseen = globe.spiral(2000)

  // The page loses a frame before the orange first moves, and shows each pose a frame late.
  var now = 2.0 / F64(rate)
  loop {
    gap = (if is_even { 1.0 } else { 2.0 * rng.float() }) / F64(rate)
    now += gap
    if now > F64(seconds_to_show_all) { break }
    pose.advance(gap)
    unseen.retain(point => pose.turn.rotate(point).z < 0.5)
  }

  expect unseen.size == 0
}

test "a chosen side faces the viewer, and follows a push" {
  side = globe.spiral(6)[each(0..6)]
  var pose = Pose.showing(side)
  expect pose.turn.rotate(side).z > 0.999
  pose.push(0.3, 0.2)
  expect pose.turn.rotate(side).x > 0.25 and pose.turn.rotate(side).y < -0.15
}

test "a flick dies away, even with the rollers on" {
  var pose = Pose.tumbled(1)
  pose.flick(8.0, 0.0)
  expect pose.is_moving(false)
  for _ in 0..30 { pose.advance(0.1) }

  expect not pose.is_moving(true)
}
