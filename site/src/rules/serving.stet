// Chooses the next orange. One that's close to her own cutoff tells the most about where that is.
import random { Rng }
import ./evidence { Evidence, Judgement, count_sides, needed_per_side, remembered }
import ./fit { fit }
import ./grading { Amount, Defect, Fruit, Limits, Line, max_amount }

// About one orange in this many has two defects. It's practice at grading by the worst.
const mixed_one_in = 7

// A defect's first oranges all go toward finding its two lines.
const early_count = 16

// The same history and seed always give the same orange.
pub fn serve(history: [Judgement], limits: Limits, seed: u32) -> Fruit {
  // Her choice is only recorded for an orange with the seed that she was waiting for.
  claim result.seed == seed

  // An orange that counts toward one defect has nothing else that she could send it down for,
  // however strict she is on the others.
  claim if limits.sole_defect(result) is some(defect) {
    every other: Defect { other == defect or result.amount(other) == 0 }
  }

  var rng = random.new(seed)
  all_evidence = Defect.all.map(defect => Evidence(history, limits, defect))
  evidence = all_evidence[least_known(all_evidence, edit rng)]
  line = any_line(edit rng)
  sound = sound_fruit(limits, seed, edit rng)
  if history.size >= mixed_one_in and rng.below(mixed_one_in) == 0 {
    return mixed_fruit(sound, limits, edit rng)
  }

  is_scattered = evidence.defect.can_scatter and rng.chance(0.5)
  size = size_on_short_side(evidence, line, is_scattered, edit rng)
    else size_near_cutoff(evidence, line, is_scattered, edit rng)
  single_defect_fruit(Fruit { ..sound, is_scattered }, limits, evidence.defect, size)
}

// Gives an orange one defect that decides it, and leaves it not even a trace of the others.
fn single_defect_fruit(base: Fruit, limits: Limits, defect: Defect, size: F64) -> Fruit {
  claim limits.sole_defect(result) == defect

  with_defect(Fruit { ..base, scar: 0, green: 0, shape: 0 }, limits, defect, size)
}

// Gives an orange about this much of a defect, and always more than a trace.
fn with_defect(base: Fruit, limits: Limits, defect: Defect, size: F64) -> Fruit {
  base.having(defect, size.round().to_int_clamped(limits.largest_trace(defect) + 1, max_amount))
}

// Defects that lag behind come up more often. That's seldom so sure that she could guess, unless
// new limits have set one far back.
fn least_known(all_evidence: [Evidence], edit rng: Rng) -> Int {
  most = all_evidence.map(it => it.judgements.size).max() else 0
  weights = all_evidence.map(it => F64(1 + most - it.judgements.size))
  rng.weighted(weights) else panic("every defect has some weight")
}

fn any_line(edit rng: Rng) -> Line {
  if rng.chance(0.5) { :export } else { :local }
}

// Real fruit is seldom perfect, so one that's only for practice may have a trace of anything.
fn sound_fruit(limits: Limits, seed: u32, edit rng: Rng) -> Fruit {
  var fruit = Fruit { seed }
  for defect in Defect.all {
    if rng.chance(0.35) {
      fruit = fruit.having(defect, rng.below(limits.largest_trace(defect) + 1))
    }
  }

  fruit
}

fn mixed_fruit(sound: Fruit, limits: Limits, edit rng: Rng) -> Fruit {
  base = Fruit { ..sound, is_scattered: rng.chance(0.5) }
  [one, other] = rng.sample(Defect.all, 2) else panic("there are three defects")
  with_one = with_defect(base, limits, one, size_near_limit(limits, one, edit rng))
  with_defect(with_one, limits, other, size_near_limit(limits, other, edit rng))
}

fn size_near_limit(limits: Limits, defect: Defect, edit rng: Rng) -> F64 {
  limit = F64(limits.at(defect, any_line(edit rng)))
  limit * (any_sign(edit rng) * between(0.2, 0.4, edit rng)).exp()
}

// If her cutoff is far from the limit, oranges near it all fall on one side of the limit. So the
// other side is topped up, well before its examples are old enough to be forgotten.
fn size_on_short_side(evidence: Evidence, line: Line, is_scattered: Bool, edit rng: Rng) -> F64? {
  fresh = evidence.judgements[max(0, evidence.judgements.size - remembered * 2 / 3)..]

  // Once the lines are under way, spots and patches each need both sides, to be compared.
  alike = fresh.filter(it => fresh.size < early_count or it.fruit.is_scattered == is_scattered)
  sides = count_sides(alike, evidence.limits, evidence.defect, line)
  direction = match (sides.within < needed_per_side, sides.over < needed_per_side) {
    (false, false) => return none
    (true, false) => -1.0
    (false, true) => 1.0
    (true, true) => any_sign(edit rng)
  }

  F64(evidence.limits.at(evidence.defect, line)) * (direction * between(0.08, 0.45, edit rng)).exp()
}

// Oranges right at her cutoff would say nothing about her wobble, so they're spread across it.
fn size_near_cutoff(evidence: Evidence, line: Line, is_scattered: Bool, edit rng: Rng) -> F64 {
  found = fit(evidence)
  wobble = (F64(found.wobble.best) / 100.0).log1p().clamp(0.1, 0.4)
  offset = any_sign(edit rng) * wobble * between(0.6, 2.4, edit rng)
  found.cutoff_in_pattern(line, is_scattered) * offset.exp()
}

fn any_sign(edit rng: Rng) -> F64 {
  if rng.chance(0.5) { 1.0 } else { -1.0 }
}

fn between(low: F64, high: F64, edit rng: Rng) -> F64 { low + (high - low) * rng.float() }
