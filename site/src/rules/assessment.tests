import ./grading { usual_limits }
import ./samples { Bins, judged }

fn leaning_of(low: Int, best: Int, high: Int) -> Leaning {
  leaning(Estimate { low, best, high }, 100)
}

test leaning_of {
  70, 90, 99    => :strict
  70, 85, 100   => :unclear
  101, 110, 130 => :lenient
  100, 120, 130 => :unclear
  88, 91, 95    => :on_the_line
  75, 100, 125  => :on_the_line
  74, 100, 110  => :unclear
  90, 100, 126  => :unclear
}

fn steadiness_of(low: Int, high: Int) -> Steadiness {
  steadiness(Estimate { low, best: low, high })
}

test steadiness_of {
  10, 20 => :steady
  10, 21 => :unclear
  20, 60 => :unclear
  21, 60 => :inconsistent
}

fn assess_scars(history: [Judgement]) -> Assessment { assess(history, usual_limits, :scar) }

test "however plainly strict she is, nothing is said until the third orange over the limit" {
  within = judged(:scar, [9, 10, 11, 12], :export) + judged(:scar, [16, 18, 20, 22, 25, 28], :local)
  early = assess_scars(within + judged(:scar, [35, 40], :local))
  expect early.export.cutoff is none and early.wobble is none and early.scatter is none

  ready = assess_scars(within + judged(:scar, [35, 40, 45], :local))
  expect ready.export.cutoff?.verdict == :strict and ready.wobble is not none
  expect ready.local.cutoff is none
}

test "sending everything down is only too strict once three were a tenth within the limit" {
  (third, verdict) = each((27, Leaning.strict), (28, Leaning.unclear))
  found = assess_scars(judged(:scar, [10, 27, third, 30, 40, 60, 120], :local))
  expect found.export.cutoff?.verdict == verdict and found.export.figure() is none
  expect found.export.cutoff?.placing == :never_crossed and found.wobble is none
}

test "steadiness waits for a line that she has crossed to have both its sides" {
  kept = judged(:scar, [10, 20, 25, 40, 60, 80], :export) + judged(:scar, [120, 150], :export)
  expect assess_scars(kept).export.cutoff is not none and assess_scars(kept).wobble is none

  // She crosses the local line, with one orange over it, and has never crossed the export line.
  sent = judged(:scar, [10, 20, 25, 40, 60, 80], :local) + judged(:scar, [120], :juice)
  expect assess_scars(sent).export.cutoff is not none and assess_scars(sent).wobble is none
  expect assess_scars(sent + judged(:scar, [130, 140], :juice)).wobble is not none
}

test "spots are only compared with patches once both have been judged on both sides" {
  patches = judged(:scar, [18, 22, 24], :export) + judged(:scar, [26, 28, 32, 35, 40], :local)
  kept_spots = judged(:scar, [20, 25, 30, 35, 40, 45], :export, is_scattered: true)
  expect assess_scars(patches + kept_spots[..5]).scatter is none

  // The difference only has a figure once she has sent some spots down.
  all_kept = assess_scars(patches + kept_spots).scatter
  expect all_kept?.verdict == :lenient and all_kept?.has_figure == false
  sent_down_spots = judged(:scar, [50, 55, 60], :local, is_scattered: true)
  measured = assess_scars(patches + kept_spots + sent_down_spots).scatter
  expect measured?.verdict == :lenient and measured?.has_figure == true
}

// Whether the line has this verdict, and is estimated to be in this range.
fn reads(cutoff: Cutoff?, verdict: Leaning, least: Int, most: Int) -> Bool {
  cutoff is some(found) and found.verdict == verdict and least <= found.estimate.best <= most
}

test "someone who juices everything over 2% is steady, with both lines there" {
  found = assess_scars(samples.juices_over_two_percent)
  expect found.wobble?.verdict == :steady
  expect reads(found.export.cutoff, :strict, 18, 21) and reads(found.local.cutoff, :strict, 18, 21)
}

test "someone who exports five times the limit is steady, and lenient by that much" {
  found = assess_scars(samples.very_lenient)
  expect found.wobble?.verdict == :steady
  expect reads(found.export.cutoff, :lenient, 145, 155)
  expect reads(found.local.cutoff, :lenient, 190, 210)
}

test "never using Juice doesn't count against her steadiness, or blur her export line" {
  found = assess_scars(samples.never_juices)
  expect found.wobble?.verdict == :steady
  expect reads(found.export.cutoff, :on_the_line, 29, 31)
  expect found.local.cutoff?.verdict == :lenient and found.local.figure() is none
}

test "someone who allows four times as much in spots is steady, and fooled by that much" {
  found = assess_scars(samples.badly_fooled)
  expect found.wobble?.verdict == :steady
  expect found.scatter is some(scatter)
    and scatter.verdict == :lenient
    and 350 <= scatter.estimate.best <= 450
}

test "someone who really wavers is inconsistent, and isn't given a leaning" {
  bins = Bins { export: [12, 24, 45], local: [16, 35, 50, 80, 130], juice: [70, 120, 200] }
  found = assess_scars(bins.in_both_patterns())
  expect found.wobble?.verdict == :inconsistent
  expect found.export.cutoff?.verdict == :unclear and found.local.cutoff?.verdict == :unclear
}

test "a steady sorter can be strict at one line and lenient at the other" {
  found = assess_scars(samples.sharp_on_scars)
  expect reads(found.export.cutoff, :strict, 19, 21)
  expect reads(found.local.cutoff, :lenient, 130, 150)
  expect found.wobble?.verdict == :steady and found.scatter?.verdict == :on_the_line
}

test "choices that never disagree aren't inconsistent, however crowded round her lines" {
  found = assess_scars(samples.crowded)
  expect found.wobble is some(wobble) and wobble.verdict == :unclear and wobble.estimate.low <= 20
}

test "a far line isn't drawn toward the limit, even if only one size of orange shows it" {
  found =
    assess_scars(Bins { export: [10, 20, 25, 400], juice: [450, 500, 550] }.in_both_patterns())
  expect Line.all.all(line => 400 <= (found.at(line).cutoff?.estimate.best else 0) <= 450)
}

test "a line beyond the oranges that count has a leaning but no figure" {
  lenient = assess_scars(samples.juices_once)
  expect lenient.local.cutoff?.verdict == :lenient and lenient.local.figure() is none
  expect lenient.export.figure()?.best == 30 and lenient.wobble?.verdict == :steady

  strict = assess_scars(samples.exports_once)
  expect strict.export.cutoff?.verdict == :strict and strict.export.figure() is none
  expect strict.local.figure() is not none
}

test "a line among the very largest or smallest oranges still has its figure" {
  found = assess_scars(
    Bins {
      export: [8, 8, 8],
      local: [9, 10, 12, 700, 720, 740],
      juice: [750, 750],
    }.in_both_patterns()
  )
  expect 8 <= (found.export.figure()?.best else 0) <= 9
  expect 740 <= (found.local.figure()?.best else 0) <= 750
}

test "if her line for spots is out of reach, so is half way to it, and so is the difference" {
  patches = Bins { export: [22, 24, 28], local: [32, 35, 40, 80, 90, 95], juice: [105, 110, 120] }
  spots = Bins { export: [20, 25, 28, 200, 400, 600, 700, 750, 750, 750], local: [150] }
  found = assess_scars(patches.judged_as(false) + spots.judged_as(true))
  expect found.export.cutoff?.placing == :out_of_reach
  expect found.local.cutoff?.placing is some(:never_crossed_in_a_pattern(_, _))
  expect found.scatter?.verdict == :lenient and found.scatter?.has_figure == false
}

test "someone who has never made a mistake isn't strict or lenient, wherever her oranges fell" {
  bins = each(
    Bins { export: [10, 12, 14], local: List.filled(20, 31) },
    Bins { export: List.filled(20, 30), local: [70, 80, 90] },
  )
  found = assess_scars(bins.in_both_patterns())
  expect found.export.cutoff is some(cutoff)
    and cutoff.verdict == :unclear
    and cutoff.estimate.low <= 30 <= cutoff.estimate.high
}

test "nor is she fooled, if spots and patches only happened to fall on different sides" {
  is_scattered = each(false, true)
  lower = Bins { export: [10, 12, 14], local: List.filled(20, 31) }.judged_as(is_scattered)
  higher = Bins { export: List.filled(20, 30), local: [70, 80, 90] }.judged_as(not is_scattered)
  expect assess_scars(lower + higher).scatter?.verdict == :unclear
}

test "what's too far out to measure is never called a match" {
  estimate = Estimate { low: 95, best: 100, high: 105 }
  expect compare(estimate, 100, true) == :on_the_line
  expect compare(estimate, 100, false) == :unclear
}

test "nor is a fooled sorter's line that she has only crossed in patches, though it's estimated near" {
  patches = Bins { export: [16, 18, 19], local: [20, 21, 22, 24, 26, 32, 35, 40] }
  spots = Bins { export: [20, 24, 28, 31, 32, 33] }
  found = assess_scars(patches.judged_as(false) + spots.judged_as(true))
  expect found.scatter?.verdict == :lenient and found.export.figure() is none
  expect found.export.cutoff is some(cutoff)
    and leaning(cutoff.estimate, 30) == :on_the_line
    and cutoff.verdict == :unclear
    and cutoff.placing is :never_crossed_in_a_pattern(_, _)
}

test "someone who isn't fooled keeps her figure, though she has only crossed the line in patches" {
  patches = Bins { export: [24, 26, 28], local: [32, 35, 40] }
  found = assess_scars(patches.judged_as(false) + Bins { export: [20, 24] }.judged_as(true))
  expect found.scatter is none and found.export.figure()?.best == 32
}

test "with nothing in Local, her export line isn't put above her local line" {
  history = Bins { export: [35, 38, 45, 53, 92] }.judged_as(false)
    + Bins { export: [76], juice: [662] }.judged_as(true)
  limits = samples.limits_of(50, 60)
  found = assess(history.map(it => Judgement { ..it, limits }), limits, :scar)
  expect found.export.figure() is some(export)
    and found.local.figure() is some(local)
    and export.best <= local.best
}
