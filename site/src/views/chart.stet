// Every orange behind one defect's findings: how large its defect was, and where she put it.
//
// The SVG has no viewBox. Widths are percentages and heights are pixels, so that it fits a phone
// without shrinking its text.
import ../rules/assessment { Assessment }
import ../rules/evidence { Judgement }
import ../rules/grading { Grade, Line }
import ../words { measure, percent }

const top = 32
const row_height = 40
const bottom = top + 3 * row_height

// How much of the chart's width a label takes on a phone, in percent.
const label_width = 28.0

// The eye judges by ratios, so the scale is logarithmic.
data Scale { least: F64, most: F64 }

// It holds every orange and both limits, with some room to spare.
fn Scale.new(found: Assessment) -> Scale {
  var amounts = found.evidence.judgements.map(it => F64(it.fruit.amount(found.evidence.defect)))
  for line in Line.all {
    report = found.at(line)
    amounts += [F64(report.limit) / 1.6, F64(report.limit) * 1.6]
    if report.figure() is some(cutoff) { amounts.push(F64(cutoff.best)) }
  }

  amounts.sort()
  scale = Scale { least: amounts[0] / 1.12, most: amounts[amounts.size - 1] * 1.12 }

  // If her lines are close together, the second's label goes to its right, and needs room there.
  (some(export), some(local)) = (found.export.figure(), found.local.figure()) else return scale
  if (scale.x(F64(export.best)) - scale.x(F64(local.best))).abs() > label_width { return scale }
  span = (F64(max(export.best, local.best)) / scale.least).pow(100.0 / (100.0 - label_width))
  Scale { ..scale, most: max(scale.most, scale.least * span) }
}

// How far across an amount is, in percent.
fn Scale.x(self, amount: F64) -> F64 {
  (100.0 * (amount / @least).ln() / (@most / @least).ln()).clamp(0.0, 100.0)
}

fn row_top(grade: Grade) -> Int { top + grade.rank * row_height }

pub view Chart(found: Assessment) {
  (defect, scale) = (found.evidence.defect, Scale(found))
  edges = [0.0, scale.x(F64(found.export.limit)), scale.x(F64(found.local.limit)), 100.0]

  <figure class="chart">
    <div class="rows" aria-hidden="true">
      for grade in Grade.all {
        <span class="grade grade-{grade.name}">{grade.label}</span>
      }
    </div>
    <svg
      height={bottom + 24}
      role="img"
      aria-label="Where you put each orange, by its {words.noun(defect)}"
    >
      for grade in Grade.all {
        <rect class="bin-row" x="0" y={row_top(grade) + 1} width="100%" height={row_height - 2}/>
        <rect
          class="correct grade-{grade.name}"
          x="{edges[grade.rank]}%"
          y={row_top(grade) + 1}
          width="{edges[grade.rank + 1] - edges[grade.rank]}%"
          height={row_height - 2}
        />
      }
      for line in Line.all { <Lines found={found} line={line} scale={scale}/> }
      for i, judgement in found.evidence.judgements key i {
        amount = judgement.fruit.amount(defect)
        <circle
          class.spots={judgement.fruit.is_scattered and defect.can_scatter}
          cx="{scale.x(F64(amount))}%"
          cy={dot_y(judgement, i)}
          r="4"
        >
          <title>"{percent(amount)} {measure(defect)}, put in {judgement.chosen.label}"</title>
        </circle>
      }
    </svg>
    <figcaption>
      <span>
        <i class="key-dot"></i>if defect.can_scatter { "One patch" } else { "An orange" }
      </span>
      if defect.can_scatter {
        <span><i class="key-dot key-spots"></i>"Scattered spots"</span>
      }
      <span><i class="key-zone"></i>"Where your calls waver"</span>
      <span>"Each row is a bin that you chose, and its tinted part is where that's right."</span>
    </figcaption>
  </figure>
}

// Dots are staggered within their row, so that they don't hide each other.
fn dot_y(judgement: Judgement, position: Int) -> Int {
  row_top(judgement.chosen) + 8 + position * 7 % 25
}

// The supervisor's limit, and her own line if it has been measured.
view Lines(found: Assessment, line: Line, scale: Scale) {
  (report, other) = (found.at(line), if line == :export { found.local } else { found.export })
  (limit, other_limit) = (scale.x(F64(report.limit)), scale.x(F64(other.limit)))
  other_own = other.figure().map(cutoff => scale.x(F64(cutoff.best)))

  <line class="limit" x1="{limit}%" x2="{limit}%" y1={top} y2={bottom + 6}/>
  <text
    class="limit-label"
    text-anchor={anchor(line, limit, other_limit)}
    x="{limit}%"
    y={bottom + 20}
  >
    "Limit {percent(report.limit)}"
  </text>

  if report.figure() is some(cutoff) and found.wobble is some(wobble) {
    (own, reach) = (F64(cutoff.best), 1.0 + F64(wobble.estimate.best) / 100.0)
    (left, middle, right) = (scale.x(own / reach), scale.x(own), scale.x(own * reach))
    side = anchor(line, middle, other_own)
    <rect class="zone" x="{left}%" y={top - 11} width="{right - left}%" height="7" rx="3.5"/>
    <line class="own" x1="{middle}%" x2="{middle}%" y1={top - 14} y2={bottom}/>
    <text
      class="own-label"
      text-anchor={side}
      dx={if side == "start" { 4 } else if side == "end" { -4 } else { 0 }}
      x="{middle}%"
      y={top - 19}
    >
      "You {percent(cutoff.best)}"
    </text>
  }
}

// A label is centered on its line, unless that would run it into the other line's.
fn anchor(line: Line, x: F64, other_x: F64?) -> Literal {
  other = other_x else return "middle"
  if (x - other).abs() > label_width { return "middle" }
  if x < other or (x == other and line == :export) { "end" } else { "start" }
}
