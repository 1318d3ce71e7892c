// The top of the report: what to work on, and a map that keeps leaning apart from wobbling.
import ../advice { Advice, advise }
import ../rules/assessment { Assessment, tolerance, widest_steady_wobble }
import ../rules/grading { Defect, Line }
import ../words

pub view Overview(assessments: [Assessment]) {
  all_advice = assessments.flat_map(found => advise(found))
  line_count = assessments.sum(found => found.lines_found())

  <div class="overview">
    <section class="panel">
      <h2>"What to work on"</h2>
      if line_count == 0 {
        <p>
          "It's too early to say. A line is only reported once you've judged oranges on both sides of it."
        </p>
      } else if all_advice.is_empty() {
        <p>
          "Nothing stands out so far, with {line_count} of your 6 lines found. Each crate makes the picture sharper."
        </p>
      }
      <AdviceList all_advice={all_advice}/>
    </section>
    <section class="panel">
      <h2>"Strict, or inconsistent?"</h2>
      <EyeMap assessments={assessments}/>
    </section>
  </div>
}

pub view AdviceList(all_advice: [Advice]) {
  <ul class="advice">
    for item in all_advice {
      <li class="tone-{item.tone.name}">
        <strong>{item.title}</strong><span>{item.cure}</span>
      </li>
    }
  </ul>
}

// How many times the limit is doubled, or halved, to reach every line that has been measured.
fn doublings(assessments: [Assessment]) -> F64 {
  var most = 1.0
  for found in assessments {
    for line in Line.all {
      cutoff = found.at(line).figure() else continue
      most = max(most, (F64(cutoff.best) / F64(found.at(line).limit)).log2().abs())
    }
  }

  most.ceil()
}

// The map runs for `reach` doublings on each side of the limit, and from a wobble of 4% to 100%.
// These give percentages of its width and height. Anything further out is drawn at the edge.
fn across(ratio: F64, reach: F64) -> F64 { 50.0 + 44.0 * (ratio.log2() / reach).clamp(-1.0, 1.0) }

fn down(wobble: Int) -> F64 {
  86.0 - 72.0 * ((F64(wobble) / 4.0).ln() / 25.0.ln()).clamp(0.0, 1.0)
}

table initials(defect: Defect) -> Str {
  :scar  => "Sc"
  :green => "Gr"
  :shape => "Sh"
}

view EyeMap(assessments: [Assessment]) {
  reach = doublings(assessments)
  left = across(1.0 - F64(tolerance) / 100.0, reach)
  right = across(1.0 + F64(tolerance) / 100.0, reach)
  steady = down(widest_steady_wobble)

  <svg
    class="map"
    role="img"
    aria-label="Your lines, by how far each leans and how much it wobbles"
  >
    <rect class="wobbly" width="100%" height="{steady}%"/>
    <rect
      class="target"
      x="{left}%"
      y="{steady}%"
      width="{right - left}%"
      height="{100.0 - steady}%"
    />
    <line class="axis" x1="50%" x2="50%" y2="100%"/>
    <text class="wobbly-label" x="2%" y="20">"↑ Inconsistent"</text>
    <text x="2%" y="{steady}%" dy="20">"↓ Steady"</text>
    <text class="lean-label" x="2%" y="97%">"← Too strict"</text>
    <text class="lean-label" x="98%" y="97%" text-anchor="end">"Too lenient →"</text>
    for found in assessments key found.evidence.defect {
      for line in Line.all { <Marker found={found} line={line} reach={reach}/> }
    }
  </svg>
  <p class="muted key">
    "Sc is scars, Gr green and Sh shape. A solid marker is the export line and a hollow one the "
    "local line. Each bar shows where that line probably is. Aim for the green box. "
    "The map runs from 1/{reach.exp2().to_fixed(0)} of the limit to {reach.exp2().to_fixed(0)} times it."
  </p>
}

view Marker(found: Assessment, line: Line, reach: F64) {
  (defect, report) = (found.evidence.defect, found.at(line))
  cutoff = report.cutoff else return
  wobble = found.wobble?.estimate else return
  has_bar = match cutoff.placing {
    :measured => true
    :out_of_reach => false
    :never_crossed | :never_crossed_in_a_pattern(_, _) => return  // It could belong anywhere.
  }

  (own, limit) = (cutoff.estimate, F64(report.limit))
  (x, y) = (across(F64(own.best) / limit, reach), down(wobble.best))

  // A defect's two lines share a wobble, so they're set a little apart to keep both in view.
  <g class="marker {defect.name} {line.name}" transform="translate(0 {22 * Int(line) - 11})">
    <title>"{defect.label}, {line.name} line: {words.leaning(report).label}"</title>
    if has_bar {
      <line
        x1="{across(F64(own.low) / limit, reach)}%"
        x2="{across(F64(own.high) / limit, reach)}%"
        y1="{y}%"
        y2="{y}%"
      />
    }
    <circle cx="{x}%" cy="{y}%" r="11"/>
    <text x="{x}%" y="{y}%" dy="4" text-anchor="middle">{initials(defect)}</text>
  </g>
}
