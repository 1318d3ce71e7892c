// Shows the supervisor's limits as oranges, and lets her change them.
import widgets/range_slider { Range }
import ../bench
import ../rules/grading { Allowance, Defect, Limits, Line, usual_limits }
import ./specimen { PatternSwitch, Specimen }

// The sliders' positions, one for each defect, in whole percents. They're kept here, and not in the
// view, so that a look at another screen doesn't lose them.
var draft: List<Range>? = none

live shown = @draft.map(ranges => to_limits(ranges)) else bench.limits

fn to_ranges(limits: Limits) -> List<Range> {
  Defect.all.map(defect => Range {
    low: limits.at(defect, :export) / 10,
    high: limits.at(defect, :local) / 10,
  })
}

fn to_limits(ranges: [Range]) -> Limits {
  allowances = ranges.map(range => Allowance { export: 10 * range.low, local: 10 * range.high })
  Limits { scar: allowances[0], green: allowances[1], shape: allowances[2] }
}

fn start_draft() {
  @draft = to_ranges(bench.limits)
  Window.focus("save-limits")
}

fn end_draft() {
  @draft = none
  Window.focus("change-limits")
}

fn save_draft() {
  bench.set_limits(@shown)
  end_draft()
}

pub view LimitsScreen() {
  var is_scattered = false

  <div class="screen">
    <header>
      <div>
        <h2>"The supervisor's limits"</h2>
        <p>
          "Each orange here is exactly at a limit, and still passes it. Anything past a local limit "
          "goes for juice. Drag an orange to see its other side."
        </p>
      </div>
      <PatternSwitch is_scattered={edit @is_scattered}/>
    </header>
    <div class="defects">
      for i, defect in Defect.all key i {
        <section class="panel">
          <h3>{defect.label}</h3>
          <div class="pair">
            for line in Line.all {
              <Specimen
                fruit={grading.specimen(
                  defect,
                  @shown.at(defect, line),
                  is_scattered: @is_scattered and defect.can_scatter,
                )}
                defect={defect}
                title="{line.better.label} limit"
              />
            }
          </div>
          if @draft is some(ranges) {
            <range_slider.Slider
              aria-label="Limits for {defect.label}"
              low_label="{defect.label}, export limit in percent"
              high_label="{defect.label}, local limit in percent"
              min={grading.min_limit / 10}
              max={grading.max_limit / 10}
              value={edit ranges[i]}
            />
          }
          <p class="muted">{explanation(defect)}</p>
        </section>
      }
    </div>
    <footer class="row">
      if @draft is none {
        <button class="primary" on.click={bench.show(:drill)}>"Go to the belt"</button>
        <button id="change-limits" on.click={start_draft()}>"Change the limits"</button>
        <span class="muted">"They apply to everyone who drills on this device."</span>
      } else {
        <button id="save-limits" class="primary" on.click={save_draft()}>"Save the limits"</button>
        <button on.click={end_draft()}>"Cancel"</button>
        <button class="ghost" on.click={@draft = to_ranges(usual_limits)}>
          "Use the usual ones"
        </button>
        <span class="muted">
          "Saving keeps everyone's past choices, right or missed as they were. If it changes a "
          "defect's limits, that defect's findings leave out oranges that were graded under others. "
          "Putting the limits back brings those oranges back."
        </span>
      }
    </footer>
  </div>
}

table explanation(defect: Defect) -> Str {
  :scar  => "Corky marks from wind and twigs. All of them are added up, however they're spread."
  :green => "Peel that hasn't colored. As with scars, it's the total over the whole orange."
  :shape => "How much longer the orange is at its longest than at its shortest."
}
