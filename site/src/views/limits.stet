// Shows the supervisor's limits as oranges, and lets her change them and the test's settings.
import widgets/range_slider { Range }
import ../bench
import ../rules/grading { Allowance, Defect, Limits, Line }
import ../rules/settings { Pace, PassMark, Settings, differences, usual_settings }
import ../screens
import ../words
import ./specimen { PatternSwitch, Specimen }

// `ranges` has the sliders' positions, one for each defect, in whole percents.
data Draft { ranges: List<Range>, pace: Pace, pass_mark: PassMark }

// It's kept here, and not in the view, so that a look at another screen doesn't lose it.
var draft: Draft? = none

live shown = @draft.map(it => it.settings()) else bench.settings_in_force
live not_saved = differences(bench.settings_in_storage, @shown)

fn Draft.new(from: Settings) -> Draft {
  ranges = Defect.all.map(defect => Range {
    low: from.limits.at(defect, :export) / 10,
    high: from.limits.at(defect, :local) / 10,
  })

  Draft { ranges, pace: from.pace, pass_mark: from.pass_mark }
}

fn Draft.settings(self) -> Settings {
  allowances = @ranges.map(range => Allowance { export: 10 * range.low, local: 10 * range.high })
  limits = Limits { scar: allowances[0], green: allowances[1], shape: allowances[2] }
  Settings { limits, pace: @pace, pass_mark: @pass_mark }
}

fn start_draft() {
  @draft = Draft(bench.settings_in_force)
  Window.focus("save-limits")
}

fn end_draft() {
  @draft = none
  Window.focus("change-limits")
}

fn save_draft() {
  bench.set_settings(@shown)
  end_draft()
}

pub view LimitsScreen() {
  var is_scattered = false

  <div class="screen">
    <header>
      <div>
        <h2>"The supervisor's limits"</h2>
        <p>
          "Each orange here is exactly at a limit, and still passes it. Anything past a local limit "
          "goes for juice. Drag an orange to see its other side."
        </p>
      </div>
      <PatternSwitch is_scattered={edit @is_scattered}/>
    </header>
    <div class="defects">
      for i, defect in Defect.all key i {
        <section class="panel">
          <h3>{defect.label}</h3>
          <div class="pair">
            for line in Line.all {
              <Specimen
                fruit={grading.specimen(
                  defect,
                  @shown.limits.at(defect, line),
                  is_scattered: @is_scattered and defect.can_scatter,
                )}
                defect={defect}
                title="{line.better.label} limit"
              />
            }
          </div>
          if @draft is some(edited) {
            <range_slider.Slider
              aria-label="Limits for {defect.label}"
              low_label="{defect.label}, export limit in percent"
              high_label="{defect.label}, local limit in percent"
              min={grading.min_limit / 10}
              max={grading.max_limit / 10}
              value={edit edited.ranges[i]}
            />
          }
          <p class="muted">{explanation(defect)}</p>
        </section>
      }
    </div>
    <ExamSettings/>
    <footer class="row">
      if not @not_saved.is_empty() {
        <div class="changes">
          <strong>"Saving will change:"</strong>
          <ul>
            for i, difference in @not_saved key i { <li>{words.unsaved_setting(difference)}</li> }
          </ul>
        </div>
      }
      if @draft is none {
        <button class="primary" on.click={screens.show(:drill)}>"Go to the belt"</button>
        <button id="change-limits" on.click={start_draft()}>"Change the limits"</button>
        <span class="muted">"They apply to everyone who drills on this device."</span>
      } else {
        <button id="save-limits" class="primary" on.click={save_draft()}>"Save the limits"</button>
        <button on.click={end_draft()}>"Cancel"</button>
        <button class="ghost" on.click={@draft = Draft(usual_settings)}>
          "Use the usual ones"
        </button>
        <span class="muted">
          "Saving keeps everyone's past choices, right or missed as they were. If it changes a "
          "defect's limits, that defect's findings leave out oranges that were graded under others. "
          "Putting the limits back brings those oranges back."
        </span>
      }
    </footer>
  </div>
  if not @not_saved.is_empty() { <p class="unsaved" role="status">"Not saved yet"</p> }
}

view ExamSettings() {
  <section class="panel exam-settings">
    <h3>"The test"</h3>
    if @draft is some(edited) {
      <div class="row">
        <label>
          "Pace"
          <select value={edit edited.pace}>
            for seconds in settings.fastest_pace..=settings.slowest_pace {
              <option value="{seconds}">"{seconds} s an orange"</option>
            }
          </select>
        </label>
        <label>
          "Pass mark"
          <select value={edit edited.pass_mark}>
            for mark in settings.lowest_mark..=100 by settings.mark_step {
              <option value="{mark}">"{mark}%"</option>
            }
          </select>
        </label>
      </div>
    } else {
      <p>"The pace is {@shown.pace} s an orange, and the pass mark is {@shown.pass_mark}%."</p>
    }
    // Half of the oranges belong in one bin.
    if @shown.pass_mark == 50 {
      <p class="alert warning" role="status">
        "At a mark of 50%, a sorter can pass by using just one bin."
      </p>
    }
    <p class="muted">
      "Neither affects the drill. A sorter who is signed off is due a retest if any limit changes, if "
      "the pace is made faster than she was tested at, or if the mark is raised past her scores."
    </p>
  </section>
}

table explanation(defect: Defect) -> Str {
  :scar  => "Corky marks from wind and twigs. All of them are added up, however they're spread."
  :green => "Peel that hasn't colored. As with scars, it's the total over the whole orange."
  :shape => "How much longer the orange is at its longest than at its shortest."
}
