// The orange to be graded, and the three bins that it can go in.
import icons { Icon }
import widgets/shortcuts
import ../bench
import ../coach
import ../rules/grading { Fruit, Grade }
import ../rules/sorter { count_right, crate_size }
import ../screens
import ./orange { Orange }

table purpose(grade: Grade) -> Str {
  :export => "Fit to ship"
  :local  => "For the home market"
  :juice  => "To be pressed"
}

pub const bin_keys = Grade.all.map(grade => shortcuts.Command {
  id: grade,
  label: grade.label,
  keys: "{grade.rank + 1}",
})

pub data Press { bin: Grade, at: F64 }

// It's kept here, and not in the view, so that it lasts from the drill to a test.
var rollers_are_on = not Window.matches_media("(prefers-reduced-motion: reduce)")

// `children` go on the belt, around the orange.
pub view Belt(fruit: Fruit, children: view(), on.press: Press) {
  <section class="belt" aria-label="The belt">
    <div class="stage">
      <div class="fruit">
        <Orange
          fruit={fruit}
          size={440}
          label="The orange to grade"
          on_belt={true}
          rolls={@rollers_are_on}
        />
      </div>
      children()
      <button class="plain rollers" on.click={@rollers_are_on = not @rollers_are_on}>
        <Icon name={if @rollers_are_on { icons.pause } else { icons.play }}/>
        if @rollers_are_on { "Stop the rollers" } else { "Start the rollers" }
      </button>
    </div>
    <div class="bins">
      for bin in bin_keys key bin.id {
        <button
          class="plain bin grade-{bin.id.name}"
          aria-label={bin.label}
          on.click={on.press(Press { bin: bin.id, at: event.time_stamp })}
        >
          <strong>{bin.label}</strong>
          <small>{purpose(bin.id)}</small>
          <shortcuts.KeyCaps keys={bin.keys}/>
        </button>
      }
    </div>
  </section>
}

pub view DrillBelt() {
  <Belt fruit={coach.on_belt} on.press={coach.grade(value.bin, value.at)}>
    <Crate/>
    if bench.sorter.crate().size == crate_size {
      <button class="primary crate-done" on.click={screens.show(:report)}>
        "Crate done. See your report"
      </button>
    } else {
      <Hint/>
    }
  </Belt>
}

pub view Hint() {
  <p class="hint">"Drag the orange to roll it over"</p>
}

// A pip for each orange in the crate, which fills in as it's graded.
view Crate() {
  crate = bench.sorter.crate()

  <div class="crate">
    <p>
      <strong>"Crate {bench.sorter.crate_number()}"</strong>
      if not crate.is_empty() { " · {count_right(crate)} of {crate.size} right" }
    </p>
    <div class="pips" aria-hidden="true">
      for i, judgement in crate key i {
        <i class={if judgement.is_right() { "right" } else { "wrong" }}></i>
      }
      for i in crate.size..crate_size { <i></i> }
    </div>
  </div>
}
