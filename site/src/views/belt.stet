// The orange to be graded, and the three bins that it can go in.
import icons { Icon }
import widgets/shortcuts
import ../bench
import ../rules/grading { Grade }
import ../rules/sorter { count_right, crate_size }
import ./orange { Orange }

table purpose(grade: Grade) -> Str {
  :export => "Fit to ship"
  :local  => "For the home market"
  :juice  => "To be pressed"
}

pub const bin_keys = Grade.all.map(grade => shortcuts.Command {
  id: grade,
  label: grade.label,
  keys: "{grade.rank + 1}",
})

pub view Belt() {
  <section class="belt" aria-label="The belt">
    <div class="stage">
      <Crate/>
      <div class="fruit">
        <Orange
          fruit={bench.on_belt}
          size={440}
          label="The orange to grade"
          on_belt={true}
          rolls={bench.rollers_are_on}
        />
      </div>
      if bench.sorter.crate().size == crate_size {
        <button class="primary crate-done" on.click={bench.show(:report)}>
          "Crate done. See your report"
        </button>
      } else {
        <p class="hint">"Drag the orange to roll it over"</p>
      }
      <button class="plain rollers" on.click={bench.toggle_rollers()}>
        <Icon name={if bench.rollers_are_on { icons.pause } else { icons.play }}/>
        if bench.rollers_are_on { "Stop the rollers" } else { "Start the rollers" }
      </button>
    </div>
    <div class="bins">
      for bin in bin_keys key bin.id {
        <button
          class="plain bin grade-{bin.id.name}"
          aria-label={bin.label}
          on.click={bench.grade(bin.id, event.time_stamp)}
        >
          <strong>{bin.label}</strong>
          <small>{purpose(bin.id)}</small>
          <shortcuts.KeyCaps keys={bin.keys}/>
        </button>
      }
    </div>
  </section>
}

// A pip for each orange in the crate, which fills in as it's graded.
view Crate() {
  crate = bench.sorter.crate()

  <div class="crate">
    <p>
      <strong>"Crate {bench.sorter.crate_number()}"</strong>
      if not crate.is_empty() { " · {count_right(crate)} of {crate.size} right" }
    </p>
    <div class="pips" aria-hidden="true">
      for i, judgement in crate key i {
        <i class={if judgement.is_right() { "right" } else { "wrong" }}></i>
      }
      for i in crate.size..crate_size { <i></i> }
    </div>
  </div>
}
