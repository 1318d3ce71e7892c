// Whether a sorter is signed off, as of her latest test and the present settings.
import locale
import ../bench
import ../rules/results { Results }
import ../rules/standing { standing }
import ../words
import ./tag { Tag }

pub view StandingLine(results: Results) {
  live found = standing(results, bench.settings_in_force)

  <div class="standing">
    <Tag verdict={words.standing_label(@found)}/>
    if results.latest is some(latest) {
      <span>"Tested {locale.date(latest.finished_on)}"</span>
    }
    if @found is :retest_due(reasons) {
      <span class="reasons">{reasons.map(it => words.reason_sentence(it)).join(" ")}</span>
    }
  </div>
}
