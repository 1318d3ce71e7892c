// The part of the report that's about one defect.
import ../rules/assessment { Assessment, LineReport }
import ../rules/grading { Defect, Line }
import ../words { Verdict }
import ./chart { Chart }
import ./specimen { Specimen }
import ./tag { Tag }

// `outdated` is how many of her oranges are left out because this defect's limits have changed.
pub view Findings(found: Assessment, outdated: Size) {
  defect = found.evidence.defect

  <section class="panel findings" id="findings-{defect.name}">
    <header>
      <h2>{defect.label}</h2>
      <p class="muted">
        "From {found.evidence.judgements.size.with_noun("orange", "oranges")} with no other defect to speak of"
      </p>
      if outdated > 0 {
        <p class="muted outdated">
          "It leaves out {outdated.with_noun("orange", "oranges")} that you graded under other limits for {words.noun(defect)}."
        </p>
      }
    </header>
    <Chart found={found}/>
    <div class="parts">
      for line in Line.all {
        report = found.at(line)
        <Part
          title="{line.better.label} line"
          verdict={words.leaning(report)}
          text={words.line_sentence(report)}
        >
          <SideBySide defect={defect} report={report}/>
        </Part>
      }
      <div class="habits">
        <Part
          title="Steadiness"
          verdict={words.steadiness(found.wobble)}
          text={words.wobble_sentence(found)}
        />
        if defect.can_scatter {
          <Part
            title="Scattered spots"
            verdict={words.scatter(found.scatter)}
            text={words.scatter_sentence(found.scatter)}
          />
        }
      </div>
    </div>
  </section>
}

view Part(title: Str, verdict: Verdict, text: Str, children: view() = view() {}) {
  <div class="part">
    <h3>{title}<Tag verdict={verdict}/></h3>
    <p>{text}</p>
    children()
  </div>
}

// An orange at her own line, beside one at the limit.
view SideBySide(defect: Defect, report: LineReport) {
  cutoff = report.figure() else return

  <div class="pair">
    <Specimen fruit={grading.specimen(defect, cutoff.best)} defect={defect} title="Your line"/>
    <Specimen fruit={grading.specimen(defect, report.limit)} defect={defect} title="The limit"/>
  </div>
}
