import ../words { Verdict }

pub view Tag(verdict: Verdict) {
  <span class="tag tone-{verdict.tone.name}">{verdict.label}</span>
}
