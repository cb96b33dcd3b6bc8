// Every check, under a tally that also filters them.
import ../desk
import ../rules/comparisons { Verdict }
import ../selection
import ./check_card { CheckCard }

pub view ChecksPanel() {
  var only: Verdict? = none
  live shown = desk.findings.filter(check => @only is none or @only == check.verdict())

  <div class="tally" role="group" aria-label="Show only">
    for verdict in Verdict.all {
      <button
        class="plain is-{verdict.name}"
        aria-pressed={@only == verdict}
        on.click={@only = if @only == verdict { none } else { verdict }}
      >
        <strong>"{desk.findings.count(check => check.verdict() == verdict)}"</strong>
        <span>"{verdict.sign} {verdict.label}"</span>
      </button>
    }
  </div>
  <Gaps/>
  for check in @shown key check.id() {
    <CheckCard check={check} starts_open={check.verdict() == :conflict}/>
  }
  if desk.findings.is_empty() {
    <p class="empty">
      "A check appears here once two figures have the same concept, segment, period and currency, or there’s a sum or a breakdown to add up."
    </p>
  } else if @shown.is_empty() {
    <p class="empty">"No check came out that way."</p>
  }
}

// What the checks leave out, which matters as much to a reviewer as what they found.
pub view Gaps() {
  live alone = desk.facts.size - desk.verdicts.size

  <UntaggedNotice/>
  if @alone > 0 {
    <p class="gap muted">
      "{@alone.with_noun("tagged figure hasn’t", "tagged figures haven’t")} been checked against anything. Look for “?” in the draft."
    </p>
  }
  if desk.unreadable.first() is some(example) {
    <p class="gap warning">
      "{desk.unreadable.size.with_noun("number", "numbers")}, such as {example}, can’t be read or tagged until rewritten."
    </p>
  }
}

pub view UntaggedNotice() {
  if not desk.untagged.is_empty() {
    <div class="untagged-notice">
      <span>"{desk.untagged.size.with_noun("figure has", "figures have")} no tag yet."</span>
      <button
        class="small"
        data-tip="Go to the next one"
        data-tip-keys="N"
        on.click={selection.open_next_untagged()}
      >
        "Next untagged"
      </button>
    </div>
  }
}
