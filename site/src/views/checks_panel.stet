// Every check, under a tally that also filters them.
import ../desk
import ../rules/comparisons { Verdict }
import ../selection
import ./check_card { CheckCard }

pub view ChecksPanel() {
  var only: Verdict? = none
  live shown = desk.findings.filter(check => @only is none or @only == check.verdict())

  <div class="tally" role="group" aria-label="Show only">
    for verdict in Verdict.all {
      <button
        class="plain is-{verdict.name}"
        aria-pressed={@only == verdict}
        on.click={@only = if @only == verdict { none } else { verdict }}
      >
        <strong>"{desk.findings.count(check => check.verdict() == verdict)}"</strong>
        <span>"{verdict.sign} {verdict.label}"</span>
      </button>
    }
  </div>
  <UntaggedNotice/>
  for check in @shown key check.id() {
    <CheckCard check={check} starts_open={check.verdict() == :conflict}/>
  }
  if desk.findings.is_empty() {
    <p class="empty">
      "A check appears here once two figures have the same concept, period and currency, or a sum’s total is tagged."
    </p>
  } else if @shown.is_empty() {
    <p class="empty">"No check came out that way."</p>
  }
}

pub view UntaggedNotice() {
  if not desk.untagged.is_empty() {
    <div class="untagged-notice">
      <span>"{desk.untagged.size.with_noun("figure has", "figures have")} no tag yet."</span>
      <button
        class="small"
        data-tip="Go to the next one"
        data-tip-keys="N"
        on.click={selection.open_next_untagged()}
      >
        "Next untagged"
      </button>
    </div>
  }
}
