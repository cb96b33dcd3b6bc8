// The selected number, its tag, and the checks that it takes part in.
import ../desk
import ../selection
import ./check_card { CheckCard }
import ./checks_panel { UntaggedNotice }
import ./correction { Correction }
import ./rename_form { RenameForm }
import ./tag_form { TagForm }

pub view TagPanel() {
  if selection.at is some(at) and desk.numbers.get(at) is some(spot) {
    saved = desk.paper.tags.get(at)
    <TagForm
      key={(at, spot.number.text, spot.has_doubtful_sign(), saved)}
      spot={spot}
      saved={saved}
    />
    if saved is some(tag) {
      <ItsChecks at={at}/>
      <RenameForm key={(at, tag.concept)} concept={tag.concept}/>
    }
    <Correction key={(at, spot.number.text)} number={spot.number}/>
  } else {
    <p class="empty">"Select any number in the draft to say what it means."</p>
  }
  <UntaggedNotice/>
}

view ItsChecks(at: Int) {
  live checks = desk.findings.filter(
    check => check.comparisons().any(it => it.facts.any(fact => fact.at == at))
  )

  for check in @checks key check.id() { <CheckCard check={check} starts_open={true}/> }
  if @checks.is_empty() {
    <p class="muted">
      "No other figure has this concept, segment, period and currency, so it hasn’t been checked."
    </p>
  }
}
