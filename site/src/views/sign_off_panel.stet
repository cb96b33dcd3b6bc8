// What stands between the workpaper and a sign-off, and then the sign-off itself.
import ../desk
import ../work/notes { is_open }
import ../work/signing { sign }
import ./check_card { CheckCard }
import ./checks_panel { Gaps }
import ./leaving { guard_typing }
import ./note_box { Quote, RemarkFields, can_remark, remark_now }

// This is kept while the reviewer looks at another panel.
var text = ""

task guard {
  run while not @text.is_blank()

  await guard_typing()
}

live open_checks = desk.findings.filter(check => is_open(check, desk.paper.notes))

fn sign_off() {
  remark = remark_now(@text)
  desk.change(paper => _ = sign(edit paper, remark))
  if desk.standing is :signed(_) { @text = "" }
}

pub view SignOffPanel() {
  match desk.standing {
    :signed(remark) => {
      <section class="stamp is-exact">
        <h2>"Signed off"</h2>
        <Quote remark={remark}/>
        <p>
          "This lapses if the draft, a tag, a sum, a breakdown or a note changes. Every export includes it."
        </p>
      </section>
      <div>
        <button on.click={desk.change(paper => paper.sign_off = none)}>
          "Withdraw the sign-off"
        </button>
      </div>
    }
    :lapsed(remark) => {
      <section class="stamp is-unchecked">
        <h2>"This sign-off has lapsed"</h2>
        <Quote remark={remark}/>
        <p>"The work, or how the page reads it, has changed since it was signed."</p>
      </section>
      <Unsigned/>
    }
    :unsigned => <Unsigned/>
  }
}

view Unsigned() {
  <Gaps/>
  if desk.facts.is_empty() {
    <p class="empty">"There’s nothing to sign off until some figures are tagged."</p>
  } else if not @open_checks.is_empty() {
    <p class="to-do">
      "{@open_checks.size.with_noun("check needs", "checks need")} a correction or a reviewer’s note before sign-off."
    </p>
    for check in @open_checks key check.id() { <CheckCard check={check} starts_open={true}/> }
  } else {
    <form class="inset" aria-label="Sign-off form" on.submit={sign_off()}>
      <h3>"Ready to sign"</h3>
      <p class="to-do">
        if desk.findings.is_empty() {
          "No figure has been checked against another."
        } else {
          "Every check has passed or has a reviewer’s note."
        }
      </p>
      <RemarkFields label="Sign-off note" text={@text} on.text={@text = value}/>
      <div><button class="primary" disabled={not can_remark(@text)}>"Sign off"</button></div>
    </form>
  }
}
