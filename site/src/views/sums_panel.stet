// The sums that have been declared, and the form that adds or changes one.
import icons { Icon }
import ../desk
import ../rules/checks { Check, CheckId, has_total }
import ../rules/facts { segment_label }
import ../rules/sums { Sum }
import ../work/explanations { equation }
import ./sum_form { SumForm }

pub view SumsPanel() {
  <p class="muted">
    "Each sum is checked for every period and currency that its total is tagged in. A segment needs one of its parts tagged too."
  </p>
  for sum in desk.sums key sum {
    if sum_form.changing == sum {
      <SumForm/>
    } else {
      <DeclaredSum sum={sum}/>
    }
  }
  if sum_form.changing is none { <SumForm/> }
}

fn delete(sum: Sum) { desk.change(paper => paper.sums.retain(it => it != sum)) }

view DeclaredSum(sum: Sum) {
  live checks = desk.findings.filter(check => check.id().sum == sum)

  <Declared
    text={equation(sum)}
    name="the sum for {sum.total}"
    checks={@checks}
    if_idle={
      if has_total(sum, desk.facts) {
        "No part is tagged in its total’s segment"
      } else {
        "No figure is tagged as its total"
      }
    }
    on.edit={sum_form.fill(copy sum)}
    on.delete={delete(sum)}
  />
}

// A sum or a breakdown, with the verdict of each check that it gives.
pub view Declared(text: Str, name: Str, checks: [Check], if_idle: Str, on.edit, on.delete) {
  live has_segments = checks.any(check => check.id().subject.segment is not none)

  <section class="sum">
    <p class="equation">{text}</p>
    <button class="ghost icon small" aria-label="Edit {name}" data-tip="Edit" on.click={on.edit()}>
      <Icon name={icons.pencil}/>
    </button>
    <button
      class="ghost icon small"
      aria-label="Delete {name}"
      data-tip="Delete"
      on.click={on.delete()}
    >
      <Icon name={icons.trash_2}/>
    </button>
    <ul>
      for check in checks key check.id() {
        <li class="result is-{check.verdict().name}">
          "{scope_of(check.id(), @has_segments)}: {check.verdict().label}"
        </li>
      }
      if checks.is_empty() { <li class="result is-unchecked">{if_idle}</li> }
    </ul>
  </section>
}

// What tells a check from the others of its sum or its breakdown.
fn scope_of(id: CheckId, has_segments: Bool) -> Text {
  basis = id.subject.basis.label()
  if id.breakdown is not none { return "{id.subject.concept} · {basis}" }
  if has_segments { "{segment_label(id.subject.segment)} · {basis}" } else { basis }
}
