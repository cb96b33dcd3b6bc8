// A sum or a breakdown in its panel's list, with the verdict of each check that it gives.
import icons { Icon }
import ../rules/checks { Check, CheckId }
import ../rules/facts { segment_label }

pub view Declared(text: Str, name: Str, checks: [Check], if_idle: Str, on.edit, on.delete) {
  live has_segments = checks.any(check => check.id().subject.segment is not none)

  <section class="sum">
    <p class="equation">{text}</p>
    <button class="ghost icon small" aria-label="Edit {name}" data-tip="Edit" on.click={on.edit()}>
      <Icon name={icons.pencil}/>
    </button>
    <button
      class="ghost icon small"
      aria-label="Delete {name}"
      data-tip="Delete"
      on.click={on.delete()}
    >
      <Icon name={icons.trash_2}/>
    </button>
    <ul>
      for check in checks key check.id() {
        <li class="result is-{check.verdict().name}">
          "{scope_of(check.id(), @has_segments)}: {check.verdict().label}"
        </li>
      }
      if checks.is_empty() { <li class="result is-unchecked">{if_idle}</li> }
    </ul>
  </section>
}

// What tells a check from the others of its sum or its breakdown.
fn scope_of(id: CheckId, has_segments: Bool) -> Text {
  basis = id.subject.basis.label()
  if id.breakdown is not none { return "{id.subject.concept} · {basis}" }
  if has_segments { "{segment_label(id.subject.segment)} · {basis}" } else { basis }
}
