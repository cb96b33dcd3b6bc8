// The sums that have been declared, and the form that adds or changes one.
import icons { Icon }
import ../desk
import ../rules/sums { Sum }
import ../work/explanations { equation }
import ./sum_form { SumForm }

pub view SumsPanel() {
  <p class="muted">
    "Each sum is checked for every period and currency that its total is tagged in. A segment needs one of its parts tagged too."
  </p>
  for sum in desk.sums key sum {
    if sum_form.changing == sum {
      <SumForm/>
    } else {
      <Declared sum={sum}/>
    }
  }
  if sum_form.changing is none { <SumForm/> }
}

fn delete(sum: Sum) { desk.change(paper => paper.sums.retain(it => it != sum)) }

view Declared(sum: Sum) {
  live checks = desk.findings.filter(check => check.id().sum == sum)

  <section class="sum">
    <p class="equation">{equation(sum)}</p>
    <button
      class="ghost icon small"
      aria-label="Edit the sum for {sum.total}"
      data-tip="Edit"
      on.click={sum_form.fill(copy sum)}
    >
      <Icon name={icons.pencil}/>
    </button>
    <button
      class="ghost icon small"
      aria-label="Delete the sum for {sum.total}"
      data-tip="Delete"
      on.click={delete(sum)}
    >
      <Icon name={icons.trash_2}/>
    </button>
    <ul>
      for check in @checks key check.id() {
        <li class="result is-{check.verdict().name}">
          if check.id().subject.segment is some(name) { "{name} · " }
          "{check.id().subject.basis.label()}: {check.verdict().label}"
        </li>
      }
      if @checks.is_empty() {
        <li class="result is-unchecked">"No figure is tagged as its total"</li>
      }
    </ul>
  </section>
}
