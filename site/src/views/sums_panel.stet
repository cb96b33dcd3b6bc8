// The sums that have been declared, and the form that adds or changes one.
import ../desk
import ../rules/checks { has_total }
import ../rules/sums { Sum }
import ../work/explanations { equation }
import ./declared { Declared }
import ./sum_form { SumForm }

pub view SumsPanel() {
  <p class="muted">
    "Each sum is checked for every period and currency that its total is tagged in. A segment needs one of its parts tagged too."
  </p>
  for sum in desk.sums key sum {
    if sum_form.changing == sum {
      <SumForm/>
    } else {
      <DeclaredSum sum={sum}/>
    }
  }
  if sum_form.changing is none { <SumForm/> }
}

fn delete(sum: Sum) { desk.change(paper => paper.sums.retain(it => it != sum)) }

view DeclaredSum(sum: Sum) {
  live checks = desk.findings.filter(check => check.id().sum == sum)

  <Declared
    text={equation(sum)}
    name="the sum for {sum.total}"
    checks={@checks}
    if_idle={
      if has_total(sum, desk.facts) {
        "No part is tagged in its total’s segment"
      } else {
        "No figure is tagged as its total"
      }
    }
    on.edit={sum_form.fill(copy sum)}
    on.delete={delete(sum)}
  />
}
