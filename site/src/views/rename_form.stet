// Renames the selected figure's concept, wherever it's used.
import widgets/combobox { Combobox }
import widgets/toasts
import ../desk
import ../work/explanations { equation }
import ../work/renaming { Refusal, Renaming, plan, rename }
import ./name_fields { matching }
import ./note_box
import ./sum_form

type Outlook = allowed(Renaming) | refused(Refusal)

pub view RenameForm(concept: Str) {
  var typed: Text = concept
  live outlook = Outlook.allowed(plan(desk.paper, concept, @typed)) catch e { Outlook.refused(e) }
  live is_ready = @outlook is :allowed(it) and it.to != it.from

  // The list would cover what the page has to say about a name that's another concept's.
  live options = if @outlook is :allowed(it) and not it.is_merge {
    matching(desk.concepts.filter(name => name != concept), @typed)
  } else {
    []
  }

  fn apply() {
    :allowed(renaming) = copy @outlook else return
    changed = desk.change(paper => rename(edit paper, renaming.from, renaming.to)) catch e {
      toasts.show(reason_for(e), kind: :error)
      return
    }

    note_box.follow(renaming)
    sum_form.follow(renaming)
    toasts.show(
      "{renaming.from} is now {renaming.to}. {counted(changed.tags, "tag", "tags")} and {counted(changed.sums, "sum", "sums")} changed."
    )
  }

  <form class="inset" aria-label="Rename" on.submit={apply()}>
    <h3>"Rename this concept"</h3>
    <label>
      "New name"
      <Combobox
        text={@typed}
        options={@options}
        no_options=""
        on.input={@typed = value}
        on.pick={@typed = value}
      >
        view row(name) { "{name}" }
      </Combobox>
    </label>
    <p role="status" class.danger={@outlook is :refused(_)}>
      match @outlook {
        :refused(refusal) => "{reason_for(refusal)}"
        :allowed(it) if it.is_merge => <strong>
          "{it.from} will become one concept with {it.to}."
        </strong>
        :allowed(_) => "The new name replaces {concept} in every tag and sum."
      }
    </p>
    <div>
      <button disabled={not @is_ready}>
        if @outlook is :allowed(it) and it.is_merge {
          "Make them one concept"
        } else {
          "Rename everywhere"
        }
      </button>
    </div>
  </form>
}

fn reason_for(refusal: Refusal) -> Text {
  match refusal {
    :blank => "A concept’s name can’t be blank."
    :twice_in(sum) =>
      "A concept can’t be in a sum twice, so first change or delete {equation(sum)}."
  }
}

fn counted(count: Int, one: Str, several: Str) -> Text {
  if count == 0 { "no {one}" } else { count.with_noun(one, several) }
}
