// Rewrites the selected number in the draft, which is how most conflicts end.
import widgets/toasts
import ../desk
import ../reading/numbers { Number }
import ../work/corrections { correct }

pub view Correction(number: Number) {
  var text: Text = number.text
  var is_refused = false

  fn apply() {
    revision = correct(desk.paper, number, @text.trim()) else {
      @is_refused = true
      return
    }

    desk.change(paper => paper = copy revision.paper)
    if not revision.dropped.is_empty() {
      toasts.show("This needs tagging again: {revision.losses().join("; ")}.", kind: :warning)
    }
  }

  <form class="inset" aria-label="Correction" on.submit={apply()}>
    <label>
      "If the draft is wrong, it should read"
      <input value={edit @text} on.input={@is_refused = false}/>
    </label>
    if @is_refused {
      <p class="danger" role="alert">"Write one number, such as (1,249) or €1.2 billion."</p>
    }
    <div><button disabled={@text.trim() == number.text}>"Correct the draft"</button></div>
  </form>
}
