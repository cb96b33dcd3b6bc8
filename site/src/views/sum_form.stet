// The form that declares a sum, or changes one.
import widgets/combobox { MultiSelect }
import ../desk
import ../rules/sums { Part, Sum, is_sum }
import ../work/explanations { equation }
import ../work/renaming { Renaming }
import ./name_fields { as_options, matching }

// These outlast the view, so that the analyst can look at a figure partway through a sum.
var original: Sum? = none
var total = ""
var added = List<Text>()
var subtracted = List<Text>()

// Undo or another tab may take away the sum that was being changed.
pub live changing = desk.sums.first_where(sum => sum == @original)

live unused =
  desk.concepts.filter(it => it != @total and not @added.has(it) and not @subtracted.has(it))

live entered = sum_of(@total, @added, @subtracted)

// The list can't show a total that has left the workpaper, so the form mustn't keep it.
task forget_missing_total {
  run while not @total.is_empty() and not desk.concepts.has(@total) and @undone is none

  @total = ""
}

// Fills the form with a sum to change, or empties it.
pub fn fill(sum: Sum?) {
  @original = sum
  @total = sum?.total else ""
  @added = concepts_in(sum, is_subtracted: false)
  @subtracted = concepts_in(sum, is_subtracted: true)
}

var followed: Renaming? = none

// Undo may take back the rename that the form last followed, and Redo may make it again.
live undone = if @followed is some(it)
    and desk.concepts.has(it.from)
    and not desk.concepts.has(it.to) {
  some(Renaming { from: it.to, to: it.from, is_merge: false })
} else {
  none
}

task follow_undo {
  run while @undone is not none

  follow(copy (@undone else return))
}

// Otherwise saving the form would bring the old name back.
pub fn follow(renaming: Renaming) {
  @followed = renaming
  @original = if @original is some(sum) { renaming.of_sum(sum) } else { none }
  @total = renaming.of(@total)

  // A merge may put one concept in the form twice. If it's both added and subtracted, she chooses.
  @added = Set.of(@added.map(concept => renaming.of(concept))).keys()
  @subtracted = Set.of(@subtracted.map(concept => renaming.of(concept))).keys()
}

fn save() {
  (sum, replaced) = (@entered else return, @changing)
  desk.change(paper => paper.declare(sum, replacing: replaced))
  fill(none)
}

pub view SumForm() {
  // This isn't a <form>, since Enter would then save a sum that has only some of its parts.
  <section class="inset" aria-label="Sum">
    <h3>
      if @changing is none { "Declare a sum" } else { "Change this sum" }
    </h3>
    <label>
      "The total"
      <select value={edit @total}>
        <option value="">"Choose a concept"</option>
        for name in desk.concepts { <option value={name}>{name}</option> }
      </select>
    </label>
    <Concepts id="added" label="is the sum of" chosen={edit @added} offered={@unused}/>
    <Concepts id="subtracted" label="less" chosen={edit @subtracted} offered={@unused}/>
    <p class="muted preview" role="status">
      if @entered is some(sum) {
        "{equation(sum)}"
      } else if desk.concepts.size < 2 {
        "Tag some figures first, and their concepts will be offered here."
      } else if @added.has(@total) or @subtracted.has(@total) {
        "A total can’t be one of its own parts."
      } else if @added.any(concept => @subtracted.has(concept)) {
        "A concept can’t be both added and subtracted."
      } else {
        "A figure in parentheses is negative already, so add it and don’t subtract it."
      }
    </p>
    <div class="row">
      <button class="primary" disabled={@entered is none} on.click={save()}>"Save the sum"</button>
      if @changing is not none {
        <button type="button" class="ghost" on.click={fill(none)}>"Cancel"</button>
      }
    </div>
  </section>
}

view Concepts(id: HtmlName, label: Str, edit chosen: List<Text>, offered: [Text]) {
  var typed = ""

  <div class="stack" style.gap="0.3rem">
    <label for={id}>{label}</label>
    <MultiSelect
      id={id}
      chosen={as_options(@chosen)}
      options={as_options(matching(offered, @typed))}
      on.search={@typed = value}
      on.change={@chosen = value.map(option => option.value)}
    />
  </div>
}

fn concepts_in(sum: Sum?, is_subtracted: Bool) -> List<Text> {
  declared = sum else return []
  declared.parts.filter(part => part.is_subtracted == is_subtracted).map(part => part.concept)
}

fn sum_of(total: Str, added: [Text], subtracted: [Text]) -> Sum? {
  parts = added.map(concept => Part { concept })
    + subtracted.map(concept => Part { concept, is_subtracted: true })
  if total.is_empty() or not is_sum(total, parts) { none } else { Sum { total, parts } }
}
