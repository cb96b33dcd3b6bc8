// The breakdowns that have been declared, and the form that adds or changes one.
import widgets/combobox { MultiSelect }
import ../desk
import ../rules/facts { SegmentName }
import ../rules/sums { Breakdown }
import ../work/breakdowns { breakdown_of }
import ./declared { Declared }
import ./name_fields { SegmentField, as_options, matching }

// These outlast the view, so that the analyst can look at a figure partway through a breakdown.
var original: Breakdown? = none
var whole = ""
var parts = List<Text>()

// Undo or another tab may take away the breakdown that was being changed.
live changing = desk.breakdowns.first_where(breakdown => breakdown == @original)

// The breakdown that the form would save, and the words that say so, or say why there's none.
live entered = read_form(@whole, @parts, desk.paper.segments(except: @changing))

fn read_form(typed_whole: Str, typed_parts: [Text], known: [SegmentName]) -> (Breakdown?, Text) {
  breakdown = breakdown_of(typed_whole, typed_parts, known) catch refusal {
    return (none, refusal.message)
  }

  (breakdown, breakdown.equation())
}

// Fills the form with a breakdown to change, or empties it.
fn fill(breakdown: Breakdown?) {
  @original = breakdown
  @whole = breakdown?.whole else ""
  @parts = breakdown?.parts.map(name => "{name}") else []
}

fn save() {
  (breakdown, replaced) = (@entered.0 else return, @changing)
  desk.change(paper => paper.declare_breakdown(breakdown, replacing: replaced))
  fill(none)
}

fn delete(breakdown: Breakdown) {
  desk.change(paper => paper.breakdowns.retain(it => it != breakdown))
}

pub view BreakdownsPanel() {
  <p class="muted">
    "Each breakdown is checked for every concept, period and currency that its whole and one of its parts are tagged in. Ratios don’t add, so % is left out."
  </p>
  for breakdown in desk.breakdowns key breakdown {
    if @changing == breakdown {
      <BreakdownForm/>
    } else {
      <Declared
        text={breakdown.equation()}
        name="the breakdown {breakdown.equation()}"
        checks={desk.findings.filter(check => check.id().breakdown == breakdown)}
        if_idle="No check, until its whole and a part are tagged alike"
        on.edit={fill(copy breakdown)}
        on.delete={delete(breakdown)}
      />
    }
  }
  if @changing is none { <BreakdownForm/> }
}

view BreakdownForm() {
  var typed = ""
  live unused = desk.segments.map(name => "{name}").filter(name => name != @whole)

  // This isn't a <form>, since Enter would then save a breakdown that has only some of its parts.
  <section class="inset" aria-label="Breakdown">
    <h3>
      if @changing is none { "Declare a breakdown" } else { "Change this breakdown" }
    </h3>
    <SegmentField caption="The whole" text={edit @whole}/>
    <div class="stack" style.gap="0.3rem">
      <label for="parts">"is made up of"</label>
      <MultiSelect
        id="parts"
        allows_custom={true}
        no_options=""
        chosen={as_options(@parts)}
        options={as_options(matching(@unused, @typed))}
        on.search={@typed = value}
        on.change={@parts = value.map(option => option.value)}
      />
    </div>
    <p class="muted preview" role="status">{@entered.1}</p>
    <div class="row">
      // A name that's still being typed becomes a part as the focus leaves for this button.
      <button class="primary" disabled={@entered.0 is none and @typed.is_blank()} on.click={save()}>
        "Save the breakdown"
      </button>
      if @changing is not none {
        <button type="button" class="ghost" on.click={fill(none)}>"Cancel"</button>
      }
    </div>
  </section>
}
