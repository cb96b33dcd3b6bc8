// The form that tags the selected number.
import widgets/combobox { Combobox }
import ../desk
import ../reading/spots { Spot }
import ../reading/units { currency_codes }
import ../rules/amounts { Scale }
import ../rules/facts { Fact, Span }
import ../selection
import ../work/columns { rest_of_column }
import ../work/suggestions { Entry, suggest }
import ../work/tags { Tag, stated_scale }
import ./name_fields { SegmentField, matching }

pub view TagForm(spot: Spot, saved: Tag?) {
  var entry = if saved is some(tag) {
    Entry.of(tag)
  } else {
    suggest(spot, desk.numbers, desk.paper)
  }

  live entered = @entry.tag()
  live column = if @entered is some(tag) {
    rest_of_column(spot, tag, desk.numbers, desk.paper)
  } else {
    []
  }

  fn save(others: List<(Int, Tag)> = []) {
    (at, tag, is_new) = (spot.number.at, @entered else return, saved is none)
    desk.change(paper => {
      paper.tag(at, tag)
      for (start, other) in others { paper.tag(start, other) }
    })

    if is_new { selection.open_next_untagged() }
  }

  fn remove() {
    at = spot.number.at
    desk.change(paper => _ = paper.tags.swap_remove(at))
  }

  <form class="tag-form" aria-label="Tag" on.submit={save()}>
    <h2>{spot.number.text} <small>{spot.place()}</small></h2>
    <Fields spot={spot} entry={edit @entry}/>
    <p class="reading" role="status">
      if @entered is some(tag) {
        <Reading fact={tag.fact(spot)}/>
      } else {
        "{what_is_missing(@entry)}"
      }
    </p>
    <div class="row">
      if saved is none {
        <button class="primary" disabled={@entered is none}>
          if desk.untagged.any(at => at != spot.number.at) {
            "Tag and go to the next"
          } else {
            "Tag it"
          }
        </button>
      } else {
        <button class="primary" disabled={@entered is none or @entered == saved}>
          "Save changes"
        </button>
        <button type="button" class="ghost" on.click={remove()}>"Remove the tag"</button>
      }
      if not @column.is_empty() {
        <button
          type="button"
          data-tip="Each is tagged like this one, but its row’s label gives its concept or its segment."
          on.click={save(others: copy @column)}
        >
          "Tag {@column.size} more in this column too"
        </button>
      }
    </div>
  </form>
}

view Fields(spot: Spot, edit entry: Entry) {
  live asks_sign = spot.has_doubtful_sign()

  <div class="fields">
    <label class.whole-row={not @asks_sign}>
      "Concept"
      <Combobox
        id="concept"
        placeholder="Such as Net profit"
        text={@entry.concept}
        options={matching(desk.concepts, @entry.concept)}
        no_options=""
        on.input={@entry.concept = value}
        on.pick={@entry.concept = value}
      >
        view row(name) { "{name}" }
      </Combobox>
    </label>
    // Beside the concept it's one Tab away, and the list of concepts doesn't cover it.
    if @asks_sign {
      <SignChoice
        is_read_negative={spot.number.numeral.is_negative}
        is_reversed={edit @entry.is_reversed}
      />
    }
    <SegmentField caption="Segment" text={edit @entry.segment} class="whole-row"/>
    <label>
      "Period"
      <select value={edit @entry.span}>
        for span in Span.all { <option value={span.name}>{span.label}</option> }
      </select>
    </label>
    <label>"Date" <input type="date" value={edit @entry.date}/></label>
    <label>
      "Currency"
      if spot.number.currency is some(written) {
        <input disabled value="{written}, as written"/>
      } else {
        <Combobox
          placeholder="EUR, % or count"
          text={@entry.currency}
          options={matching(currency_choices, @entry.currency)}
          no_options=""
          on.input={@entry.currency = value}
          on.pick={@entry.currency = value}
        >
          view row(code) { "{code}" }
        </Combobox>
      }
    </label>
    <label>
      "Scale"
      if stated_scale(spot.number) is some(written) {
        <input disabled value="{written.label}, as written"/>
      } else {
        <select value={edit @entry.scale}>
          for scale in Scale.all { <option value={scale.name}>{scale.label}</option> }
        </select>
      }
    </label>
    if not @asks_sign {
      <label class="whole-row">
        <input
          type="checkbox"
          checked={@entry.is_reversed == true}
          on.change={@entry.is_reversed = checked}
          data-tip="For a cost that the text gives as €5m and a table as (5)."
        />
        "Reverse its sign"
      </label>
    }
  </div>
}

view SignChoice(is_read_negative: Bool, edit is_reversed: Bool?) {
  <fieldset class="sign-choice">
    <legend>"Sign"</legend>
    for is_negative in [true, false] {
      reverses = is_negative != is_read_negative
      <label>
        <input
          type="radio"
          name="sign"
          checked={@is_reversed == reverses}
          on.change={@is_reversed = reverses}
        />
        if is_negative { "Negative" } else { "Positive" }
      </label>
    }
  </fieldset>
}

view Reading(fact: Fact) {
  "Read as "
  <strong>"{amounts.in_words(fact.figure.amount(), :ones)} {fact.subject.basis.currency}"</strong>
  ", to the nearest {amounts.with_commas(fact.figure.half_step.mul_int(2))}."
}

const currency_choices: List<Text> = currency_codes.map(code => "{code}") + ["%", "count"]

fn what_is_missing(entry: Entry) -> Str {
  if entry.concept.is_blank() { return "Name the concept that this figure reports." }
  if entry.is_reversed is none { return "Say whether this figure is negative or positive." }
  if entry.date is none { return "Give the date that this figure is for." }
  "Give a currency code such as EUR, or else % or count."
}
