// One check, which opens to show its figures and the amounts that they could stand for.
import ../desk
import ../rules/adding
import ../rules/amounts { in_words }
import ../rules/checks { Check }
import ../rules/comparisons { Comparison }
import ../rules/facts { Fact }
import ../rules/sums { SumCheck }
import ../selection
import ../work/explanations { explain }
import ./note_box { NoteBox }
import ./range_chart { RangeChart }

pub view CheckCard(check: Check, starts_open: Bool) {
  var is_open = starts_open
  live verdict = check.verdict()
  live has_note = desk.paper.notes.get(check.id()) is some(note) and note.is_current(check)
  live basis = check.id().subject.basis.label()

  <section class="check is-{@verdict.name}" aria-label="{check.title()}, {@basis}">
    <button class="plain summary" aria-expanded={@is_open} on.click={@is_open = not @is_open}>
      <span class="sign" aria-hidden="true">{@verdict.sign}</span>
      <span class="title"><strong>{check.title()}</strong> <small>{@basis}</small></span>
      <span class="verdict">
        {@verdict.label} if @has_note { <small>" with a note"</small> }
      </span>
    </button>
    if @is_open {
      <div class="detail">
        match check {
          :repeated(comparison) => <Appearances comparison={comparison}/>
          :summed(sum) => <Addition sum={sum}/>
        }
        <p class="explanation">{explain(check)}</p>
        <NoteBox check={check}/>
      </div>
    }
  </section>
}

view Appearances(comparison: Comparison) {
  <RangeChart
    bars={comparison.facts.map(fact => fact.figure.range())}
    shared={comparison.shared}
    scale={comparison.finest().scale}
  >
    view label(i) {
      if comparison.facts.get(i) is some(fact) {
        <FactLink fact={fact}/> <small class="place">{fact.place}</small>
      }
    }
  </RangeChart>
}

view Addition(sum: SumCheck) {
  <ul class="addition">
    for term in sum.terms key term.part.subject {
      <li>
        <span>"{if term.part.is_subtracted { "−" } else { "+" }} {term.part.subject.name()} "</span>
        if term.found is some(found) {
          <FactLink fact={found.finest()}/>
        } else {
          <em>"not tagged"</em>
        }
      </li>
    }
    <li class="total">
      <span>"{sum.total.subject.name()} "</span> <FactLink fact={sum.total.finest()}/>
    </li>
  </ul>
  if sum.ranges() is some(ranges) and sum.total.shared is some(total) {
    parts = adding.add_all(ranges)
    <RangeChart
      bars={[parts, total]}
      shared={parts.overlap(total)}
      scale={sum.total.finest().scale}
    >
      view label(i) {
        <small>
          if i == 0 { "The parts could make" } else { "The total could be" }
        </small>
      }
    </RangeChart>
  }
}

view FactLink(fact: Fact) {
  <button
    class="link figure"
    data-tip="Read as {in_words(fact.figure.amount(), fact.scale)}. Show it in the draft."
    on.click={selection.show(fact.at)}
  >
    {fact.printed}
    if fact.is_reversed { <small>" reversed"</small> }
  </button>
}
