// The draft, set like a printed report, with a button for each number.
import ../desk
import ../reading/documents { Passage }
import ../reading/numbers { Number }
import ../reading/tables { Table }
import ../rules/comparisons { Verdict }
import ../selection
import ../work/sample
import ./draft_dialogs { paste_draft }

const unreadable_tip =
  "This can’t be read for certain. Write it as in 1,234.56, with up to 12 decimals."

pub view Report() {
  if desk.draft == sample.draft {
    <aside class="welcome">
      <span>
        "This is a sample, with three mistakes in it. Select any figure to see how it’s checked."
      </span>
      <button class="primary" on.click={paste_draft()}>"Paste your own draft"</button>
    </aside>
  }
  <article class="report" aria-label="The draft">
    for i, block in desk.blocks key i {
      match block {
        :heading(passage) => <h2><Line passage={passage}/></h2>
        :paragraph(passage) => <p><Line passage={passage}/></p>
        :grid(grid) => <Grid grid={grid}/>
      }
    }
  </article>
}

view Grid(grid: Table) {
  <div class="grid">
    <table>
      <thead>
        for i, row in grid.head key i {
          <tr>
            for j, cell in row key j { <th scope="col"><Line passage={cell}/></th> }
          </tr>
        }
      </thead>
      <tbody>
        for i, row in grid.body key i {
          <tr>
            <th scope="row"><Line passage={row[0]}/></th>
            for j, cell in row[1..] key j { <td><Line passage={cell}/></td> }
          </tr>
        }
      </tbody>
    </table>
  </div>
}

view Line(passage: Passage) {
  for i, piece in passage.pieces key i {
    match piece {
      :words(text) => "{text}"
      :unreadable(text) => <span class="unreadable" tabindex="0" data-tip={unreadable_tip}>
        {text}
      </span>
      :number(number) => <Mark number={number}/>
    }
  }
}

view Mark(number: Number) {
  live verdict: Verdict? = if desk.paper.tags.has(number.at) {
    desk.verdicts.get(number.at) else :unchecked
  } else {
    none
  }

  live is_selected = selection.at == number.at

  <button
    id="number-{number.at}"
    class="plain mark is-{@verdict?.name else "bare"}"
    class.untagged={@verdict is none and not number.is_label}
    class.related={selection.appearances.has(number.at)}
    data-sign={@verdict?.sign}
    data-tip={desk.paper.tags.get(number.at).map(tag => "{tag.name()} · {tag.basis.period()}")}
    aria-current={if @is_selected { "true" } else { "false" }}
    on.click={selection.open(number.at)}
  >
    {number.text}
  </button>
}
