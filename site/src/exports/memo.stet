// A memo to print or file, with the sign-off, every check, and all that wasn't checked.
import markup
import ../rules/amounts { in_words }
import ../rules/checks { Check }
import ../rules/comparisons { Verdict }
import ../rules/facts { Fact }
import ../work/explanations { equation, explain }
import ../work/workpapers { Workpaper }
import ./findings { Findings, Untagged, findings_of }
import ./remarks { note_text, sign_off_text }

const style: Html = embed "memo_style.html"

pub fn review_memo(paper: Workpaper) -> Text {
  Findings { facts, checks, verdicts, gaps } = findings_of(paper)
  unchecked = facts.filter(fact => not verdicts.has(fact.at))
  memo: Html = """
    <!doctype html><html lang="en"><meta charset="utf-8"><title>Tie-out memo</title>{style}
    <h1>Tie-out memo</h1>
    <p>{paper.draft.trim().cut('\n').0.first_bytes(200)}</p>
    <blockquote>{sign_off_text(paper)}</blockquote>
    <p>{facts.size.with_noun("tagged figure", "tagged figures")}. {tally(checks)}.</p>
    {checks.map(check => check_section(check, paper))}
    {listed("Breakdowns", paper.breakdowns.map(it => it.equation()))}
    {listed("Tagged, but not checked", unchecked.map(fact => "{fact.subject.basis.period()}, {describe(fact)}"))}
    {listed("Sums whose total isn’t tagged", gaps.idle_sums.map(equation))}
    {listed("Sums with no part tagged in their total’s segment", gaps.partless_sums.map(equation))}
    {listed("Breakdowns with no check", gaps.idle_breakdowns.map(it => it.equation()))}
    {listed("Not tagged", gaps.untagged.map(describe_untagged))}
    {listed("Couldn’t be read", gaps.unreadable)}
    </html>
    """
  memo.text()
}

fn tally(checks: [Check]) -> Text {
  Verdict.all
    .map(verdict => "{verdict.label}: {checks.count(it => it.verdict() == verdict)}")
    .join(". ")
}

fn check_section(check: Check, paper: Workpaper) -> Html {
  (id, verdict) = (check.id(), check.verdict())
  sum: Html = if id.sum is some(declared) { "<p>{equation(declared)}</p>" } else { "" }
  note: Html = if note_text(paper, check) is some(text) {
    "<blockquote>{text}</blockquote>"
  } else {
    ""
  }

  """
    <section class="{verdict.name}">
    <h3><span>{verdict.label}:</span> {check.title()} <small>{id.subject.basis.label()}</small></h3>
    {sum}{bullets(check.facts().map(describe))}
    <p>{explain(check)}</p>{note}
    </section>
    """
}

fn describe(fact: Fact) -> Text {
  amount = "{in_words(fact.figure.amount(), :ones)} {fact.subject.basis.currency}"
  reversal = if fact.is_reversed { ", with its sign reversed" } else { "" }
  "{fact.subject.name()}: {fact.printed}, read as {amount}{reversal} ({fact.place})"
}

fn describe_untagged(figure: Untagged) -> Text { "{figure.printed} ({figure.place})" }

fn listed(title: Str, lines: [Text]) -> Html {
  if lines.is_empty() { "" } else { "<h2>{title}</h2>{bullets(lines)}" }
}

fn bullets(lines: [Text]) -> Html {
  var items = List<Html>()
  for line in lines { items.push("<li>{line}</li>") }

  "<ul>{items}</ul>"
}
