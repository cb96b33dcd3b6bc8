// A workpaper has everything that people have entered. All that the page shows is derived from it.
import json { Json }
import ../reading/spots { Spot, spots_in }
import ../reading/units { Sign }
import ../rules/checks { Check, all_checks, are_checks_of }
import ../rules/facts { Currency, Fact, SegmentName }
import ../rules/sums { Breakdown, Formula, Sum }
import ./names { key_of, segment_named, single_spaced }
import ./notes { Notes, Remark }
import ./tags { Tag }

// The fingerprints are hashes of the rest of the workpaper, and of the facts that were read from
// it, as they were when it was signed. A sign-off from an older page has only the first.
pub data SignOff { remark: Remark, fingerprint: Text, facts_fingerprint: Text? = none }

// A tag is kept under the position in the draft where its number starts.
pub data Workpaper {
  draft: Text,
  tags: Map<Int, Tag> = Map(),
  sums: List<Sum> = [],
  breakdowns: List<Breakdown> = [],
  notes: Notes = Map(),
  sign_off: SignOff? = none,
}

pub Workpaper is Json

pub fn Workpaper.facts(self, spots: Map<Int, Spot>) -> List<Fact> {
  // No tagged number is left out of the checks.
  claim result.size == spots.keys().count(at => @tags.has(at))

  // Each fact is one number, read by the tag that's kept under that number's position.
  claim every at, spot in spots {
    if @tags.get(at) is some(tag) { result.has(tag.fact(spot)) }
  }

  claim every fact in result {
    any at, spot in spots { @tags.get(at) is some(tag) and fact == tag.fact(spot) }
  }

  var facts = List<Fact>()
  for at, spot in spots {
    if @tags.get(at) is some(tag) { facts.push(tag.fact(spot)) }
  }

  facts
}

// The facts, for a caller that hasn't laid out the draft already.
pub fn Workpaper.read_facts(self) -> List<Fact> { @facts(spots_in(@draft)) }

pub fn Workpaper.formulas(self) -> List<Formula> {
  claim every sum in @sums { result.has(:sum(sum)) }
  claim every breakdown in @breakdowns { result.has(:breakdown(breakdown)) }
  claim every formula in result {
    match formula {
      :sum(sum) => @sums.has(sum)
      :breakdown(breakdown) => @breakdowns.has(breakdown)
    }
  }

  @sums.map(it => Formula.sum(it)) + @breakdowns.map(it => Formula.breakdown(it))
}

pub fn Workpaper.checks(self) -> List<Check> {
  claim are_checks_of(result, @read_facts(), @formulas())

  all_checks(@read_facts(), @formulas())
}

// Returns where each figure that has no tag starts.
pub fn Workpaper.untagged(self, spots: Map<Int, Spot>) -> List<Int> {
  var starts = List<Int>()
  for at, spot in spots {
    if not spot.number.is_label and not @tags.has(at) { starts.push(at) }
  }

  starts
}

pub fn Workpaper.concepts(self) -> List<Text> {
  var names = Set<Text>()
  for _, tag in @tags { _ = names.add(tag.concept) }
  for sum in @sums {
    _ = names.add(sum.total)
    for part in sum.parts { _ = names.add(part.concept) }
  }

  names.keys().sorted_by(key_of)
}

// A breakdown that's being changed is left out, so that it can respell the names that only it has.
pub fn Workpaper.segments(self, except: Breakdown? = none) -> List<SegmentName> {
  var names = Set<SegmentName>()
  for _, tag in @tags {
    if tag.segment is some(name) { _ = names.add(name) }
  }

  for breakdown in @breakdowns {
    if breakdown == except { continue }
    if breakdown.whole is some(name) { _ = names.add(name) }
    for name in breakdown.parts { _ = names.add(name) }
  }

  names.keys().sorted_by(name => key_of(name))
}

// The currency of each tag that's for money, in the order that they were tagged.
pub fn Workpaper.currencies(self) -> List<Currency> {
  @tags.values().map(tag => tag.basis.currency).filter(code => code.size == 3)
}

// A bare "$" is the dollar that's named nearby, or else the one that the report has used so far.
pub fn Workpaper.currency_for(self, sign: Sign, nearby: [Sign] = []) -> Text {
  if sign.currency is some(code) { return code }
  sign.code_among(nearby.filter_map(it => it.currency) + @currencies().reversed()) else ""
}

// A name that differs from a known concept's only in case, spacing or typesetting is that concept.
// Otherwise a slip of the shift key would keep two figures from being compared. The same goes for
// a segment's.
pub fn Workpaper.tag(edit self, at: Int, tag: Tag) {
  claim @tags.get(at) is some(kept)
    and kept == Tag { ..tag, concept: kept.concept, segment: kept.segment }
  claim if tag.segment is none { @tags.get(at) is some(kept) and kept.segment is none }
  claim every other: Int { other == at or @tags.get(other) == (old @tags).get(other) }
  claim identical(self, Workpaper { ..old self, tags: @tags })

  _ = @tags.swap_remove(at)
  key = key_of(tag.concept)
  concept = @concepts().first_where(name => key_of(name) == key) else single_spaced(tag.concept)
  segment = if tag.segment is some(name) { segment_named(name, known: @segments()) } else { none }
  @tags[at] = Tag { ..tag, concept, segment }
}

// A changed sum keeps its place in the list, and no sum is there twice.
pub fn Workpaper.declare(edit self, sum: Sum, replacing: Sum? = none) {
  claim @sums.count(it => it == sum) == 1
  claim every it in old @sums { it == replacing or @sums.has(it) }
  claim every it in @sums { it == sum or (it != replacing and (old @sums).has(it)) }

  place = @sums.find_where(it => it == replacing) else @sums.size
  @sums.retain(it => it != replacing and it != sum)
  @sums.insert(min(place, @sums.size), sum)
}

// So it is for a breakdown.
pub fn Workpaper.declare_breakdown(edit self, breakdown: Breakdown, replacing: Breakdown? = none) {
  claim @breakdowns.count(it => it == breakdown) == 1
  claim every it in old @breakdowns { it == replacing or @breakdowns.has(it) }
  claim every it in @breakdowns {
    it == breakdown or (it != replacing and (old @breakdowns).has(it))
  }

  place = @breakdowns.find_where(it => it == replacing) else @breakdowns.size
  @breakdowns.retain(it => it != replacing and it != breakdown)
  @breakdowns.insert(min(place, @breakdowns.size), breakdown)
}
