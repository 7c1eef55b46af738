// Writes a debate's verdicts and their reasons as Markdown.
import ./debate { Debate, lists_each_once }
import ./judged { Judged }
import ./outline { Outline }
import ./reasons
import ./rescue { Rescue }
import ./verdicts { Verdict }

pub fn markdown(map: Judged) -> Text {
  totals = Verdict.all.map(verdict => "{map.count(verdict)} {verdict.adjective}").join(", ")
  var page = "# Map of Objections\n\n{map.debate.size().with_noun("claim", "claims")}: {totals}.\n"
  rows = Outline.new(map.debate).rows
  if rows.is_empty() { return page }

  proposals = rows.filter(row => row.depth == 0).map(row => row.index)
  advice = advice_by_goal(map, proposals.filter(index => map.verdict(index) is not :stands))
  for index in proposals {
    page.add(proposal_section(map, index))
    if advice.get(index) is some(paragraphs) { page.add(paragraphs) }
  }

  page + all_claims_section(map, rows.map(row => row.index))
}

// Whether the text ends as this map's summary does, which takes no search to tell.
pub fn could_be(map: Judged, text: [u8]) -> Bool {
  text.ends_with(all_claims_section(map, Outline.new(map.debate).rows.map(row => row.index)))
}

fn advice_by_goal(map: Judged, goals: [Size]) -> Map<Size, Text> {
  var advice = Map<Size, Text>()
  for joined in map.graph.apart(goals) {
    for at, found in rescue.targets_of_each(map, joined) {
      advice[joined[at]] =
        advice_paragraphs(map.debate, joined[at], Rescue.new(map, joined[at], found))
    }
  }

  advice
}

fn advice_paragraphs(source: Debate, goal: Size, found: Rescue) -> Text {
  var text = "\n{found.advice(source, goal).in_full()}\n"
  :several(plan) = found else return text
  text.add("\n")
  for target in plan.targets {
    text.add("- Rebut {source.label(target)} “{escaped(source.claims[target].text)}”\n")
  }

  listed = Set.of(plan.targets)
  others = plan.steps.filter(step => not listed.has(step))
  if not others.is_empty() {
    text.add("\nOther shortest plans use {source.labels(others)}.\n")
  }

  text
}

fn proposal_section(map: Judged, index: Size) -> Text {
  var section = "\n## Proposal {map.finding(index)}: {escaped(map.debate.claims[index].text)}\n\n"
  for link in reasons.chain(map, index) { section.add(reason_line(map, link)) }

  if reasons.explain_circle(map, index) is some(circle) { section.add("\n{circle}\n") }
  section
}

fn all_claims_section(map: Judged, indexes: [Size]) -> Text {
  proved require lists_each_once(indexes, map.rulings.size)

  var section = "\n## Every claim\n\nEach settled verdict follows from those above it. Undecided claims come last.\n\n"
  for index in in_order_of_rulings(map, indexes) { section.add(reason_line(map, index)) }

  section
}

// In this order, any verdict's chain can be followed without repeating its links.
fn in_order_of_rulings(map: Judged, indexes: [Size]) -> List<Size> {
  proved require lists_each_once(indexes, map.rulings.size)

  claim lists_each_once(result, map.rulings.size)

  // Undecided claims come last.
  claim every at in 0..result.size {
    if map.verdict(result[at]) is :undecided {
      every below in at..result.size { map.verdict(result[below]) is :undecided }
    }
  }

  // Each settled verdict follows from those above it.
  claim every at in 0..result.size {
    map.verdict(result[at]) is :undecided or reasons.is_supported(map, result[at], result[..at])
  } by {
    earlier_rulings_are_above(map, result, at)
  }

  indexes.sorted_by(each => (map.verdict(each) is :undecided, map.rulings[each].step))
}

proof fn earlier_rulings_are_above(map: Judged, listed: [Size], at: Size) {
  require lists_each_once(listed, map.rulings.size), at < listed.size

  spec ruling = map.rulings[listed[at]]

  require ruling.verdict is :undecided or every below in at..listed.size {
    map.rulings[listed[below]].verdict is :undecided
      or map.rulings[listed[below]].step >= ruling.step
  }

  claim ruling.verdict is :undecided or reasons.is_supported(map, listed[at], listed[..at])

  prove every other in 0..map.rulings.size {
    if ruling.verdict is not :undecided
        and map.rulings[other].verdict is not :undecided
        and map.rulings[other].step < ruling.step {
      listed[..at].has(other)
    }
  }
}

fn reason_line(map: Judged, index: Size) -> Text {
  text = escaped(map.debate.claims[index].text)
  "- {map.verdict(index).mark} {map.debate.label(index)} “{text}” {reasons.explain(map, index)}.\n"
}

// Keeps a claim's words from being read as markup.
fn escaped(text: Str) -> Text {
  var plain = ""
  for char in text.chars {
    if char is '\\' | '`' | '*' | '_' | '[' | ']' | '<' | '>' | '&' | '~' | '#' { plain.push('\\') }
    plain.push_char(char)
  }

  plain
}
