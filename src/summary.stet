// Writes a debate's verdicts and their reasons as Markdown.
import ./judged { Judged }
import ./outline { Outline }
import ./reasons
import ./rescue
import ./verdicts { Verdict }

pub fn markdown(map: Judged) -> Text {
  totals = Verdict.all.map(verdict => "{map.count(verdict)} {verdict.adjective}").join(", ")
  var page = "# Map of Objections\n\n{map.debate.size().with_noun("claim", "claims")}: {totals}.\n"
  rows = Outline.new(map.debate).rows
  if rows.is_empty() { return page }

  for row in rows {
    if row.depth == 0 { page.add(proposal_section(map, row.index)) }
  }

  page + all_claims_section(map, rows.map(row => row.index))
}

fn proposal_section(map: Judged, index: Size) -> Text {
  var section = "\n## Proposal {map.finding(index)}: {escaped(map.debate.claims[index].text)}\n\n"
  for link in reasons.chain(map, index) { section.add(reason_line(map, link)) }

  if reasons.explain_circle(map, index) is some(circle) { section.add("\n{circle}\n") }
  if map.verdict(index) is not :stands {
    section.add("\n{rescue.advice(map, index, rescue.targets(map, index))}\n")
  }

  section
}

// In the order of the rulings, any verdict's chain can be followed without repeating its links.
fn all_claims_section(map: Judged, indexes: [Size]) -> Text {
  var section = "\n## Every claim\n\nEach settled verdict follows from those above it. Undecided claims come last.\n\n"
  for index in indexes.sorted_by(
    each => (map.verdict(each) is :undecided, map.rulings[each].step)
  ) {
    section.add(reason_line(map, index))
  }

  section
}

fn reason_line(map: Judged, index: Size) -> Text {
  text = escaped(map.debate.claims[index].text)
  "- {map.verdict(index).mark} {map.debate.label(index)} “{text}” {reasons.explain(map, index)}.\n"
}

// Keeps a claim's words from being read as markup.
fn escaped(text: Str) -> Text {
  var plain = ""
  for char in text.chars {
    if char is '\\' | '`' | '*' | '_' | '[' | ']' | '<' | '>' | '&' | '~' | '#' { plain.push('\\') }
    plain.push_char(char)
  }

  plain
}
