import ./plain_map { PlainMap, advice, labels }
import ./samples { Step, after_steps, launch, parse }

test "a summary gives each proposal's chain and rescue, and then every verdict" {
  expect markdown(Judged.new(launch())) == """
    # Map of Objections

    4 claims: 2 standing, 2 fallen, 0 undecided.

    ## Proposal #1 falls: Ship on Friday

    - ✗ #1 “Ship on Friday” falls because #4 attacks it and stands.
    - ✓ #4 “Nobody is on call” stands because nobody has challenged it.

    To rescue #1, rebut #4.

    ## Every claim

    Each settled verdict follows from those above it. Undecided claims come last.

    - ✓ #3 “We fixed them” stands because nobody has challenged it.
    - ✗ #2 “The tests are flaky” falls because #3 attacks it and stands.
    - ✓ #4 “Nobody is on call” stands because nobody has challenged it.
    - ✗ #1 “Ship on Friday” falls because #4 attacks it and stands.

    """
}

test "an undecided proposal's circle is named" {
  page = markdown(Judged.new(parse("Tabs >2\nSpaces >1")))
  expect page.contains("## Proposal #2 is undecided: Spaces")
  expect page.contains("Nothing outside settles the circle #2 → #1 → #2.")
}

test "undecided claims are listed after every settled one" {
  expect markdown(Judged.new(parse("a >1\nb\n  c"))).ends_with("""
    Undecided claims come last.

    - ✓ #3 “c” stands because nobody has challenged it.
    - ✗ #2 “b” falls because #3 attacks it and stands.
    - ? #1 “a” is undecided because no attacker stands, but #1 is undecided.

    """)
}

test "a claim can't add markup" {
  expect markdown(Judged.new(parse("*a* [b](c) <!--"))).contains(`\*a\* \[b\](c) \<!--`)
}

test "each character of markup is escaped, in a heading and in a list" {
  special = each("\\", "`", "*", "_", "[", "]", "<", ">", "&", "~", "#")
  var sample = parse("a")
  sample.reword(0, "a{special}b")
  page = markdown(Judged.new(sample))
  expect page.contains("## Proposal #1 stands: a\\{special}b\n")
  expect page.count("“a\\{special}b”") == 2
}

test "an empty map has only its totals" {
  expect markdown(Judged.new(parse(""))).ends_with("0 claims: 0 standing, 0 fallen, 0 undecided.\n")
}

// Returns the number of each claim that's listed, once it has checked the rest of its line.
fn listed_in(section: Str, map: Judged) -> List<Size> {
  section.lines().filter(line => line.starts_with("- ")).map(line => {
    number = line.split(' ').get(2)?.trim_prefix("#").to_int() else panic("no number in {line}")
    index = map.debate.find(number) else panic("there's no #{number}")
    text = map.debate.claims[index].text
    expect line == "- {map.verdict(index).mark} #{number} “{text}” {reasons.explain(map, index)}."
    Size(number)
  })
}

test "any summary has each proposal's reasons and rescue, and each claim once" (steps: List<Step>) {
  map = Judged.new(after_steps(steps.first_items(12)))
  plain = PlainMap.of(map.debate)
  marks = plain.verdicts()
  proposals = plain.points.filter(point => point.under is none)
  page = markdown(map)
  sections = page.split_text("\n## ").list()
  expect sections.size == proposals.size + 2
  counts = Verdict.all.map(verdict => plain.points.count(point => marks[point.number] == verdict))
  expect sections[0].ends_with(
    ": {counts[0]} standing, {counts[1]} fallen, {counts[2]} undecided.\n"
  )

  for at, proposal in proposals {
    (section, number) = (sections[at + 1], proposal.number)
    expect section.starts_with("Proposal #{number} {marks[number].verb}: {proposal.text}\n")
    chain = reasons.chain(map, map.debate.find(number) else panic("there's no #{number}"))
    expect listed_in(section, map) == chain.map(link => Size(map.debate.claims[link].number))
    expect section.contains("the circle") == (marks[number] is :undecided)

    if marks[number] is :stands {
      expect not section.contains("escu")
    } else {
      expect section.ends_with("\n\n{advice(number, plain.shortest_plans(number))}\n")
    }
  }

  listed = listed_in(sections[proposals.size + 1], map)
  expect listed.sorted() == plain.outline().sorted()
  for at, number in listed {
    above = plain.attackers(number).filter(attacker => listed[..at].has(attacker))
    expect match marks[number] {
      :stands => above == plain.attackers(number)
      :falls => above.any(attacker => marks[attacker] is :stands)
      :undecided => listed[at..].all(below => marks[below] is :undecided)
    }
  }
}

test "a summary lists every star, however many there are" {
  chain = parse(List.filled_by(40, depth => "{"  ".repeat(depth)}a").join("\n"))
  expect markdown(Judged.new(chain)).contains(
    "\nTo rescue #1, rebut any one of {labels(List.filled_by(20, at => Size(2 * at + 2)))}.\n"
  )
}
