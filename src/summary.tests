import ./plain_map { PlainMap, advice, labels, steps_of }
import ./samples { Step, after_steps, exchange, launch, nested, parse, slow_and_dear }

test "a summary gives each proposal's chain and rescue, and then every verdict" {
  expect markdown(Judged.new(launch())) == """
    # Map of Objections

    4 claims: 2 standing, 2 fallen, 0 undecided.

    ## Proposal #1 falls: Ship on Friday

    - ✗ #1 “Ship on Friday” falls because #4 attacks it and stands.
    - ✓ #4 “Nobody is on call” stands because nobody has challenged it.

    To rescue #1, rebut #4.

    ## Every claim

    Each settled verdict follows from those above it. Undecided claims come last.

    - ✓ #3 “We fixed them” stands because nobody has challenged it.
    - ✗ #2 “The tests are flaky” falls because #3 attacks it and stands.
    - ✓ #4 “Nobody is on call” stands because nobody has challenged it.
    - ✗ #1 “Ship on Friday” falls because #4 attacks it and stands.

    """
}

test "a plan has a line for each of its claims, and then names the other steps" {
  expect markdown(Judged.new(slow_and_dear())).contains("""
    challenged it.

    Rescuing #1 takes 2 rebuttals. Rebut #2, #3.

    - Rebut #2 “Too slow”
    - Rebut #3 “Too dear”

    Other shortest plans use #5.

    ## Every claim
    """)
}

test "a long plan is given in full" {
  numbers = List.filled_by(40, at => Size(at + 2))
  lines = numbers.map(number => "- Rebut #{number} “point”\n").join("")
  expect markdown(Judged.new(nested(List.filled(40, Size(1)))))
    .contains("\nRescuing #1 takes 40 rebuttals. Rebut {labels(numbers)}.\n\n{lines}\n## Every")
}

test "a proposal that attacks itself has no plan" {
  expect markdown(Judged.new(parse("a >2 >3\nb >1 >3\nc >1 >2 >3")))
    .contains("\n\nNothing can rescue #3, since it attacks itself.\n\n## Every claim")
}

test "an undecided proposal's circle is named" {
  page = markdown(Judged.new(parse("Tabs >2\nSpaces >1")))
  expect page.contains("## Proposal #2 is undecided: Spaces")
  expect page.contains("Nothing outside settles the circle #2 → #1 → #2.")
}

test "undecided claims are listed after every settled one" {
  expect markdown(Judged.new(parse("a >1\nb\n  c"))).ends_with("""
    Undecided claims come last.

    - ✓ #3 “c” stands because nobody has challenged it.
    - ✗ #2 “b” falls because #3 attacks it and stands.
    - ? #1 “a” is undecided because no attacker stands, but #1 is undecided.

    """)
}

test "a claim can't add markup" {
  expect markdown(Judged.new(parse("*a* [b](c) <!--"))).contains(`\*a\* \[b\](c) \<!--`)
}

test "a claim in a plan can't add markup either" {
  expect markdown(Judged.new(parse("a\n  *b*\n  c"))).contains(`- Rebut #2 “\*b\*”`)
}

test "each character of markup is escaped, in a heading and in a list" {
  special = each("\\", "`", "*", "_", "[", "]", "<", ">", "&", "~", "#")
  var sample = parse("a")
  sample.reword(0, "a{special}b")
  page = markdown(Judged.new(sample))
  expect page.contains("## Proposal #1 stands: a\\{special}b\n")
  expect page.count("“a\\{special}b”") == 2
}

test "an empty map has only its totals" {
  expect markdown(Judged.new(parse(""))).ends_with("0 claims: 0 standing, 0 fallen, 0 undecided.\n")
}

// Returns the number of each claim that's listed, once it has checked the rest of its line.
fn listed_in(section: Str, map: Judged) -> List<Size> {
  section.lines().filter(line => line.starts_with("- ")).map(line => {
    number = line.split(' ').get(2)?.trim_prefix("#").to_int() else panic("no number in {line}")
    index = map.debate.find(number) else panic("there's no #{number}")
    text = map.debate.claims[index].text
    expect line == "- {map.verdict(index).mark} #{number} “{text}” {reasons.explain(map, index)}."
    Size(number)
  })
}

fn expected_advice(plain: PlainMap, goal: Size) -> Text {
  plans = plain.shortest_plans(goal)
  var paragraphs: List<Text> = [advice(goal, plans)]
  if plans.first() is some(plan) and plan.size > 1 {
    paragraphs.push(plan.map(number => "- Rebut #{number} “{plain.point(number).text}”").join("\n"))
    others = steps_of(plans).filter(number => not plan.has(number))
    if not others.is_empty() {
      paragraphs.push("Other shortest plans use {labels(others)}.")
    }
  }

  "\n\n{paragraphs.join("\n\n")}\n"
}

test "any summary has each proposal's reasons and rescue, and each claim once" (steps: List<Step>) {
  set_time_limit(120s)
  map = Judged.new(after_steps(steps.first_items(12)))
  plain = PlainMap.of(map.debate)
  marks = plain.verdicts()
  proposals = plain.points.filter(point => point.under is none)
  page = markdown(map)
  sections = page.split_text("\n## ").list()
  expect sections.size == proposals.size + 2
  counts = Verdict.all.map(verdict => plain.points.count(point => marks[point.number] == verdict))
  expect sections[0].ends_with(
    ": {counts[0]} standing, {counts[1]} fallen, {counts[2]} undecided.\n"
  )

  for at, proposal in proposals {
    (section, number) = (sections[at + 1], proposal.number)
    expect section.starts_with("Proposal #{number} {marks[number].verb}: {proposal.text}\n")
    chain = reasons.chain(map, map.debate.find(number) else panic("there's no #{number}"))
    reasons_given = section.cut_text("\nRescuing ").0
    expect listed_in(reasons_given, map) == chain.map(link => Size(map.debate.claims[link].number))
    expect section.contains("the circle") == (marks[number] is :undecided)

    if marks[number] is :stands {
      expect not section.contains("escu")
    } else {
      expect section.ends_with(expected_advice(plain, number))
    }
  }

  listed = listed_in(sections[proposals.size + 1], map)
  expect listed.sorted() == plain.outline().sorted()
  for at, number in listed {
    above = plain.attackers(number).filter(attacker => listed[..at].has(attacker))
    expect match marks[number] {
      :stands => above == plain.attackers(number)
      :falls => above.any(attacker => marks[attacker] is :stands)
      :undecided => listed[at..].all(below => marks[below] is :undecided)
    }
  }
}

test "a summary lists every star, however many there are" {
  expect markdown(Judged.new(exchange(20))).contains(
    "\nTo rescue #1, rebut any one of {labels(List.filled_by(20, at => Size(2 * at + 2)))}.\n"
  )
}
