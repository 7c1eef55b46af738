import ./plain_map { PlainMap, labels }
import ./samples { Step, after_steps, launch, parse }

fn told(source: Str, index: Size) -> List<Text> {
  map = Judged.new(parse(source))
  chain(map, index).map(link => "{map.debate.label(link)} {explain(map, link)}")
}

test "a fall is traced to an unchallenged claim, past the objections that failed" {
  expect chain(Judged.new(launch()), 0) == [0, 3]
  expect told("a\n  b\n  c", 0) == [
    "#1 falls because #2 attacks it and stands (likewise #3)",
    "#2 stands because nobody has challenged it",
  ]
}

test "a reply that answers two objections is explained once" {
  expect told("a\n  b\n    c >4\n  d", 0) == [
    "#1 stands because all its attackers fall: #2, #4",
    "#2 falls because #3 attacks it and stands",
    "#3 stands because nobody has challenged it",
    "#4 falls because #3 attacks it and stands",
  ]
}

test "a fall isn't blamed on a claim that stands only because of it" {
  expect chain(Judged.new(parse("a >2\n  b\n  c")), 0) == [0, 2]
}

test "an undecided claim is traced to its circle" {
  map = Judged.new(parse("a\n  b >4\n    c\n      d\ne >5\nf"))
  expect explain(map, 0) == "is undecided because no attacker stands, but #2 is undecided"
  expect explain_circle(map, 0) == "Nothing outside settles the circle #4 → #3 → #2 → #4."
  expect explain_circle(map, 4) == "Nothing outside settles the circle #5 → #5."
  expect explain_circle(map, 5) is none
}

test "a circle is named by its claims' numbers, once a deletion has left a gap" {
  var sample = parse("gone\na >3\nb >2")
  sample.remove(0)
  expect explain_circle(Judged.new(sample), 0) == "Nothing outside settles the circle #3 → #2 → #3."
}

test "several undecided attackers are named as undecided, and a fallen one is left out" {
  expect told("a\n  b >2\n  c >3\n  d\n    e", 0)[0]
    == "#1 is undecided because no attacker stands, but #2, #3 are undecided"
}

test "every chain is complete, and reaches an unchallenged claim or a circle" (steps: List<Step>) {
  map = Judged.new(after_steps(steps))
  for index in 0..map.debate.size() {
    links = chain(map, index)
    expect links[0] == index
    expect links.all(link => grounds(map, link).all(ground => links.has(ground)))
    if map.verdict(index) is :undecided {
      members = circle(map, index)
      for at, member in members {
        expect links.has(member) and map.graph.targets[member].has(members[(at + 1) % members.size])
      }
    } else {
      expect links.any(link => map.graph.attackers[link].is_empty())
    }
  }
}

test "each explanation is true of the plain model" (steps: List<Step>) {
  map = Judged.new(after_steps(steps.first_items(16)))
  plain = PlainMap.of(map.debate)
  marks = plain.verdicts()
  for index, each in map.debate.claims {
    attackers = plain.attackers(each.number)
    standing = attackers.filter(attacker => marks[attacker] is :stands)
    undecided = attackers.filter(attacker => marks[attacker] is :undecided)
    truths: List<Text> = match (standing.size, undecided.size, attackers.size) {
      (0, 0, 0) => ["stands because nobody has challenged it"]
      (0, 0, 1) => ["stands because its only attacker, {labels(attackers)}, falls"]
      (0, 0, _) => ["stands because all its attackers fall: {labels(attackers)}"]
      (0, 1, _) => ["is undecided because no attacker stands, but {labels(undecided)} is undecided"]
      (0, _, _) => [
        "is undecided because no attacker stands, but {labels(undecided)} are undecided",
      ]
      (1, _, _) => ["falls because {labels(standing)} attacks it and stands"]
      else => standing.map(first => {
        others = labels(standing.filter(other => other != first))
        "falls because #{first} attacks it and stands (likewise {others})"
      })
    }

    expect truths.has(explain(map, index))
  }
}
