import ./model { slow_verdicts }
import ./samples { Step, after_steps, launch, parse }

fn rescuers(source: Str) -> Text {
  map = Judged.new(parse(source))
  map.debate.labels(targets(map, 0))
}

test "the one unanswered objection is the one to rebut" {
  expect targets(Judged.new(launch()), 0) == [3]
}

test "an objection can also be felled by rebutting its defender" {
  expect rescuers("a\n  b\n    c\n      d") == "#2, #4"
}

test "one rebuttal can't answer two separate objections" { expect rescuers("a\n  b\n  c") == "" }

test "one rebuttal can revive a reply that answers two objections" {
  expect rescuers("a\n  b\n    c >5\n      d\n  e") == "#4"
}

test "a rebuttal that would revive another objection is no rescue" {
  expect rescuers("a\n  b >3\n  c") == ""
}

test "a rebuttal can break a circle, even in another thread" {
  expect rescuers("a >2\nb >1") == "#2"
  expect rescuers("a >1") == ""
}

test "matches trying every rebuttal with the slow judge" (steps: List<Step>) {
  map = Judged.new(after_steps(steps.first_items(16)))
  size = map.debate.size()
  var attacks = List<(Size, Size)>()
  for index, each in map.debate.claims {
    if each.parent is some(parent) { attacks.push((index, parent)) }
    for link in each.links { attacks.push((index, link)) }
  }

  outcomes =
    List.filled_by(size, target => slow_verdicts(size + 1, attacks + [(size, Size(target))]))
  for goal in 0..size {
    if map.verdict(goal) is :stands { continue }
    found = targets(map, goal)
    for target, outcome in outcomes { expect found.has(target) == (outcome[goal] is :stands) }
  }
}

fn expect_same_highlights(map: Judged, goal: Size) {
  expect stars_or_steps(map, goal) == match Rescue.new(map, goal, targets(map, goal)) {
    :single(found) => found
    :several(plan) => plan.steps
    :impossible => List<Size>()
  }
}

test "the quick way finds the same stars or steps" (steps: List<Step>) {
  map = Judged.new(after_steps(steps.first_items(30)))
  for goal in 0..map.debate.size() {
    if map.verdict(goal) is not :stands { expect_same_highlights(map, goal) }
  }
}

test "the quick way finds the same steps when the search for a plan is cut short" {
  set_time_limit(120s)
  var sample = parse(samples.knot)
  _ = sample.add("objection", 0)
  expect plans.find(sample.graph(), 0)?.is_shortest == false
  expect_same_highlights(Judged.new(sample), 0)
}
