import ./model { SmallIndex, graph_of, slow_rescues, slow_shortest_plans, small_size, widened }
import ./samples { parse }

// Returns the plan for #1, and then every step.
fn planned(source: Str) -> (Text, Text) {
  sample = parse(source)
  plan = find(sample.graph(), 0) else panic("there's no plan")
  expect plan.is_shortest
  (sample.labels(plan.targets), sample.labels(plan.steps))
}

fn slow_plan(size: Size, attacks: [(Size, Size)]) -> Plan? {
  claims = List.filled_by(size, index => Size(index))
  all = slow_shortest_plans(size, attacks, claims, 0)
  steps = claims.filter(step => all.any(plan => plan.has(step)))
  Plan { targets: try all.first(), steps, is_shortest: true }
}

fn expect_no_spare_target(size: Size, attacks: [(Size, Size)], plan: [Size]) {
  expect slow_rescues(size, attacks, plan, 0)
  for spare in plan {
    expect not slow_rescues(size, attacks, plan.filter(target => target != spare), 0)
  }
}

test "the plan is the lowest of the shortest, and the steps are those of them all" {
  expect planned("a\n  b\n    c\n      d\n  e") == ("#2, #5", "#2, #4, #5")
}

test "a plan rebuts a fallen claim that the rest of it would revive" {
  expect planned("a\n  b >3\n  c") == ("#2, #3", "#2, #3")
}

test "a reply can't fell the objection that has to fall for it to stand" {
  expect planned("a\n  b >3\n    c\n  d") == ("#2, #4", "#2, #4")
}

test "a claim that attacks itself has no plan" { expect find(parse("a >1").graph(), 0) is none }

test "matches trying every set with the slow judge" (drawn: List<(SmallIndex, SmallIndex)>) {
  attacks = widened(drawn)
  expect find(graph_of(small_size, attacks), 0) == slow_plan(small_size, attacks)
}

test "a trimmed plan works, and has no claim to spare" (drawn: List<(SmallIndex, SmallIndex)>) {
  attacks = widened(drawn).filter(attack => attack != (0, 0))
  everyone = List.filled_by(small_size - 1, at => Size(at + 1))
  expect_no_spare_target(small_size, attacks, trimmed(graph_of(small_size, attacks), 0, everyone))
}
