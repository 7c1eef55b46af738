import random
import ./debate { Debate }
import ./model { SmallIndex, graph_of, slow_rescues, slow_shortest_plans, small_size, widened }
import ./samples { Step, after_steps, parse }

// Returns the plan for #1, and then every step.
fn planned(source: Str) -> (Text, Text) {
  sample = parse(source)
  plan = find(sample.graph(), 0) else panic("there's no plan")
  expect plan.is_shortest
  (sample.labels(plan.targets), sample.labels(plan.steps))
}

fn slow_plan(size: Size, attacks: [(Size, Size)]) -> Plan? {
  claims = List.filled_by(size, index => Size(index))
  all = slow_shortest_plans(size, attacks, claims, 0)
  steps = claims.filter(step => all.any(plan => plan.has(step)))
  Plan { targets: try all.first(), steps, is_shortest: true }
}

fn expect_no_spare_target(size: Size, attacks: [(Size, Size)], plan: [Size]) {
  expect slow_rescues(size, attacks, plan, 0)
  for spare in plan {
    expect not slow_rescues(size, attacks, plan.filter(target => target != spare), 0)
  }
}

test "the plan is the lowest of the shortest, and the steps are those of them all" {
  expect planned("a\n  b\n    c\n      d\n  e") == ("#2, #5", "#2, #4, #5")
}

test "a plan rebuts a fallen claim that the rest of it would revive" {
  expect planned("a\n  b >3\n  c") == ("#2, #3", "#2, #3")
}

test "a reply can't fell the objection that has to fall for it to stand" {
  expect planned("a\n  b >3\n    c\n  d") == ("#2, #4", "#2, #4")
}

test "a claim that attacks itself has no plan" { expect find(parse("a >1").graph(), 0) is none }

test "a revived reply that answers several objections is paid for once" {
  sample = """
    a
      b
        h >5 >6 >7
          k
      c
      d
      e
      f
        i >2 >5
          l
      g
        j >6 >7
          m
    """
  expect planned(sample) == ("#10, #13", "#10, #13")
}

test "matches the slow model, however soon the search stops" (
  drawn: List<(SmallIndex, SmallIndex)>,
) {
  attacks = widened(drawn)
  expected = slow_plan(small_size, attacks)
  for work in [0, 100, max_work] {
    expect find(graph_of(small_size, attacks), 0, work) == expected
  }
}

// Returns the attacks of a bushy or a deep thread under claim 0, with cross-links. Most of those
// join claims on opposite sides, as the ones that change a plan do.
fn random_debate(edit rng: random.Rng, size: Size, links: Size) -> List<(Size, Size)> {
  objections = 2 + rng.below(size / 3)
  is_deep = rng.below(2) == 0
  var attacks = List<(Size, Size)>(), is_against: List<Bool> = [false]
  for index in 1..size {
    parent = if index <= objections or is_deep {
      max(index - objections, 0)
    } else {
      1 + rng.below(index - 1)
    }

    attacks.push((index, parent))
    is_against.push(not is_against[parent])
  }

  while attacks.size < size - 1 + links {
    (from, to) = (rng.below(size), 1 + rng.below(size - 1))
    if is_against[from] != is_against[to] or rng.below(5) == 0 { attacks.push((from, to)) }
  }

  attacks
}

// Generated lists of attacks seldom need a long plan.
test "the search matches trying every set, on debates of up to 14 claims" (seed: u64) {
  set_time_limit(120s)
  var rng = random.new(seed)
  for _ in 0..10 {
    size = 8 + rng.below(7)
    links = rng.below(2 * size)
    attacks = graph_of(size, random_debate(edit rng, size, links))
    others = List.filled_by(size - 1, at => Size(at + 1))
    expect find(attacks, 0) == try_every_set(attacks, 0, others)
  }
}

// This holds the search to account on debates that are too large to try every set.
test "a rebuttal shortens the plan, by one, exactly when it's aimed at a step" (seed: u64) {
  set_time_limit(120s)
  var rng = random.new(seed)
  attacks = graph_of(40, random_debate(edit rng, 40, 10))
  plan = find(attacks, 0) else panic("there's no plan")
  expect plan.is_shortest
  for target in 1..40 {
    next = find(attacks.with_rebuttals([target]), 0) else panic("there's no plan")
    expect next.is_shortest
    if plan.steps.has(target) {
      expect next.targets.size == plan.targets.size - 1
    } else {
      expect next.targets.size >= plan.targets.size
    }
  }
}

test "a long circle is split just once for each claim that it shares" {
  // Each of two objections begins an exchange whose last claim it attacks.
  var attacks = List.filled_by(400, at => (Size(at + 1), Size(max(at - 1, 0))))
  attacks += [(1, 399), (2, 400)]
  plan = find(graph_of(401, attacks), 0, work: 1000) else panic("there's no plan")
  expect plan.is_shortest and plan.targets == [1, 2] and plan.steps.size == 200
}

test "a search that's cut short gives a plan with no claim to spare, and no other steps" (
  seed: u64,
) {
  var rng = random.new(seed)
  attacks = random_debate(edit rng, 24, 20)
  plan = find(graph_of(24, attacks), 0, rng.below(3000)) else panic("there's no plan")
  expect_no_spare_target(24, attacks, plan.targets)
  expect plan.targets.is_sorted()
  if plan.is_shortest {
    expect find(graph_of(24, attacks), 0) == plan
  } else {
    expect plan.steps == plan.targets
  }
}

// The search reads nothing but the graph, so even where it stops is the same.
test "neither reordering nor reopening changes the graph that's searched" (steps: List<Step>) {
  var sample = after_steps(steps.first_items(30))
  attacks = sample.graph()
  for index in 0..sample.size() { sample.reorder(index, :down) }

  expect sample.graph() == attacks and Debate.from_json(sample.to_json()).graph() == attacks
}

test "a map of 16 claims gets its shortest plans even if the search has no work to spend" {
  var rng = random.new(1)
  drawn = random_debate(edit rng, 16, 30)
  plan = find(graph_of(16, drawn), 0, work: 0)
  expect plan?.is_shortest == true and plan == find(graph_of(16, drawn), 0)

  // One more claim is too many, which shows that the search was cut short.
  expect find(graph_of(17, drawn + [(16, 15)]), 0, work: 0)?.is_shortest == false
}

test "without cross-links, the search needs none of its work" (seed: u64) {
  var rng = random.new(seed)
  expect find(graph_of(300, random_debate(edit rng, 300, 0)), 0, work: 0)?.is_shortest == true
}

// The search only has to finish nearly always, so these debates are fixed ones.
test "the search finishes on each of a hundred debates of 150 claims and 15 cross-links" {
  set_time_limit(120s)
  var rng = random.new(u64(each(0..100)))
  attacks = graph_of(150, random_debate(edit rng, 150, 15))
  expect find(attacks, 0)?.is_shortest == true
}

test "a trimmed plan works, and has no claim to spare" (drawn: List<(SmallIndex, SmallIndex)>) {
  attacks = widened(drawn).filter(attack => attack != (0, 0))
  everyone = List.filled_by(small_size - 1, at => Size(at + 1))
  whole = graph_of(small_size, attacks)
  expect_no_spare_target(small_size, attacks, trimmed(whole, 0, everyone, whole.attackers[0]))
}

test "trimming starts again from the objections if each round frees just one more claim" {
  (count, expected) = each((Size(2), Size(2)), (Size(6), Size(1)))

  // Objection 1 can be felled by rebutting it, or 2, which holds down the reply 3.
  var attacks: List<(Size, Size)> = [(1, 0), (3, 1), (2, 3)], plan: List<Size> = [2]

  // Each other objection has an answer, which a doubt attacks. The next doubt attacks the objection
  // too, so a doubt's rebuttal is spare only once the next one's has been dropped.
  for at in 0..count {
    (objection, answer, doubt) = (Size(4 + 3 * at), Size(5 + 3 * at), Size(6 + 3 * at))
    attacks += [(objection, 0), (answer, objection), (doubt, answer), (doubt + 3, objection)]
    plan.push(doubt)
  }

  whole = graph_of(7 + 3 * count, attacks)
  expect trimmed(whole, 0, plan, whole.attackers[0]) == [expected]
}

test "a tangle doesn't spoil the plan for sixty objections that one rebuttal would fell" {
  set_time_limit(120s)
  var sample = parse(samples.knot)
  objections = List.filled_by(60, _ => sample.add("objection", 0))
  reply = sample.add("reply", objections[0])
  for objection in objections[1..] { sample.toggle_link(reply, objection) }
  doubt = sample.add("doubt", reply)

  plan = find(sample.graph(), 0) else panic("there's no plan")
  expect sample.label(doubt) == "#78"
  expect plan.targets.filter(target => target >= objections[0]) == [doubt]
  expect plan.targets.size <= 10 and not plan.is_shortest
}

// The debate with only this group's objections, and with enough unanswered ones after them that no
// plan comes from trying every set.
fn group_alone(size: Size, attacks: [(Size, Size)], members: [Size]) -> Graph {
  kept = attacks.filter(((from, to)) => to != 0 or members.has(from))
  graph_of(size + few_claims, kept + List.filled_by(few_claims, at => (Size(size + at), Size(0))))
}

// The least limit under which the search finishes.
fn work_needed(attacks: Graph) -> Int {
  var low = 0, high = max_work
  while low < high {
    middle = (low + high) / 2
    if find(attacks, 0, middle)?.is_shortest == true { high = middle } else { low = middle + 1 }
  }

  low
}

test "a group that fits in its share of the limit gets its shortest plan, whatever the others need" (
  seed: u64,
) {
  set_time_limit(120s)
  var rng = random.new(seed)
  var size: Size = 1, attacks = List<(Size, Size)>()
  while size <= 2 * few_claims {
    added = 6 + rng.below(8)
    for (from, to) in random_debate(edit rng, added + 1, 2 * added) {
      attacks.push(
        (if from == 0 { 0 } else { size + from - 1 }, if to == 0 { 0 } else { size + to - 1 })
      )
    }

    size += added
  }

  whole = graph_of(size, attacks)
  memberships = groups.split(whole, 0).map(each => each.members.map(member => member.index))
  needs = memberships.map(members => work_needed(group_alone(size, attacks, members)))
  shortest = find(whole, 0) else panic("there's no plan")

  // These are the limits at which a group just fits in its share, and at which they all just fit.
  for work in needs.map(need => need * memberships.size) + [max(needs.sum() - 1, 0), needs.sum()] {
    plan = find(whole, 0, work) else panic("there's no plan")
    expect plan.is_shortest == (needs.sum() <= work)
    if plan.is_shortest { expect plan == shortest }
    for at, members in memberships {
      if needs[at] * memberships.size > work { continue }
      expect plan.targets.filter(target => members.has(target))
        == shortest.targets.filter(target => members.has(target))
    }
  }
}
