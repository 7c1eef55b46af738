// Plans a rescue that takes several rebuttals.
//
// A plan is worked out from who attacks whom, and nothing else. Indexes follow numbers, so the
// order of siblings can't change it, and nor can reopening the map.
part proofs/plans

import ./branch { Branch, Cheapest }
import ./excerpt { Excerpt, Trial, one_trial_is_enough, record_trial, was_tried }
import ./groups { Group }
import ./graph { Graph, adds_rebuttals, rebuts_in_order }
import ./verdicts { judge, predicts }

// Each branch that the search splits off costs as much work as its group has claims and attacks.
// Without cross-links, nothing is split.
const max_work = 5_000_000

// If the search is cut short and no more claims than this bear on the goal, there's time to try
// every set of them.
const few_claims = 16

const max_trimming_rounds = 3

// Rebutting all the `targets` makes the goal stand. If `is_shortest`, they're the first of the
// shortest plans, and `steps` has the claims of them all. Otherwise the search was cut short, and
// `steps` has just the targets. Both lists are in ascending order.
pub data Plan { targets: List<Size>, steps: List<Size>, is_shortest: Bool }

spec fn needs_each(attacks: Graph, targets: [Size], goal: Int) -> Bool {
  every at in 0..targets.size {
    predicts(attacks, targets[..at] + targets[at + 1..], goal, false)
  }
}

// The plan works. If the search was cut short, it would fail without any one of its targets, and
// they're its only steps.
pub spec fn Plan.is_sound(self, attacks: Graph, goal: Int) -> Bool {
  predicts(attacks, @targets, goal, true)
    and (@is_shortest or (needs_each(attacks, @targets, goal) and @steps == @targets))
}

// Returns none if the goal attacks itself. Any other can be rescued, by rebutting its attackers.
pub fn find(attacks: Graph, goal: Size, work: Int = max_work) -> Plan? {
  require goal < attacks.size()

  claim (result is none) == attacks.attackers[goal].has(goal)
  claim if result is some(plan) { plan.is_sound(attacks, goal) }

  if attacks.attackers[goal].has(goal) { return none }
  behind = Excerpt.behind(attacks, [goal])
  place = behind.place(goal)
  plan = propose(behind.graph, place, work)

  // The search isn't proved, so the judge has the last word.
  if not rescues(behind.graph, plan.targets, place) {
    panic("the search only finds plans that work")
  }

  targets = behind.in_whole(plan.targets)
  proof trials_hold_for_whole(attacks, behind, plan.targets, targets, place)
  Plan { ..plan, targets, steps: behind.in_whole(plan.steps) }
}

fn propose(attacks: Graph, goal: Size, work: Int) -> Plan {
  require goal < attacks.size()

  claim result.is_shortest
    or (was_tried_without_each(attacks, result.targets, goal) and result.steps == result.targets)

  searches = search_each_group(attacks, goal, work)
  if searches.all(search => search.is_finished()) { return shortest_plan(searches) }

  candidates = searches.flat_map(search => search.group.members.map(member => member.index))
  if candidates.size < few_claims { return try_every_set(attacks, goal, candidates.sorted()) }

  trimmed_plan(attacks, goal, searches)
}

// Each group gets an equal share of the work. What's left then goes to the small ones first.
fn search_each_group(attacks: Graph, goal: Size, work: Int) -> List<Search> {
  var searches =
    groups.split(attacks, goal).sorted_by(group => group.size()).map(group => Search.new(group))
  count = searches.size
  for edit search in searches { search.go_on(work / count) }

  var work_left = work - searches.sum(search => search.work_done)
  for edit search in searches {
    allowed = search.work_done + work_left
    search.go_on(allowed)
    work_left = allowed - search.work_done
  }

  searches
}

fn best_targets(searches: [Search]) -> List<Size> {
  searches.flat_map(search => search.best.targets).sorted()
}

// Joins the plans of searches that have all finished.
fn shortest_plan(searches: [Search]) -> Plan {
  steps = searches.flat_map(search => search.best.steps.keys()).sorted()
  Plan { targets: best_targets(searches), steps, is_shortest: true }
}

// Makes the most of searches that were cut short.
fn trimmed_plan(attacks: Graph, goal: Size, searches: [Search]) -> Plan {
  require goal < attacks.size()

  claim was_tried_without_each(attacks, result.targets, goal) and result.steps == result.targets

  fallback = searches.flat_map(search => if search.is_finished() {
    search.best.targets
  } else {
    search.group.objections()
  })

  needed = trimmed(attacks, goal, best_targets(searches), fallback.sorted())
  Plan { targets: needed, steps: needed, is_shortest: false }
}

// Once no branch is `pending`, `best` has the group's shortest plans.
type Search { group: Group, best: Cheapest, pending: List<Branch>, work_done: Int = 0 }

fn Search.new(take group: Group) -> Search {
  objections = group.objections()
  best = Cheapest { targets: objections.sorted(), steps: Set.of(objections) }
  Search { best, pending: [Branch.new(group)], group }
}

fn Search.is_finished(self) -> Bool { @pending.is_empty() }

// Stops early if all its work so far comes to more than `allowed`.
fn Search.go_on(edit self, allowed: Int) {
  size = @group.size()
  while @work_done <= allowed and @pending.pop() is some(next) {
    match take next.explore(@group, @best.targets.size) {
      :too_long => {}
      :solved(found) => if found.targets.size < @best.targets.size {
        @best = found
      } else {
        if found.targets < @best.targets { @best.targets = found.targets }
        @best.steps.add_all(found.steps)
      }
      :split(branches) => {
        @work_done += branches.size * size
        @pending.append(branches)
      }
    }
  }
}

fn rescues(attacks: Graph, targets: [Size], goal: Size) -> Bool {
  require goal < attacks.size()

  claim was_tried(attacks, targets, goal, result)

  tried = attacks.with_rebuttals(targets)
  rulings = judge(tried)
  proof record_trial(attacks, Trial { rebutted: targets, graph: tried, rulings }, goal)
  rulings[goal].verdict is :stands
}

fn try_every_set(attacks: Graph, goal: Size, candidates: [Size]) -> Plan {
  claim result.is_shortest

  var sets: List<List<Size>> = [[]]
  while not sets.is_empty() {
    plans = sets.filter(targets => rescues(attacks, targets, goal))
    if plans.first() is some(targets) {
      steps = candidates.filter(step => plans.any(plan => plan.has(step)))
      return Plan { targets, steps, is_shortest: true }
    }

    // The sets grow by one claim, and stay in order.
    sets = sets.flat_map(set => {
      candidates.filter(next => set.all(earlier => earlier < next)).map(next => set + [next])
    })
  }

  panic("rebutting all its attackers rescues the goal")
}

// Drops claims from a plan until it would fail without any one of those that are left.
//
// Dropping one can revive it, and so make another spare. If that goes on for too long, this starts
// again from the `fallback`, which for each group has a shortest plan or all the objections.
// Those have to fall anyway, so one round finds all that are spare.
fn trimmed(attacks: Graph, goal: Size, plan: [Size], fallback: [Size]) -> List<Size> {
  require goal < attacks.size()

  claim was_tried_without_each(attacks, result, goal)

  var targets = copy plan, rounds = 0
  loop {
    needed = drop_spare_targets(attacks, goal, targets)
    if needed.size == targets.size { return targets }
    rounds += 1
    targets = if rounds == max_trimming_rounds { fallback } else { needed }
  }
}

// Takes back each rebuttal in turn, and restores it if the goal no longer stands.
fn drop_spare_targets(attacks: Graph, goal: Size, plan: [Size]) -> List<Size> {
  require goal < attacks.size()

  claim if result.size == plan.size { was_tried_without_each(attacks, plan, goal) }

  var tried = attacks.with_rebuttals(plan), needed = List<Size>()
  for at, target in plan {
    invariant if needed.size == at { rebuts_in_order(attacks, plan, tried) }
    invariant if needed.size == at {
      every done in 0..at {
        was_tried(attacks, plan[..done] + plan[done + 1..], goal, false)
      }
    }

    spec before = tried
    rebuttal = attacks.size() + at
    tried.remove_attack(rebuttal, target)
    rulings = judge(tried)
    proof if needed.size == at {
      taking_one_back(attacks, plan, at, before, tried)
      record_trial(
        attacks,
        Trial { rebutted: plan[..at] + plan[at + 1..], graph: tried, rulings },
        goal,
      )
    }

    if rulings[goal].verdict is not :stands {
      tried.add_attack(rebuttal, target)
      needed.push(target)
    }
  }

  needed
}
