// Finds where a single new rebuttal would make a claim stand, or else asks for a plan.
part proofs/rescue

import ./debate { Debate }
import ./excerpt { Excerpt, Trial, one_trial_is_enough, record_trial }
import ./graph { Graph, adds_rebuttals, is_closed }
import ./judged { Judged }
import ./notice { Notice }
import ./plans { Plan }
import ./verdicts { Ruling, has_verdict, is_correct, judge, predicts }

// Returns each claim that a new, unchallenged claim could attack to make the goal stand.
pub fn targets(map: Judged, goal: Size) -> List<Size> {
  require goal < map.rulings.size, map.verdict(goal) is not :stands

  claim every target in result { target < map.rulings.size }
  claim every target in 0..map.rulings.size {
    predicts(map.graph, [target], goal, result.has(target))
  }

  targets_of_each(map, [goal])[0]
}

// Returns the `targets` of each goal.
//
// With cross-links, a rebuttal that helps along one path can hurt along another, so each candidate
// is tried by judging all that's behind the goals again. That one trial serves all the goals.
pub fn targets_of_each(map: Judged, goals: [Size]) -> List<List<Size>> {
  require goals.all(goal => goal < map.rulings.size and map.verdict(goal) is not :stands)

  claim result.size == goals.size
  claim every at in 0..goals.size { lists_targets(map.graph, goals[at], result[at]) }

  behind = Excerpt.behind(map.graph, goals)
  places = goals.map(goal => behind.place(goal))
  worth_trying = candidates(map, goals)
  var found = List.filled(goals.size, List<Size>())
  for tried, target in worth_trying {
    invariant every at in 0..goals.size {
      has_tried(map.graph, goals[at], worth_trying[..tried], found[at])
    }

    for done, stands in would_stand(map.graph, behind, target, places) {
      invariant every at in 0..done {
        has_tried(map.graph, goals[at], worth_trying[..tried + 1], found[at])
      }

      invariant every at in done..goals.size {
        has_tried(map.graph, goals[at], worth_trying[..tried], found[at])
      }

      if stands { found[done].push(target) }
    }
  }

  found
}

// `found` has just those claims whose rebuttal would make the goal stand.
pub spec fn lists_targets(attacks: Graph, goal: Int, found: [Size]) -> Bool {
  (every target in found { target < attacks.attackers.size })
    and every target in 0..attacks.attackers.size {
      predicts(attacks, [target], goal, found.has(target))
    }
}

// `found` has just those that have been `tried` and would make the goal stand.
spec fn has_tried(attacks: Graph, goal: Int, tried: [Size], found: [Size]) -> Bool {
  (every target in found {
    target < attacks.attackers.size and predicts(attacks, [target], goal, true)
  })
    and every target in tried {
      found.has(target) or predicts(attacks, [target], goal, false)
    }
}

// What it would take to make a claim stand. A `single` rebuttal could attack any one of its claims.
pub type Rescue = single(List<Size>) | several(Plan) | impossible

// A plan works, and is offered only if no single rebuttal would. The goal is given up on only if it
// attacks itself.
pub spec fn Rescue.is_right(self, attacks: Graph, goal: Int) -> Bool {
  0 <= goal < attacks.attackers.size
    and (every target in 0..attacks.attackers.size {
      predicts(attacks, [target], goal, self is :single(found) and found.has(target))
    })
    and match self {
      :single(found) => found.size > 0
      :several(plan) => plan.is_sound(attacks, goal)
      :impossible => attacks.attackers[goal].has(goal)
    }
}

pub fn Rescue.new(map: Judged, goal: Size, take found: List<Size>) -> Rescue {
  proved require goal < map.rulings.size, lists_targets(map.graph, goal, found)

  claim result.is_right(map.graph, goal)

  if not found.is_empty() { return :single(found) }
  :several(plans.find(map.graph, goal) else return :impossible)
}

// Returns the claims that a Rescue would highlight. A ★ is a shortest plan of one claim, so trying
// each single rebuttal is only needed if the search for those is cut short.
pub fn stars_or_steps(map: Judged, goal: Size) -> List<Size> {
  plan = plans.find(map.graph, goal) else return []
  if plan.is_shortest { return plan.steps }
  found = targets(map, goal)
  if found.is_empty() { plan.steps } else { found }
}

// The claims that have a ★ or a ☆.
pub fn Rescue.highlighted(self) -> List<Size> {
  match self {
    :single(found) => found
    :several(plan) => plan.steps
    :impossible => []
  }
}

// Rebutting this claim is enough.
pub fn Rescue.has_star(self, index: Size) -> Bool { self is :single(found) and found.has(index) }

// Rebutting this claim is part of a plan.
pub fn Rescue.has_step(self, index: Size) -> Bool {
  self is :several(plan) and plan.steps.has(index)
}

pub fn Rescue.advice(self, source: Debate, goal: Size) -> Notice {
  name = source.label(goal)
  match self {
    :single(found) => Notice(
      "To rescue {name}, rebut {if found.size > 1 { "any one of " } else { "" }}",
      found.map(target => source.label(target)),
    )
    :several(plan) => {
      count = "{if plan.is_shortest { "" } else { "at most " }}{plan.targets.size}"
      Notice(
        "Rescuing {name} takes {count} rebuttals. Rebut ",
        plan.targets.map(target => source.label(target)),
      )
    }
    :impossible => Notice("Nothing can rescue {name}, since it attacks itself.")
  }
}

// Each goal has an attacker that hasn't fallen, and only a change upstream of that can fell it.
// Rebutting a claim that has already fallen changes nothing.
fn candidates(map: Judged, goals: [Size]) -> List<Size> {
  require goals.all(goal => goal < map.rulings.size and map.verdict(goal) is not :stands)

  claim every target in result { target < map.rulings.size }
  claim every at in 0..goals.size {
    every target in 0..map.rulings.size {
      result.has(target) or predicts(map.graph, [target], goals[at], false)
    }
  }

  obstacles = goals.map(goal => obstacle(map, goal))
  region = map.graph.upstream_of(obstacles)
  prove every at in 0..goals.size {
    every target in 0..map.rulings.size {
      if not region.has(target) or has_verdict(map.rulings, target, :falls) {
        predicts(map.graph, [target], goals[at], false)
      }
    }
  } by {
    skipped_target_is_no_help(map, region, target, obstacles[at], goals[at])
  }

  region.keys().filter(target => map.verdict(target) is not :falls).sorted()
}

fn obstacle(map: Judged, goal: Size) -> Size {
  claim map.graph.attackers[goal].has(result) and not has_verdict(map.rulings, result, :falls)

  map.graph.attackers[goal].first_where(attacker => map.verdict(attacker) is not :falls)
    else panic("a claim stands if all its attackers have fallen")
}

// Returns whether the claim at each place would stand after a rebuttal of the target.
fn would_stand(whole: Graph, behind: Excerpt, target: Size, places: [Size]) -> List<Bool> {
  proved require behind.is_of(whole), every place in places { place < behind.indexes.size }

  claim result.size == places.size
  claim every at in 0..places.size {
    predicts(whole, [target], behind.indexes[places[at]], result[at])
  }

  rebutted = behind.place(target)
  tried = behind.graph.with_rebuttals([rebutted])
  rulings = judge(tried)
  prove every place in places {
    predicts(whole, [target], behind.indexes[place], has_verdict(rulings, place, :stands))
  } by {
    record_trial(behind.graph, Trial { rebutted: [rebutted], graph: tried, rulings }, place)
    one_trial_is_enough(
      whole,
      behind,
      [rebutted],
      [target],
      place,
      has_verdict(rulings, place, :stands),
    )
  }

  places.map(place => rulings[place].verdict is :stands)
}
