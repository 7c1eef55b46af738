// Why the trials that were made on an excerpt show that a plan works, and needs each of its claims.
part of plans

spec fn was_tried_without_each(attacks: Graph, targets: [Size], goal: Int) -> Bool {
  every at in 0..targets.size {
    was_tried(attacks, targets[..at] + targets[at + 1..], goal, false)
  }
}

proof fn trials_hold_for_whole(
  whole: Graph,
  behind: Excerpt,
  places: [Size],
  targets: [Size],
  goal: Size,
) {
  require behind.is_of(whole), goal < behind.indexes.size, targets.size == places.size
  require every at in 0..places.size {
    places[at] < behind.indexes.size and targets[at] == behind.indexes[places[at]]
  }

  claim if was_tried(behind.graph, places, goal, true) {
    predicts(whole, targets, behind.indexes[goal], true)
  } by {
    one_trial_is_enough(whole, behind, places, targets, goal, true)
  }

  claim if was_tried_without_each(behind.graph, places, goal) {
    needs_each(whole, targets, behind.indexes[goal])
  } by {
    prove every at in 0..targets.size {
      predicts(whole, targets[..at] + targets[at + 1..], behind.indexes[goal], false)
    } by {
      one_trial_is_enough(
        whole,
        behind,
        places[..at] + places[at + 1..],
        targets[..at] + targets[at + 1..],
        goal,
        false,
      )
    }
  }
}

proof fn taking_one_back(attacks: Graph, plan: [Size], at: Size, before: Graph, after: Graph) {
  require rebuts_in_order(attacks, plan, before), at < plan.size
  require after.attackers.size == before.attackers.size
  require every to in 0..after.attackers.size {
    every from in 0..after.attackers.size {
      after.attackers[to].has(from)
        == (before.attackers[to].has(from) and from != attacks.attackers.size + at)
    }
  }

  claim adds_rebuttals(attacks, plan[..at] + plan[at + 1..], after)
}

// "Nothing can rescue it" is true of a claim that attacks itself.
pub proof fn self_attack_is_hopeless(attacks: Graph, rebutted: [Size], goal: Size) {
  require goal < attacks.attackers.size, attacks.attackers[goal].has(goal)

  claim predicts(attacks, rebutted, goal, false)
}
