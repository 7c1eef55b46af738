// Why one trial of some rebuttals on an excerpt says what they'd do, however they were entered.
part of plans

// These rebuttals have been entered and judged in some way, and `stands` is how the goal came out.
spec fn was_tried(attacks: Graph, rebutted: [Size], goal: Int, stands: Bool) -> Bool {
  any trial: Trial {
    trial.rebutted == rebutted
      and trial.is_of(attacks)
      and has_verdict(trial.rulings, goal, :stands) == stands
  }
}

spec fn was_tried_without_each(attacks: Graph, targets: [Size], goal: Int) -> Bool {
  every at in 0..targets.size {
    was_tried(attacks, targets[..at] + targets[at + 1..], goal, false)
  }
}

proof fn record_trial(attacks: Graph, trial: Trial, goal: Size) {
  require trial.is_of(attacks)

  claim was_tried(attacks, trial.rebutted, goal, has_verdict(trial.rulings, goal, :stands))
}

proof fn trials_hold_for_whole(
  whole: Graph,
  behind: Excerpt,
  places: [Size],
  targets: [Size],
  goal: Size,
) {
  require behind.is_of(whole), goal < behind.indexes.size, targets.size == places.size
  require every at in 0..places.size {
    places[at] < behind.indexes.size and targets[at] == behind.indexes[places[at]]
  }

  claim if was_tried(behind.graph, places, goal, true) {
    predicts(whole, targets, behind.indexes[goal], true)
  } by {
    one_trial_is_enough(whole, behind, places, targets, goal, true)
  }

  claim if was_tried_without_each(behind.graph, places, goal) {
    needs_each(whole, targets, behind.indexes[goal])
  } by {
    prove every at in 0..targets.size {
      predicts(whole, targets[..at] + targets[at + 1..], behind.indexes[goal], false)
    } by {
      one_trial_is_enough(
        whole,
        behind,
        places[..at] + places[at + 1..],
        targets[..at] + targets[at + 1..],
        goal,
        false,
      )
    }
  }
}

proof fn one_trial_is_enough(
  whole: Graph,
  behind: Excerpt,
  places: [Size],
  targets: [Size],
  goal: Size,
  stands: Bool,
) {
  require behind.is_of(whole), goal < behind.indexes.size, targets.size == places.size
  require every at in 0..places.size {
    places[at] < behind.indexes.size and targets[at] == behind.indexes[places[at]]
  }

  require was_tried(behind.graph, places, goal, stands)

  claim predicts(whole, targets, behind.indexes[goal], stands)

  prove every trial: Trial {
    every extended: Graph {
      every rulings: List<Ruling> {
        if trial.rebutted == places
            and trial.is_of(behind.graph)
            and adds_rebuttals(whole, targets, extended)
            and is_correct(extended, rulings) {
          has_verdict(rulings, behind.indexes[goal], :stands)
            == has_verdict(trial.rulings, goal, :stands)
        }
      }
    }
  } by {
    excerpt.same_verdict(
      whole,
      behind,
      trial,
      Trial { rebutted: targets, graph: extended, rulings },
      goal,
    )
  }
}

proof fn taking_one_back(attacks: Graph, plan: [Size], at: Size, before: Graph, after: Graph) {
  require rebuts_in_order(attacks, plan, before), at < plan.size
  require after.attackers.size == before.attackers.size
  require every to in 0..after.attackers.size {
    every from in 0..after.attackers.size {
      after.attackers[to].has(from)
        == (before.attackers[to].has(from) and from != attacks.attackers.size + at)
    }
  }

  claim adds_rebuttals(attacks, plan[..at] + plan[at + 1..], after)
}

// "Nothing can rescue it" is true of a claim that attacks itself.
pub proof fn self_attack_is_hopeless(attacks: Graph, rebutted: [Size], goal: Size) {
  require goal < attacks.attackers.size, attacks.attackers[goal].has(goal)

  claim predicts(attacks, rebutted, goal, false)
}
