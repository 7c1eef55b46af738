// Why one trial of some rebuttals on an excerpt says what they'd do to the whole map.
part of excerpt

// The same claims of the excerpt are rebutted in it and in the whole.
pub spec fn Excerpt.rebuts_alike(self, places: [Size], rebutted: [Size]) -> Bool {
  every place in 0..@indexes.size { places.has(place) == rebutted.has(@indexes[place]) }
}

// A graph with some rebuttals added, and its verdicts.
pub spec data Trial { rebutted: List<Size>, graph: Graph, rulings: List<Ruling> }

pub spec fn Trial.is_of(self, attacks: Graph) -> Bool {
  adds_rebuttals(attacks, @rebutted, @graph) and is_correct(@graph, @rulings)
}

// These rebuttals have been entered and judged in some way, and `stands` is how the goal came out.
pub spec fn was_tried(attacks: Graph, rebutted: [Size], goal: Int, stands: Bool) -> Bool {
  any trial: Trial {
    trial.rebutted == rebutted
      and trial.is_of(attacks)
      and has_verdict(trial.rulings, goal, :stands) == stands
  }
}

pub proof fn record_trial(attacks: Graph, trial: Trial, goal: Size) {
  require trial.is_of(attacks)

  claim was_tried(attacks, trial.rebutted, goal, has_verdict(trial.rulings, goal, :stands))
}

pub proof fn one_trial_is_enough(
  whole: Graph,
  behind: Excerpt,
  places: [Size],
  targets: [Size],
  goal: Size,
  stands: Bool,
) {
  require behind.is_of(whole), goal < behind.indexes.size, targets.size == places.size
  require every at in 0..places.size {
    places[at] < behind.indexes.size and targets[at] == behind.indexes[places[at]]
  }

  require was_tried(behind.graph, places, goal, stands)

  claim predicts(whole, targets, behind.indexes[goal], stands)

  prove every trial: Trial {
    every extended: Graph {
      every rulings: List<Ruling> {
        if trial.rebutted == places
            and trial.is_of(behind.graph)
            and adds_rebuttals(whole, targets, extended)
            and is_correct(extended, rulings) {
          has_verdict(rulings, behind.indexes[goal], :stands)
            == has_verdict(trial.rulings, goal, :stands)
        }
      }
    }
  } by {
    same_verdict(whole, behind, trial, Trial { rebutted: targets, graph: extended, rulings }, goal)
  }
}

pub proof fn same_verdict(whole: Graph, behind: Excerpt, small: Trial, large: Trial, place: Size) {
  require behind.is_of(whole), small.is_of(behind.graph), large.is_of(whole)
  require behind.rebuts_alike(small.rebutted, large.rebutted), place < behind.indexes.size

  claim small.rulings[place].verdict == large.rulings[behind.indexes[place]].verdict

  settled_in_excerpt(whole, behind, small, large, place)
  settled_in_whole(whole, behind, small, large, place)
}

proof fn settled_in_excerpt(
  whole: Graph,
  behind: Excerpt,
  small: Trial,
  large: Trial,
  place: Size,
) {
  require behind.is_of(whole), small.is_of(behind.graph), large.is_of(whole)
  require behind.rebuts_alike(small.rebutted, large.rebutted), place < behind.indexes.size
  decreases small.rulings[place].step

  claim small.rulings[place].verdict is :undecided
    or small.rulings[place].verdict == large.rulings[behind.indexes[place]].verdict

  rebutted_claim_falls(behind.graph, small, place)
  rebutted_claim_falls(whole, large, behind.indexes[place])
  prove every from in 0..behind.indexes.size {
    if small.rulings[from].step < small.rulings[place].step {
      small.rulings[from].verdict is :undecided
        or small.rulings[from].verdict == large.rulings[behind.indexes[from]].verdict
    }
  } by {
    if small.rulings[from].step < small.rulings[place].step {
      settled_in_excerpt(whole, behind, small, large, from)
    }
  }
}

proof fn settled_in_whole(whole: Graph, behind: Excerpt, small: Trial, large: Trial, place: Size) {
  require behind.is_of(whole), small.is_of(behind.graph), large.is_of(whole)
  require behind.rebuts_alike(small.rebutted, large.rebutted), place < behind.indexes.size
  decreases large.rulings[behind.indexes[place]].step

  claim large.rulings[behind.indexes[place]].verdict is :undecided
    or small.rulings[place].verdict == large.rulings[behind.indexes[place]].verdict

  rebutted_claim_falls(behind.graph, small, place)
  rebutted_claim_falls(whole, large, behind.indexes[place])
  prove every from in 0..behind.indexes.size {
    if large.rulings[behind.indexes[from]].step < large.rulings[behind.indexes[place]].step {
      large.rulings[behind.indexes[from]].verdict is :undecided
        or small.rulings[from].verdict == large.rulings[behind.indexes[from]].verdict
    }
  } by {
    if large.rulings[behind.indexes[from]].step < large.rulings[behind.indexes[place]].step {
      settled_in_whole(whole, behind, small, large, from)
    }
  }
}

// Any other claim has the attackers that it had.
pub proof fn rebutted_claim_falls(attacks: Graph, trial: Trial, index: Size) {
  require trial.is_of(attacks), index < attacks.attackers.size

  claim if trial.rebutted.has(index) {
    has_verdict(trial.rulings, index, :falls)
  } else {
    (every attacker in trial.graph.attackers[index] { attacks.attackers[index].has(attacker) })
      and every attacker in attacks.attackers[index] { trial.graph.attackers[index].has(attacker) }
  }

  prove every added in attacks.attackers.size..trial.rulings.size {
    has_verdict(trial.rulings, added, :stands)
  }
}
