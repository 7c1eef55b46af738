// The terms that describe the judge's loops, and the proof that only one set of verdicts is
// correct.
part of verdicts

spec fn first_have_fallen(attackers: [Size], rulings: [Ruling], count: Int) -> Bool {
  count <= attackers.size and every at in 0..count { has_verdict(rulings, attackers[at], :falls) }
}

// The claim should stand, but hasn't been ruled on yet.
spec fn is_ready(graph: Graph, rulings: [Ruling], index: Int) -> Bool {
  has_verdict(rulings, index, :undecided)
    and index < graph.attackers.size
    and every attacker in graph.attackers[index] { has_verdict(rulings, attacker, :falls) }
}

spec fn has_felled_targets(graph: Graph, rulings: [Ruling], index: Int) -> Bool {
  if has_verdict(rulings, index, :stands) and index < graph.targets.size {
    every target in graph.targets[index] { has_verdict(rulings, target, :falls) }
  }
}

// The winner now stands, and the only other change is that some of its targets have fallen.
spec fn settles_around(
  graph: Graph,
  winner: Size,
  step: Int,
  before: [Ruling],
  after: [Ruling],
) -> Bool {
  before.size == after.size
    and winner < graph.targets.size
    and has_verdict(after, winner, :stands)
    and after[winner].step == step
    and every index in 0..after.size {
      index == winner
        or after[index] == before[index]
        or (before[index].verdict is :undecided
          and after[index].verdict is :falls
          and after[index].step == step + 1
          and graph.targets[winner].has(index))
    }
}

spec fn queues_targets_of_fallen(
  graph: Graph,
  before: [Ruling],
  after: [Ruling],
  old_queue: [Size],
  queue: [Size],
) -> Bool {
  old_queue.size <= queue.size
    and (every at in 0..old_queue.size { queue[at] == old_queue[at] })
    and every index in 0..graph.targets.size {
      if has_verdict(after, index, :falls) and not has_verdict(before, index, :falls) {
        every target in graph.targets[index] {
          any at in old_queue.size..queue.size { queue[at] == target }
        }
      }
    }
}

// The verdicts depend only on who attacks whom, and not on the order that the attacks are listed
// in.
pub proof fn verdicts_are_unique(graph: Graph, rulings: [Ruling], other: Graph, others: [Ruling]) {
  require is_correct(graph, rulings), is_correct(other, others), has_same_attacks(graph, other)

  claim every index in 0..rulings.size { rulings[index].verdict == others[index].verdict } by {
    settled_verdict_is_forced(graph, rulings, other, others, index)

    // The same holds the other way round, so they also leave the same claims undecided.
    settled_verdict_is_forced(other, others, graph, rulings, index)
  }
}

pub spec fn has_same_attacks(graph: Graph, other: Graph) -> Bool {
  graph.attackers.size == other.attackers.size and every to in 0..graph.attackers.size {
    every from in 0..graph.attackers.size {
      graph.attackers[to].has(from) == other.attackers[to].has(from)
    }
  }
}

proof fn settled_verdict_is_forced(
  graph: Graph,
  rulings: [Ruling],
  other: Graph,
  others: [Ruling],
  index: Size,
) {
  require is_correct(graph, rulings), is_correct(other, others), has_same_attacks(graph, other)
  require index < rulings.size
  decreases rulings[index].step

  claim rulings[index].verdict is :undecided or others[index].verdict == rulings[index].verdict

  prove every attacker in graph.attackers[index] {
    if rulings[attacker].step < rulings[index].step {
      rulings[attacker].verdict is :undecided
        or others[attacker].verdict == rulings[attacker].verdict
    }
  } by {
    if rulings[attacker].step < rulings[index].step {
      settled_verdict_is_forced(graph, rulings, other, others, attacker)
    }
  }
}
