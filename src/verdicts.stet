// Works out which claims stand, fall or remain undecided. In the theory of argumentation, this is
// the grounded labeling.
part proofs/verdicts

import ./graph { Graph, adds_rebuttals }

pub table Verdict | mark: Str | verb: Str      | adjective: Str {
  stands          | "✓"       | "stands"       | "standing"
  falls           | "✗"       | "falls"        | "fallen"
  undecided       | "?"       | "is undecided" | "undecided"
}

// `step` says when the claim was settled. It means nothing for one that's undecided.
pub data Ruling { verdict: Verdict, step: Size }

// The claim stands exactly when all its attackers have fallen, and falls exactly when one stands.
pub spec fn obeys_rules(attackers: [Size], rulings: [Ruling], verdict: Verdict) -> Bool {
  (verdict is :stands) == (every attacker in attackers { has_verdict(rulings, attacker, :falls) })
    and (verdict is :falls)
      == (any attacker in attackers { has_verdict(rulings, attacker, :stands) })
}

// The ruling follows from earlier ones, so it can't rest on itself.
pub spec fn is_founded(attackers: [Size], rulings: [Ruling], ruling: Ruling) -> Bool {
  match ruling.verdict {
    :stands => every attacker in attackers {
      has_verdict(rulings, attacker, :falls) and rulings[attacker].step < ruling.step
    }
    :falls => any attacker in attackers {
      has_verdict(rulings, attacker, :stands) and rulings[attacker].step < ruling.step
    }
    :undecided => true
  }
}

pub spec fn has_verdict(rulings: [Ruling], index: Int, verdict: Verdict) -> Bool {
  0 <= index < rulings.size and rulings[index].verdict == verdict
}

pub spec fn is_correct(graph: Graph, rulings: [Ruling]) -> Bool {
  rulings.size == graph.attackers.size
    and (every index in 0..rulings.size {
      obeys_rules(graph.attackers[index], rulings, rulings[index].verdict)
    })
    and all_founded(graph, rulings)
}

pub spec fn all_founded(graph: Graph, rulings: [Ruling]) -> Bool {
  rulings.size == graph.attackers.size and every index in 0..rulings.size {
    is_founded(graph.attackers[index], rulings, rulings[index])
  }
}

// However the map is judged once these claims are rebutted, `stands` says whether the goal stands.
pub spec fn predicts(attacks: Graph, rebutted: [Size], goal: Int, stands: Bool) -> Bool {
  every extended: Graph {
    every rulings: List<Ruling> {
      if adds_rebuttals(attacks, rebutted, extended) and is_correct(extended, rulings) {
        has_verdict(rulings, goal, :stands) == stands
      }
    }
  }
}

// Returns a ruling for each claim, beginning with those that nobody has challenged. The time is
// linear in the number of claims and attacks.
pub fn judge(graph: Graph) -> List<Ruling> {
  claim is_correct(graph, result)

  size = graph.size()
  var rulings = List.filled(size, Ruling { verdict: :undecided, step: 0 })
  var step: Size = 0

  // For each claim, how many attackers at the front of its list are known to have fallen.
  var cleared = List.filled(size, Size(0))

  // A claim is looked at once at the start, and again whenever one of its attackers falls.
  var queue = List.filled_by(size, index => Size(index)), next: Size = 0
  while next < queue.size {
    // Nothing is ever assumed, which is why a circle is left undecided.
    invariant all_founded(graph, rulings)
    invariant every index in 0..size { has_felled_targets(graph, rulings, index) }
    invariant every index in 0..size {
      first_have_fallen(graph.attackers[index], rulings, cleared[index])
    }

    invariant every index in 0..size {
      if is_ready(graph, rulings, index) {
        any at in next..queue.size { queue[at] == index }
      }
    }

    candidate = queue[next]
    next += 1
    if rulings[candidate].verdict is not :undecided { continue }

    attackers = graph.attackers[candidate]
    cleared[candidate] = skip_fallen(attackers, rulings, cleared[candidate])
    if cleared[candidate] == attackers.size {
      uphold(graph, candidate, step, edit rulings, edit queue)
      step += 2
    }
  }

  rulings
}

// Rules that the winner stands, fells its targets, and queues the claims that those attack.
fn uphold(
  graph: Graph,
  winner: Size,
  step: Size,
  edit rulings: List<Ruling>,
  edit queue: List<Size>,
) {
  proved require rulings.size == graph.size(), winner < rulings.size
  proved require is_ready(graph, rulings, winner), all_founded(graph, rulings)
  proved require every ruling in rulings { ruling.verdict is :undecided or ruling.step < step }

  claim rulings.size == old rulings.size and all_founded(graph, rulings)
  claim every target in graph.targets[winner] { has_verdict(rulings, target, :falls) }
  claim settles_around(graph, winner, step, old rulings, rulings)
  claim queues_targets_of_fallen(graph, old rulings, rulings, old queue, queue)

  rulings[winner] = Ruling { verdict: :stands, step }
  for target in graph.targets[winner] {
    invariant settles_around(graph, winner, step, old rulings, rulings)

    if rulings[target].verdict is :undecided {
      rulings[target] = Ruling { verdict: :falls, step: step + 1 }
      queue.extend(graph.targets[target])
    }
  }
}

// Returns the position of the first attacker from `start` on that hasn't fallen, or else the end.
fn skip_fallen(attackers: [Size], rulings: [Ruling], start: Size) -> Size {
  proved require first_have_fallen(attackers, rulings, start)

  claim first_have_fallen(attackers, rulings, result)
  claim result == attackers.size or not has_verdict(rulings, attackers[result], :falls)

  var at = start
  while at < attackers.size and rulings[attackers[at]].verdict is :falls { at += 1 }

  at
}
