// Why one trial of some rebuttals says what they'd do, however they were entered.
part of plans

proof fn one_trial_is_enough(
  attacks: Graph,
  rebutted: [Size],
  tried: Graph,
  found: [Ruling],
  goal: Size,
) {
  require adds_rebuttals(attacks, rebutted, tried), is_correct(tried, found)
  require goal < attacks.attackers.size

  claim predicts(attacks, rebutted, goal, has_verdict(found, goal, :stands))

  prove every extended: Graph {
    every rulings: List<Ruling> {
      if adds_rebuttals(attacks, rebutted, extended) and is_correct(extended, rulings) {
        has_verdict(rulings, goal, :stands) == has_verdict(found, goal, :stands)
      }
    }
  } by {
    settled_verdict_carries_over(attacks, rebutted, tried, found, extended, rulings, goal)
    settled_verdict_carries_over(attacks, rebutted, extended, rulings, tried, found, goal)
  }
}

proof fn settled_verdict_carries_over(
  attacks: Graph,
  rebutted: [Size],
  tried: Graph,
  found: [Ruling],
  other: Graph,
  others: [Ruling],
  index: Size,
) {
  require adds_rebuttals(attacks, rebutted, tried), is_correct(tried, found)
  require adds_rebuttals(attacks, rebutted, other), is_correct(other, others)
  require index < attacks.attackers.size
  decreases found[index].step

  claim found[index].verdict is :undecided or others[index].verdict == found[index].verdict

  rebutted_claim_falls(attacks, rebutted, tried, found, index)
  rebutted_claim_falls(attacks, rebutted, other, others, index)
  prove every attacker in attacks.attackers[index] {
    if found[attacker].step < found[index].step {
      found[attacker].verdict is :undecided or others[attacker].verdict == found[attacker].verdict
    }
  } by {
    if found[attacker].step < found[index].step {
      settled_verdict_carries_over(attacks, rebutted, tried, found, other, others, attacker)
    }
  }
}

// Any other claim has the attackers that it had.
proof fn rebutted_claim_falls(
  attacks: Graph,
  rebutted: [Size],
  tried: Graph,
  found: [Ruling],
  index: Size,
) {
  require adds_rebuttals(attacks, rebutted, tried), is_correct(tried, found)
  require index < attacks.attackers.size

  claim if rebutted.has(index) {
    has_verdict(found, index, :falls)
  } else {
    (every attacker in tried.attackers[index] { attacks.attackers[index].has(attacker) })
      and every attacker in attacks.attackers[index] { tried.attackers[index].has(attacker) }
  }

  prove every added in attacks.attackers.size..found.size { has_verdict(found, added, :stands) }
}

proof fn taking_one_back(attacks: Graph, plan: [Size], at: Size, before: Graph, after: Graph) {
  require rebuts_in_order(attacks, plan, before), at < plan.size
  require after.attackers.size == before.attackers.size
  require every to in 0..after.attackers.size {
    every from in 0..after.attackers.size {
      after.attackers[to].has(from)
        == (before.attackers[to].has(from) and from != attacks.attackers.size + at)
    }
  }

  claim adds_rebuttals(attacks, plan[..at] + plan[at + 1..], after)
}

// "Nothing can rescue it" is true of a claim that attacks itself.
pub proof fn self_attack_is_hopeless(attacks: Graph, rebutted: [Size], goal: Size) {
  require goal < attacks.attackers.size, attacks.attackers[goal].has(goal)

  claim predicts(attacks, rebutted, goal, false)
}
