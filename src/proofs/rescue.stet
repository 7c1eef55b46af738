// Why the search for a rescue can skip some claims, and trust one trial of each of the others.
part of rescue

proof fn one_trial_is_enough(
  attacks: Graph,
  target: Size,
  tried: Graph,
  found: [Ruling],
  goal: Size,
) {
  require adds_rebuttal(attacks, target, tried), is_correct(tried, found)

  claim predicts(attacks, target, goal, has_verdict(found, goal, :stands))

  prove every extended: Graph {
    every rulings: List<Ruling> {
      if adds_rebuttal(attacks, target, extended) and is_correct(extended, rulings) {
        has_verdict(rulings, goal, :stands) == has_verdict(found, goal, :stands)
      }
    }
  } by {
    verdicts.verdicts_are_unique(tried, found, extended, rulings)
  }
}

proof fn skipped_target_is_no_help(
  map: Judged,
  region: [Bool],
  target: Size,
  obstacle: Size,
  goal: Size,
) {
  require is_closed(map.graph, region), target < region.size, goal < region.size
  require not region[target] or has_verdict(map.rulings, target, :falls)
  require map.graph.attackers[goal].has(obstacle), region[obstacle]
  require not has_verdict(map.rulings, obstacle, :falls)

  claim predicts(map.graph, target, goal, false)

  prove every extended: Graph {
    every rulings: List<Ruling> {
      if adds_rebuttal(map.graph, target, extended) and is_correct(extended, rulings) {
        not has_verdict(rulings, goal, :stands)
      }
    }
  } by {
    settles_nothing_new(map, region, target, extended, rulings, obstacle)
  }
}

// A rebuttal that's outside a closed region, or aimed at a fallen claim, settles nothing new there.
proof fn settles_nothing_new(
  map: Judged,
  region: [Bool],
  target: Size,
  extended: Graph,
  rulings: [Ruling],
  index: Size,
) {
  require is_closed(map.graph, region), adds_rebuttal(map.graph, target, extended)
  require not region[target] or has_verdict(map.rulings, target, :falls)
  require is_correct(extended, rulings), index < region.size, region[index]
  decreases rulings[index].step

  claim rulings[index].verdict is :undecided or map.rulings[index].verdict == rulings[index].verdict

  prove has_verdict(rulings, region.size, :stands)
  prove every attacker in map.graph.attackers[index] { extended.attackers[index].has(attacker) }
  prove every attacker in map.graph.attackers[index] {
    if rulings[attacker].step < rulings[index].step {
      rulings[attacker].verdict is :undecided
        or map.rulings[attacker].verdict == rulings[attacker].verdict
    }
  } by {
    settles_nothing_new(map, region, target, extended, rulings, attacker)
  }
}
