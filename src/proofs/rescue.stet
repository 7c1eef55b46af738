// Why the search for a rescue can skip some claims.
part of rescue

proof fn skipped_target_is_no_help(
  map: Judged,
  region: Set<Size>,
  target: Size,
  obstacle: Size,
  goal: Size,
) {
  require is_closed(map.graph, region), target < map.rulings.size, goal < map.rulings.size
  require not region.has(target) or has_verdict(map.rulings, target, :falls)
  require map.graph.attackers[goal].has(obstacle), region.has(obstacle)
  require not has_verdict(map.rulings, obstacle, :falls)

  claim predicts(map.graph, [target], goal, false)

  prove every extended: Graph {
    every rulings: List<Ruling> {
      if adds_rebuttals(map.graph, [target], extended) and is_correct(extended, rulings) {
        not has_verdict(rulings, goal, :stands)
      }
    }
  } by {
    settles_nothing_new(map, region, target, extended, rulings, obstacle)
  }
}

// A rebuttal that's outside a closed region, or aimed at a fallen claim, settles nothing new there.
proof fn settles_nothing_new(
  map: Judged,
  region: Set<Size>,
  target: Size,
  extended: Graph,
  rulings: [Ruling],
  index: Size,
) {
  require is_closed(map.graph, region), adds_rebuttals(map.graph, [target], extended)
  require not region.has(target) or has_verdict(map.rulings, target, :falls)
  require is_correct(extended, rulings), region.has(index)
  decreases rulings[index].step

  claim rulings[index].verdict is :undecided or map.rulings[index].verdict == rulings[index].verdict

  excerpt.rebutted_claim_falls(
    map.graph,
    Trial { rebutted: [target], graph: extended, rulings },
    index,
  )
  prove every attacker in map.graph.attackers[index] { extended.attackers[index].has(attacker) }
  prove every attacker in map.graph.attackers[index] {
    if rulings[attacker].step < rulings[index].step {
      rulings[attacker].verdict is :undecided
        or map.rulings[attacker].verdict == rulings[attacker].verdict
    }
  } by {
    settles_nothing_new(map, region, target, extended, rulings, attacker)
  }
}
