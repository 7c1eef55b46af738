// Why the search for a rescue can skip some claims, and trust one trial of each of the others.
part of rescue

proof fn one_trial_is_enough(
  whole: Graph,
  behind: Excerpt,
  rebutted: Size,
  tried: Graph,
  found: [Ruling],
  place: Size,
) {
  require behind.is_of(whole), place < behind.indexes.size
  require adds_rebuttal(behind.graph, rebutted, tried), is_correct(tried, found)

  spec target = behind.indexes[rebutted]

  claim predicts(whole, target, behind.indexes[place], has_verdict(found, place, :stands))

  prove every extended: Graph {
    every rulings: List<Ruling> {
      if adds_rebuttal(whole, target, extended) and is_correct(extended, rulings) {
        has_verdict(rulings, behind.indexes[place], :stands) == has_verdict(found, place, :stands)
      }
    }
  } by {
    excerpt.same_verdict(
      whole,
      behind,
      Trial { rebutted: [rebutted], graph: tried, rulings: found },
      Trial { rebutted: [target], graph: extended, rulings },
      place,
    )
  }
}

proof fn skipped_target_is_no_help(
  map: Judged,
  region: Set<Size>,
  target: Size,
  obstacle: Size,
  goal: Size,
) {
  require is_closed(map.graph, region), target < map.rulings.size, goal < map.rulings.size
  require not region.has(target) or has_verdict(map.rulings, target, :falls)
  require map.graph.attackers[goal].has(obstacle), region.has(obstacle)
  require not has_verdict(map.rulings, obstacle, :falls)

  claim predicts(map.graph, target, goal, false)

  prove every extended: Graph {
    every rulings: List<Ruling> {
      if adds_rebuttal(map.graph, target, extended) and is_correct(extended, rulings) {
        not has_verdict(rulings, goal, :stands)
      }
    }
  } by {
    settles_nothing_new(map, region, target, extended, rulings, obstacle)
  }
}

// A rebuttal that's outside a closed region, or aimed at a fallen claim, settles nothing new there.
proof fn settles_nothing_new(
  map: Judged,
  region: Set<Size>,
  target: Size,
  extended: Graph,
  rulings: [Ruling],
  index: Size,
) {
  require is_closed(map.graph, region), adds_rebuttal(map.graph, target, extended)
  require not region.has(target) or has_verdict(map.rulings, target, :falls)
  require is_correct(extended, rulings), region.has(index)
  decreases rulings[index].step

  claim rulings[index].verdict is :undecided or map.rulings[index].verdict == rulings[index].verdict

  prove has_verdict(rulings, map.rulings.size, :stands)
  prove every attacker in map.graph.attackers[index] { extended.attackers[index].has(attacker) }
  prove every attacker in map.graph.attackers[index] {
    if rulings[attacker].step < rulings[index].step {
      rulings[attacker].verdict is :undecided
        or map.rulings[attacker].verdict == rulings[attacker].verdict
    }
  } by {
    settles_nothing_new(map, region, target, extended, rulings, attacker)
  }
}
