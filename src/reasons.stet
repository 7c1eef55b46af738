// Explains verdicts, by following them back to unchallenged claims or to a circle.
import ./judged { Judged }
import ./verdicts { has_verdict }

// Returns the attackers that a claim's verdict rests on.
pub fn grounds(map: Judged, index: Size) -> List<Size> {
  require index < map.rulings.size

  claim every ground in result { map.graph.attackers[index].has(ground) }
  claim match map.rulings[index].verdict {
    :stands => result == map.graph.attackers[index]
      and every ground in result { has_verdict(map.rulings, ground, :falls) }
    :falls => result.size == 1 and has_verdict(map.rulings, result[0], :stands)
    :undecided => result.size > 0
      and every ground in result { has_verdict(map.rulings, ground, :undecided) }
  }

  // Each step back is to an earlier ruling, so the reasons for a settled verdict are never
  // circular.
  claim if map.rulings[index].verdict is not :undecided {
    every ground in result { map.rulings[ground].step < map.rulings[index].step }
  }

  // A fall is put down to the attacker that was settled first, and no undecided attacker is left
  // out.
  claim every attacker in map.graph.attackers[index] {
    match map.rulings[index].verdict {
      :stands => true
      :falls => if has_verdict(map.rulings, attacker, :stands) {
        map.rulings[result[0]].step <= map.rulings[attacker].step
      }
      :undecided => result.has(attacker) == has_verdict(map.rulings, attacker, :undecided)
    }
  }

  attackers = map.graph.attackers[index]
  match map.verdict(index) {
    :stands => attackers
    :falls => {
      // An attacker that was upheld later may stand only because this claim fell.
      standing = map.attackers_that(:stands, index)
      [
        standing.min_by(attacker => map.rulings[attacker].step)
          else panic("a standing claim felled it"),
      ]
    }
    :undecided => map.attackers_that(:undecided, index)
  }
}

// Returns the claim, followed by every claim that its verdict rests on, each of them once.
pub fn chain(map: Judged, index: Size) -> List<Size> {
  require index < map.rulings.size

  claim result.first() == some(index) and result.all_distinct(link => link)
  claim every link in result { link < map.rulings.size and is_supported(map, link, result) }

  var seen = Set<Size>(), stack: List<Size> = [index]
  while stack.pop() is some(next) {
    invariant if seen.is_empty() { stack == [index] } else { seen.keys()[0] == index }
    invariant every link in stack { link < map.rulings.size }
    invariant every link in seen {
      link < map.rulings.size and is_supported(map, link, seen.keys() + stack)
    }

    if seen.has(next) { continue }
    seen.add(next)
    stack.extend(grounds(map, next).reversed())
  }

  seen.keys()
}

// The chain has the attackers that this claim's verdict needs. Those of a settled claim were
// settled before it, so following them ends at claims that nobody has challenged.
pub spec fn is_supported(map: Judged, index: Size, links: [Size]) -> Bool {
  index < map.rulings.size and match map.rulings[index].verdict {
    :stands => every attacker in map.graph.attackers[index] { links.has(attacker) }
    :falls => any attacker in map.graph.attackers[index] {
      links.has(attacker)
        and has_verdict(map.rulings, attacker, :stands)
        and map.rulings[attacker].step < map.rulings[index].step
    }
    :undecided => every attacker in map.graph.attackers[index] {
      if has_verdict(map.rulings, attacker, :undecided) { links.has(attacker) }
    }
  }
}

// Returns one link of a chain, such as "falls because #4 attacks it and stands".
pub fn explain(map: Judged, index: Size) -> Text {
  causes = grounds(map, index)
  names = map.debate.labels(causes)
  verdict = map.verdict(index)
  reason = match (verdict, causes.size) {
    (:stands, 0) => "nobody has challenged it"
    (:stands, 1) => "its only attacker, {names}, falls"
    (:stands, _) => "all its attackers fall: {names}"
    (:falls, _) => {
      others = map.attackers_that(:stands, index).filter(attacker => not causes.has(attacker))
      aside = if others.is_empty() { "" } else { " (likewise {map.debate.labels(others)})" }
      "{names} attacks it and stands{aside}"
    }
    (:undecided, 1) => "no attacker stands, but {names} is undecided"
    (:undecided, _) => "no attacker stands, but {names} are undecided"
  }

  "{verdict.verb} because {reason}"
}

// Returns a circle that keeps this claim undecided, in which each claim attacks the next.
fn circle(map: Judged, index: Size) -> List<Size> {
  require map.verdict(index) is :undecided

  claim result.size > 0 and result.all_distinct(member => member)
  claim every member in result { has_verdict(map.rulings, member, :undecided) }
  claim every place in 1..result.size { map.graph.attackers[result[place]].has(result[place - 1]) }
  claim map.graph.attackers[result[0]].has(result[result.size - 1])

  var seen = Set<Size>(), at = index
  while not seen.has(at) {
    invariant is_undecided_path(map, seen.keys() + [at])

    seen.add(at)
    at = grounds(map, at)[0]
  }

  path = seen.keys()
  start = path.find(at) else panic("the walk ends at a claim that it has seen")
  path[start..].reversed()
}

// Each claim is undecided, and is attacked by the next.
spec fn is_undecided_path(map: Judged, path: [Size]) -> Bool {
  every place in 0..path.size {
    has_verdict(map.rulings, path[place], :undecided)
      and if place + 1 < path.size { map.graph.attackers[path[place]].has(path[place + 1]) }
  }
}

// Names the circle behind an undecided claim. Returns none for a claim that's settled.
pub fn explain_circle(map: Judged, index: Size) -> Text? {
  if map.verdict(index) is not :undecided { return none }
  names = circle(map, index).map(member => map.debate.label(member))
  "Nothing outside settles the circle {names.join(" → ")} → {names[0]}."
}
