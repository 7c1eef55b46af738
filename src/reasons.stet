// Explains verdicts, by following them back to unchallenged claims or to a circle.
import ./judged { Judged }
import ./verdicts { has_verdict }

// Returns the attackers that a claim's verdict rests on.
pub fn grounds(map: Judged, index: Size) -> List<Size> {
  require index < map.rulings.size

  claim every ground in result { map.graph.attackers[index].has(ground) }
  claim match map.rulings[index].verdict {
    :stands => result == map.graph.attackers[index]
      and every ground in result { has_verdict(map.rulings, ground, :falls) }
    :falls => result.size == 1 and has_verdict(map.rulings, result[0], :stands)
    :undecided => result.size > 0
      and every ground in result { has_verdict(map.rulings, ground, :undecided) }
  }

  // Each step back is to an earlier ruling, so the reasons for a settled verdict are never
  // circular.
  claim if map.rulings[index].verdict is not :undecided {
    every ground in result { map.rulings[ground].step < map.rulings[index].step }
  }

  attackers = map.graph.attackers[index]
  match map.verdict(index) {
    :stands => attackers
    :falls => {
      // An attacker that was upheld later may stand only because this claim fell.
      standing = map.attackers_that(:stands, index)
      [
        standing.min_by(attacker => map.rulings[attacker].step)
          else panic("a standing claim felled it"),
      ]
    }
    :undecided => map.attackers_that(:undecided, index)
  }
}

// Returns the claim, followed by every claim that its verdict rests on, each of them once.
pub fn chain(map: Judged, index: Size) -> List<Size> {
  var seen = Set<Size>(), stack: List<Size> = [index]
  while stack.pop() is some(next) {
    if seen.has(next) { continue }
    seen.add(next)
    stack.extend(grounds(map, next).reversed())
  }

  seen.keys()
}

// Returns one link of a chain, such as "falls because #4 attacks it and stands".
pub fn explain(map: Judged, index: Size) -> Text {
  causes = grounds(map, index)
  names = map.debate.labels(causes)
  verdict = map.verdict(index)
  reason = match (verdict, causes.size) {
    (:stands, 0) => "nobody has challenged it"
    (:stands, 1) => "its only attacker, {names}, falls"
    (:stands, _) => "all its attackers fall: {names}"
    (:falls, _) => {
      others = map.attackers_that(:stands, index).filter(attacker => not causes.has(attacker))
      aside = if others.is_empty() { "" } else { " (likewise {map.debate.labels(others)})" }
      "{names} attacks it and stands{aside}"
    }
    (:undecided, 1) => "no attacker stands, but {names} is undecided"
    (:undecided, _) => "no attacker stands, but {names} are undecided"
  }

  "{verdict.verb} because {reason}"
}

// Returns a circle that keeps this claim undecided, in which each claim attacks the next.
fn circle(map: Judged, index: Size) -> List<Size> {
  require map.verdict(index) is :undecided

  var seen = Set<Size>(), at = index
  while not seen.has(at) {
    seen.add(at)
    at = grounds(map, at)[0]
  }

  path = seen.keys()
  start = path.find(at) else panic("the walk ends at a claim that it has seen")
  path[start..].reversed()
}

// Names the circle behind an undecided claim. Returns none for a claim that's settled.
pub fn explain_circle(map: Judged, index: Size) -> Text? {
  if map.verdict(index) is not :undecided { return none }
  names = circle(map, index).map(member => map.debate.label(member))
  "Nothing outside settles the circle {names.join(" → ")} → {names[0]}."
}
