// Small graphs for tests, and a slow judge that's written from the words of SPEC.md.
import ./graph { Graph }
import ./verdicts { Verdict }

// With few claims, generated attacks often form circles.
pub const small_size = 7
pub type SmallIndex = Int where 0 <= it < small_size

// Each attack is an attacker and its target.
pub fn graph_of(size: Size, attacks: [(Size, Size)]) -> Graph {
  var built = Graph.new(size)
  for (attacker, target) in attacks { built.add_attack(attacker, target) }
  built
}

pub fn widened(attacks: [(SmallIndex, SmallIndex)]) -> List<(Size, Size)> {
  attacks.map(((attacker, target)) => (Size(attacker), Size(target)))
}

pub fn slow_rescues(size: Size, attacks: [(Size, Size)], plan: [Size], goal: Size) -> Bool {
  slow_verdicts(size + 1, attacks + plan.map(target => (size, target)))[goal] is :stands
}

// Tries every set of the candidates, and returns the smallest that rescue the goal, lowest first.
pub fn slow_shortest_plans(
  size: Size,
  attacks: [(Size, Size)],
  candidates: [Size],
  goal: Size,
) -> List<List<Size>> {
  for count in 0..=candidates.size {
    plans = sets_of(count, candidates).filter(plan => slow_rescues(size, attacks, plan, goal))
    if not plans.is_empty() { return plans.sorted() }
  }

  []
}

fn sets_of(count: Size, items: [Size]) -> List<List<Size>> {
  if count == 0 { return [[]] }
  last = items.last() else return []
  rest = items[..items.size - 1]
  sets_of(count, rest) + sets_of(count - 1, rest).map(set => set + [last])
}

pub fn slow_verdicts(size: Size, attacks: [(Size, Size)]) -> List<Verdict> {
  var marks = List.filled(size, Verdict.undecided)
  for _ in 0..size {
    for index in 0..size {
      against = attacks.filter(attack => attack.1 == index).map(attack => marks[attack.0])
      if against.all(mark => mark is :falls) { marks[index] = :stands }
      if against.any(mark => mark is :stands) { marks[index] = :falls }
    }
  }

  marks
}
