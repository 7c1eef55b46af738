// Some claims of a map, and all that's behind them. No other claim bears on their verdicts, so
// rebuttals are tried on an excerpt, in a time that doesn't depend on the rest of the map.
part proofs/excerpt

import ./graph { Graph, adds_rebuttals }
import ./verdicts { Ruling, has_verdict, is_correct, predicts }

// In `graph`, a claim is known by its place in `indexes`. Claims keep their order, and so do each
// one's attackers.
pub type Excerpt {
  pub readonly graph: Graph,
  pub readonly indexes: List<Size>,
  places: Map<Size, Size>,
}
  claim @graph.attackers.size == @indexes.size
  claim every place in 0..@indexes.size { @places.get(@indexes[place]) == some(place) }
  claim every index, place in @places { place < @indexes.size and @indexes[place] == index }

// Each of its claims has just the attackers that it has in the whole.
pub spec fn Excerpt.is_of(self, whole: Graph) -> Bool {
  every to in 0..@indexes.size {
    @indexes[to] < whole.attackers.size
      and (every attacker in whole.attackers[@indexes[to]] { @indexes.has(attacker) })
      and every from in 0..@indexes.size {
        @graph.attackers[to].has(from) == whole.attackers[@indexes[to]].has(@indexes[from])
      }
  }
}

pub fn Excerpt.behind(whole: Graph, goals: [Size]) -> Excerpt {
  require goals.all(goal => goal < whole.size())

  claim result.is_of(whole)

  indexes = whole.upstream_of(goals).keys().sorted()
  places = places_of(indexes)
  var attacks = Graph.new(indexes.size)
  for target, index in indexes {
    invariant every to in 0..indexes.size {
      every from in 0..indexes.size {
        attacks.attackers[to].has(from)
          == (to < target and whole.attackers[indexes[to]].has(indexes[from]))
      }
    }

    attackers = whole.attackers[index].map(attacker => places[attacker])
    prove every from in 0..indexes.size {
      attackers.has(from) == whole.attackers[index].has(indexes[from])
    }

    attacks.add_attackers(target, attackers)
  }

  Excerpt { graph: attacks, indexes, places }
}

fn places_of(indexes: [Size]) -> Map<Size, Size> {
  proved require indexes.all_distinct(index => index)

  claim every place in 0..indexes.size { result.get(indexes[place]) == some(place) }
  claim every index, place in result { place < indexes.size and indexes[place] == index }

  var places = Map<Size, Size>()
  for place, index in indexes { places[index] = place }

  places
}

pub fn Excerpt.place(self, index: Size) -> Size {
  claim result < @indexes.size and @indexes[result] == index

  @places[index]
}

pub fn Excerpt.in_whole(self, places: [Size]) -> List<Size> { places.map(place => @indexes[place]) }
