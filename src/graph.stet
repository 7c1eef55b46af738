// Who attacks whom, and nothing else. Claims are known here only by their indexes.
import graph as graphs

pub type Graph { pub readonly attackers: List<List<Size>>, pub readonly targets: List<List<Size>> }
  claim @attackers.size == @targets.size

  // Each attack is listed at both of its ends.
  claim mirrors(@attackers, @targets) and mirrors(@targets, @attackers)

spec fn mirrors(forward: [List<Size>], backward: [List<Size>]) -> Bool {
  every from in 0..forward.size {
    every to in forward[from] { to < backward.size and backward[to].has(from) }
  }
}

// Returns a graph of `size` claims, with no attacks.
pub fn Graph.new(size: Size) -> Graph {
  claim result.size() == size
  claim every index in 0..size { result.attackers[index].is_empty() }

  Graph { attackers: List.filled(size, List<Size>()), targets: List.filled(size, List<Size>()) }
}

pub fn Graph.size(self) -> Size { @attackers.size }

// An attack that's added twice counts once.
pub fn Graph.add_attack(edit self, attacker: Size, target: Size) {
  require attacker < @size(), target < @size()

  claim @size() == old @size()
  claim every to in 0..@size() {
    every from in 0..@size() {
      @attackers[to].has(from)
        == ((old @attackers)[to].has(from) or (from == attacker and to == target))
    }
  }

  if @targets[attacker].has(target) { return }
  @targets[attacker].push(target)
  @attackers[target].push(attacker)
}

pub fn Graph.add_attacks(edit self, attacker: Size, targets: [Size]) {
  claim @size() == old @size()
  claim every to in 0..@size() {
    every from in 0..@size() {
      @attackers[to].has(from)
        == ((old @attackers)[to].has(from) or (from == attacker and targets.has(to)))
    }
  }

  for target in targets { @add_attack(attacker, target) }
}

pub fn Graph.add_attackers(edit self, target: Size, attackers: [Size]) {
  claim @size() == old @size()
  claim every to in 0..@size() {
    every from in 0..@size() {
      @attackers[to].has(from)
        == ((old @attackers)[to].has(from) or (to == target and attackers.has(from)))
    }
  }

  for attacker in attackers { @add_attack(attacker, target) }
}

pub fn Graph.remove_attack(edit self, attacker: Size, target: Size) {
  require attacker < @size(), target < @size()

  claim @size() == old @size()
  claim every to in 0..@size() {
    every from in 0..@size() {
      @attackers[to].has(from)
        == ((old @attackers)[to].has(from) and not (from == attacker and to == target))
    }
  }

  @targets[attacker].retain(other => other != target)
  @attackers[target].retain(other => other != attacker)
}

// `extended` is `graph` with more claims, which aren't attacked. Between them, they attack just
// those that are `rebutted`.
pub spec fn adds_rebuttals(graph: Graph, rebutted: [Size], extended: Graph) -> Bool {
  (size, total) = (graph.attackers.size, extended.attackers.size)
  size <= total
    and (every added in size..total {
      every from in 0..total { not extended.attackers[added].has(from) }
    })
    and every to in 0..size {
      (any added in size..total { extended.attackers[to].has(added) }) == rebutted.has(to)
        and every from in 0..size {
          extended.attackers[to].has(from) == graph.attackers[to].has(from)
        }
    }
}

// The rebuttal of `rebutted[at]` comes `at` places after the graph's own claims.
pub spec fn rebuts_in_order(graph: Graph, rebutted: [Size], extended: Graph) -> Bool {
  (size, total) = (graph.attackers.size, extended.attackers.size)
  total == size + rebutted.size
    and (every target in rebutted { target < size })
    and every to in 0..total {
      every from in 0..total {
        extended.attackers[to].has(from)
          == if from < size {
            to < size and graph.attackers[to].has(from)
          } else {
            rebutted[from - size] == to
          }
      }
    }
}

pub fn Graph.with_rebuttals(self, rebutted: [Size]) -> Graph {
  require rebutted.all(target => target < @size())

  claim rebuts_in_order(self, rebutted, result)

  var extended = Graph {
    attackers: @attackers + List.filled(rebutted.size, List<Size>()),
    targets: @targets + List.filled(rebutted.size, List<Size>()),
  }

  for at, target in rebutted {
    invariant every to in 0..extended.size() {
      every from in 0..extended.size() {
        extended.attackers[to].has(from)
          == if from < @size() {
            to < @size() and @attackers[to].has(from)
          } else {
            from < @size() + at and rebutted[from - @size()] == to
          }
      }
    }

    extended.add_attack(@size() + at, target)
  }

  extended
}

// Every attacker of a claim in the region is in it too.
pub spec fn is_closed(graph: Graph, region: Set<Size>) -> Bool {
  every index in region {
    index < graph.attackers.size
      and every attacker in graph.attackers[index] { region.has(attacker) }
  }
}

// Returns these claims, their attackers, their attackers and so on.
pub fn Graph.upstream_of(self, starts: [Size]) -> Set<Size> {
  require starts.all(start => start < @size())

  claim is_closed(self, result) and every start in starts { result.has(start) }

  var region = Set<Size>(), stack = copy starts
  while stack.pop() is some(next) {
    invariant every index in stack { index < @size() }
    invariant every start in starts { region.has(start) or stack.has(start) }
    invariant every index in region {
      index < @size()
        and every attacker in @attackers[index] { region.has(attacker) or stack.has(attacker) }
    }

    if region.add(next) { stack.extend(@attackers[next]) }
  }

  region
}

// Sorts these claims into lists that no attacks join, even by way of other claims.
pub fn Graph.apart(self, indexes: [Size]) -> List<List<Size>> {
  var joined = graphs.UnionFind.new()
  for target, attackers in @attackers {
    for attacker in attackers { _ = joined.union(target, attacker) }
  }

  labels = joined.labels(@size())
  indexes.group_by(index => labels[index]).values()
}
