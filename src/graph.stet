// Who attacks whom, and nothing else. Claims are known here only by their indexes.

pub type Graph { pub readonly attackers: List<List<Size>>, pub readonly targets: List<List<Size>> }
  claim @attackers.size == @targets.size

  // Each attack is listed at both of its ends.
  claim mirrors(@attackers, @targets) and mirrors(@targets, @attackers)

spec fn mirrors(forward: [List<Size>], backward: [List<Size>]) -> Bool {
  every from in 0..forward.size {
    every to in forward[from] { to < backward.size and backward[to].has(from) }
  }
}

// Returns a graph of `size` claims, with no attacks.
pub fn Graph.new(size: Size) -> Graph {
  claim result.size() == size
  claim every index in 0..size { result.attackers[index].is_empty() }

  Graph { attackers: List.filled(size, List<Size>()), targets: List.filled(size, List<Size>()) }
}

pub fn Graph.size(self) -> Size { @attackers.size }

// An attack that's added twice counts once.
pub fn Graph.add_attack(edit self, attacker: Size, target: Size) {
  require attacker < @size(), target < @size()

  claim @size() == old @size()
  claim every to in 0..@size() {
    every from in 0..@size() {
      @attackers[to].has(from)
        == ((old @attackers)[to].has(from) or (from == attacker and to == target))
    }
  }

  if @targets[attacker].has(target) { return }
  @targets[attacker].push(target)
  @attackers[target].push(attacker)
}

pub fn Graph.add_attacks(edit self, attacker: Size, targets: [Size]) {
  claim @size() == old @size()
  claim every to in 0..@size() {
    every from in 0..@size() {
      @attackers[to].has(from)
        == ((old @attackers)[to].has(from) or (from == attacker and targets.has(to)))
    }
  }

  for target in targets { @add_attack(attacker, target) }
}
