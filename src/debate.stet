// The claims of a debate, how they're nested and linked, and the ways to change them.
import ./graph { Graph }
import ./wording { Wording }

// What people call a claim, as in #3. Unlike the claim's index, it never changes.
pub type Number = Int where it >= 1

// A claim attacks its parent and each of its links, which are indexes in `Debate.claims`. A claim
// with no parent is a proposal.
pub data Claim { number: Number, text: Wording, parent: Size? = none, links: List<Size> = [] }

pub type Debate {
  // These are frozen so that the versions kept for undo can share them.
  pub readonly claims: List<Frozen<Claim>> = [],
  // Each claim's index, once. Siblings are shown in this order. It's kept apart from the claims so
  // that no verdict can depend on it.
  pub readonly order: List<Size> = [],
  pub readonly next_number: Number = 1,
}

pub table Refusal | message: Str {
  out_of_numbers  | "This map has used up its claim numbers."
}

pub fn Debate.new() -> Debate { Debate {} }

pub fn Debate.size(self) -> Size { @claims.size }

pub fn Debate.label(self, index: Size) -> Text { "#{@claims[index].number}" }

pub fn Debate.labels(self, indexes: [Size]) -> Text {
  indexes.map(index => @label(index)).join(", ")
}

pub spec fn Claim.attacks(self, target: Size) -> Bool {
  @parent == some(target) or @links.has(target)
}

// The graph has an attack for each nesting and each cross-link, and no others.
pub spec fn is_graph_of(claims: [Frozen<Claim>], attacks: Graph) -> Bool {
  attacks.attackers.size == claims.size and every to in 0..claims.size {
    every from in 0..claims.size {
      attacks.attackers[to].has(from) == claims[from].value.attacks(to)
    }
  }
}

pub fn Debate.graph(self) -> Graph {
  claim is_graph_of(@claims, result)

  var attacks = Graph.new(@size())
  for index, attacker in @claims {
    invariant attacks.size() == @size()
    invariant every to in 0..@size() {
      every from in 0..@size() {
        attacks.attackers[to].has(from) == (from < index and @claims[from].value.attacks(to))
      }
    }

    if attacker.parent is some(parent) { attacks.add_attack(index, parent) }
    attacks.add_attacks(index, attacker.links)
  }

  attacks
}

// Adds a claim after its siblings, and returns its index.
pub fn Debate.add(edit self, take text: Wording, parent: Size?) -> Size {
  require if parent is some(target) { target < @size() }

  number = @next_number
  if number == Int.max_value() { fail Refusal.out_of_numbers }
  @next_number = number + 1

  index = @size()
  @claims.push(Frozen.of(Claim { number, text, parent }))
  @order.push(index)
  index
}

pub fn Debate.reword(edit self, index: Size, take text: Wording) {
  require index < @size()

  @claims[index].edit_value(changed => changed.text = text)
}

// Adds the cross-link, or removes it if it's already there.
pub fn Debate.toggle_link(edit self, attacker: Size, target: Size) {
  require attacker < @size(), target < @size()

  @claims[attacker].edit_value(changed => {
    if changed.links.has(target) {
      changed.links.retain(link => link != target)
    } else {
      changed.links.push(target)
    }
  })
}
