// The claims of a debate, how they're nested and linked, and the ways to change them.
part debate_json, debate_merge, proofs/debate, proofs/debate_json, proofs/debate_merge

import ./graph { Graph }
import ./outline { Outline }
import ./wording { Wording }

// What people call a claim, as in #3. Unlike the claim's index, it never changes.
pub type Number = Int where it >= 1

// A claim attacks its parent and each of its links, which are indexes in `Debate.claims`. A claim
// with no parent is a proposal.
pub data Claim { number: Number, text: Wording, parent: Size? = none, links: List<Size> = [] }

pub type Debate {
  // These are frozen so that the versions kept for undo can share them.
  pub readonly claims: List<Frozen<Claim>> = [],
  // Siblings are shown in this order. It's kept apart from the claims so that no verdict can depend
  // on it.
  pub readonly order: List<Size> = [],
  pub readonly next_number: Number = 1,
}
  claim lists_each_once(@order, @claims.size)

  // Nothing is nested under, or linked to, a claim that isn't there.
  claim every each in @claims {
    (if each.parent is some(parent) { parent < @claims.size })
      and every link in each.links { link < @claims.size }
  }

  claim every each in @claims { each.links.all_distinct(link => link) }
  claim has_no_nesting_circle(@claims)

  // No two claims share a number, and the next one to be added won't either.
  claim every later in 0..@claims.size {
    @claims[later].number < @next_number
      and every earlier in 0..later { @claims[earlier].number < @claims[later].number }
  }

// The list has each index below `size` exactly once.
pub spec fn lists_each_once(indexes: [Size], size: Int) -> Bool {
  indexes.size == size
    and (every index in 0..size { indexes.has(index) })
    and every later in 0..size {
      indexes[later] < size and every earlier in 0..later { indexes[earlier] != indexes[later] }
    }
}

// The claims can be ranked so that each comes after its parent. So going up from any of them ends
// at a proposal.
pub spec fn has_no_nesting_circle(claims: [Frozen<Claim>]) -> Bool {
  any ranking: Ranking { ranks_parents_first(claims, ranking) }
}

pub spec data Ranking { ranks: List<Int> }

pub spec fn ranks_parents_first(claims: [Frozen<Claim>], ranking: Ranking) -> Bool {
  ranks = ranking.ranks
  ranks.size == claims.size and every index in 0..claims.size {
    ranks[index] >= 0
      and if claims[index].parent is some(parent) {
        parent < ranks.size and ranks[parent] < ranks[index]
      }
  }
}

// The claim is `top` itself, or is nested under it at any depth.
pub spec fn is_in_thread(claims: [Frozen<Claim>], index: Int, top: Int) -> Bool {
  opaque
  any levels: Levels { climbs_to(claims, index, top, levels.count) }
}

spec data Levels { count: Int }

spec fn climbs_to(claims: [Frozen<Claim>], index: Int, top: Int, levels: Int) -> Bool {
  decreases levels

  if index == top { return true }
  if levels <= 0 or not (0 <= index < claims.size) { return false }
  claims[index].parent is some(parent) and climbs_to(claims, parent, top, levels - 1)
}

pub table Refusal | message: Str {
  out_of_numbers  | "This map has used up its claim numbers."
  under_itself    | "A claim can't be nested under itself or its own replies. Use a cross-link."
}

pub type Direction = up | down

pub fn Debate.new() -> Debate { Debate {} }

pub fn Debate.size(self) -> Size { @claims.size }

pub fn Debate.find(self, number: Int) -> Size? {
  claim every index in 0..@claims.size {
    (result == some(index)) == (@claims[index].number == number)
  }

  claim if result is some(index) { index < @claims.size }

  @claims.find_where(each => each.number == number)
}

pub fn Debate.label(self, index: Size) -> Text { "#{@claims[index].number}" }

pub fn Debate.labels(self, indexes: [Size]) -> Text {
  indexes.map(index => @label(index)).join(", ")
}

pub spec fn Claim.attacks(self, target: Size) -> Bool {
  @parent == some(target) or @links.has(target)
}

// The graph has an attack for each nesting and each cross-link, and no others.
pub spec fn is_graph_of(claims: [Frozen<Claim>], attacks: Graph) -> Bool {
  attacks.attackers.size == claims.size and every to in 0..claims.size {
    every from in 0..claims.size {
      attacks.attackers[to].has(from) == claims[from].value.attacks(to)
    }
  }
}

pub fn Debate.graph(self) -> Graph {
  claim is_graph_of(@claims, result)

  var attacks = Graph.new(@size())
  for index, attacker in @claims {
    invariant every to in 0..@size() {
      every from in 0..@size() {
        attacks.attackers[to].has(from) == (from < index and @claims[from].value.attacks(to))
      }
    }

    if attacker.parent is some(parent) { attacks.add_attack(index, parent) }
    attacks.add_attacks(index, attacker.links)
  }

  attacks
}

// Adds a claim after its siblings, and returns its index.
pub fn Debate.add(edit self, take text: Wording, parent: Size?) -> Size {
  require if parent is some(target) { target < @size() }

  claim fails == (old @next_number == Int.max_value())
  claim if fails { self == old self }
  claim if succeeds {
    result == old @size()
      and @size() == result + 1
      and @claims[result].value == Claim { number: old @next_number, text: old text, parent }
      and every other in 0..result { @claims[other] == (old @claims)[other] }
  }

  claim if succeeds {
    @order == old @order + [result] and @next_number == old @next_number + 1
  }

  number = @next_number
  if number == Int.max_value() { fail Refusal.out_of_numbers }
  @next_number = number + 1

  spec before = @claims
  index = @size()
  @claims.push(Frozen.of(Claim { number, text, parent }))
  proof adding_makes_no_circle(before, @claims)
  @order.push(index)
  index
}

// Counts every number below this one as used, so that `add` won't give it.
pub fn Debate.use_numbers_below(edit self, number: Number) {
  claim @claims == old @claims and @order == old @order
  claim @next_number == max(old @next_number, number)

  @next_number = max(@next_number, number)
}

// Nothing differs but the claim with this index.
pub spec fn changes_only(index: Int, before: Debate, after: Debate) -> Bool {
  after.order == before.order
    and after.next_number == before.next_number
    and after.claims.size == before.claims.size
    and every other in 0..before.claims.size {
      other == index or after.claims[other] == before.claims[other]
    }
}

pub fn Debate.reword(edit self, index: Size, take text: Wording) {
  require index < @size()

  claim changes_only(index, old self, self)
  claim @claims[index].value == Claim { ..(old @claims)[index].value, text: old text }

  @claims[index].edit_value(changed => changed.text = text)
}

// Adds the cross-link, or removes it if it's already there.
pub fn Debate.toggle_link(edit self, attacker: Size, target: Size) {
  require attacker < @size(), target < @size()

  spec was = (old @claims)[attacker].value
  claim changes_only(attacker, old self, self)
  claim @claims[attacker].value == Claim { ..was, links: @claims[attacker].links }
  claim every other: Size {
    @claims[attacker].links.has(other) == (was.links.has(other) != (other == target))
  }

  @claims[attacker].edit_value(changed => {
    if changed.links.has(target) {
      changed.links.retain(link => link != target)
    } else {
      changed.links.push(target)
    }
  })
}

// Nests a claim last under another, or makes it a proposal. Its replies and cross-links go with it.
pub fn Debate.move(edit self, index: Size, parent: Size?) {
  require index < @size(), if parent is some(target) { target < @size() }

  // Only a move that would nest a claim under itself is refused.
  claim fails == (parent is some(target) and is_in_thread(old @claims, target, index))
  claim if fails { self == old self }
  claim if succeeds {
    @claims[index].value == Claim { ..(old @claims)[index].value, parent }
  }

  claim @size() == old @size()
  claim every other in 0..@size() { other == index or @claims[other] == (old @claims)[other] }
  claim @next_number == old @next_number

  // It goes last, and the others keep their order.
  claim if succeeds {
    @order
      == if parent == (old @claims)[index].parent {
        old @order
      } else {
        (old @order).filter(other => other != index) + [index]
      }
  }

  proof parent_is_outside_thread(@claims, index)
  if parent == @claims[index].parent { return }
  if parent is some(target) and @is_within(target, index) { fail Refusal.under_itself }

  spec before = @claims
  @claims[index].edit_value(changed => changed.parent = parent)
  proof moving_makes_no_circle(before, @claims, index)
  @order.retain(other => other != index)
  @order.push(index)
}

fn Debate.is_within(self, index: Size, ancestor: Size) -> Bool {
  claim result == is_in_thread(@claims, index, ancestor)

  proof thread_follows_parents(@claims, ancestor)
  var at = index
  while at != ancestor { at = @claims[at].parent else return false }

  true
}

// Swaps a claim with the sibling above or below it, if there is one.
pub fn Debate.reorder(edit self, index: Size, direction: Direction) {
  require index < @size()

  claim @claims == old @claims and @next_number == old @next_number
  claim never panics

  // Only the claim and its siblings change places.
  claim every at in 0..@size() {
    @order[at] == (old @order)[at] or @claims[(old @order)[at]].parent == @claims[index].parent
  }

  // It changes places with the nearest sibling on that side.
  claim every from in 0..@size() {
    every to in 0..@size() {
      if (old @order)[from] == index and is_next_sibling(old self, from, to, direction) {
        @order[to] == index and @order[from] == (old @order)[to]
      }
    }
  }

  parent = @claims[index].parent
  at = @place_in_order(index)
  neighbor = match direction {
    :up => @order[..at].find_last_where(other => @claims[other].parent == parent)
    :down => @order[at + 1..]
      .find_where(other => @claims[other].parent == parent)
      .map(offset => Size(at + 1 + offset))
  }

  if neighbor is some(place) { @order.swap(at, place) }
}

fn Debate.place_in_order(self, index: Size) -> Size {
  @order.find(index) else panic("every claim has a place in the order")
}

// `from` and `to` are places in the order.
spec fn is_next_sibling(source: Debate, from: Int, to: Int, direction: Direction) -> Bool {
  (if direction is :up { to < from } else { from < to })
    and are_siblings(source, from, to)
    and every between in min(from, to) + 1..max(from, to) {
      not are_siblings(source, from, between)
    }
}

spec fn are_siblings(source: Debate, first: Int, second: Int) -> Bool {
  0 <= first < source.order.size
    and 0 <= second < source.order.size
    and source.claims[source.order[first]].parent == source.claims[source.order[second]].parent
}

// Removes a claim, all that's nested under it, and the cross-links to those. The claims that are
// left keep their numbers, but not their indexes.
pub fn Debate.remove(edit self, index: Size) {
  require index < @size()

  spec kept = range_list(0, old @claims.size).filter(at => not is_in_thread(old @claims, at, index))
  claim keeps_only(kept, old self, self)

  // No reply is left behind, to become a proposal.
  claim every now in 0..kept.size {
    (@claims[now].parent is none) == ((old @claims)[kept[now]].parent is none)
  }

  spec before = self
  @remove_all(Set.of(Outline.new(self).thread(index).map(row => row.index)))
  proof removing_a_thread_orphans_nothing(before, index, kept, self)
}

// `after` has just the claims whose old indexes are in `kept`. They have the numbers and words that
// they had, and the same attacks on each other.
pub spec fn keeps_only(kept: [Int], before: Debate, after: Debate) -> Bool {
  after.next_number == before.next_number
    and after.claims.size == kept.size
    and (every was in kept { 0 <= was < before.claims.size })
    and every now in 0..kept.size {
      left = after.claims[now].value
      was = before.claims[kept[now]].value
      left.number == was.number and left.text == was.text and every target in 0..kept.size {
        (left.parent is some(parent) and parent == target)
            == (was.parent is some(parent) and parent == kept[target])
          and left.links.has(target) == was.links.has(kept[target])
      }
    }
}

fn Debate.remove_all(edit self, removed: Set<Size>) {
  claim keeps_only(
    range_list(0, old @claims.size).filter(at => not removed.has(at)),
    old self,
    self,
  )

  var kept = List<Size>(), new_indexes = List<Size?>()
  for at in 0..@size() {
    invariant new_indexes.size == at and closes_gaps(kept, new_indexes)
    invariant kept == range_list(0, at).filter(each => not removed.has(each))

    new_indexes.push(if removed.has(at) { none } else { kept.size })
    if not removed.has(at) { kept.push(at) }
  }

  order = @order.filter_map(at => new_indexes[at])
  proof order_survives_removal(@order, kept, new_indexes, order)
  spec before = @claims
  @claims = kept.map(at => Frozen.of(Claim {
    ..@claims[at].value,
    parent: if @claims[at].parent is some(parent) { new_indexes[parent] } else { none },
    links: @claims[at].links.filter_map(link => new_indexes[link]),
  }))

  @order = order
  proof removing_makes_no_circle(before, @claims, kept)
  prove every now in 0..kept.size { @claims[now].links.all_distinct(link => link) } by {
    renumbering_repeats_nothing(before[kept[now]].links, kept, new_indexes)
  }
}
