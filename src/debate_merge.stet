// Merges a claim that was entered twice.
part of debate

// Gives the duplicate's replies and attacks to the kept claim, and removes the duplicate. Returns
// the kept claim's new index.
pub fn Debate.merge(edit self, duplicate: Size, kept: Size) -> Size {
  require duplicate < @size(), kept < @size()

  claim result < @size() and @claims[result].number == (old @claims)[kept].number
  claim @next_number == old @next_number
  claim if duplicate == kept { self == old self } else { merges(duplicate, kept, old self, self) }

  if duplicate == kept { return kept }

  // If it stayed there, it would end up nested under itself.
  if @is_within(kept, duplicate) { @take_place(duplicate, kept) }
  @take_replies(duplicate, kept)
  @copy_links_to(duplicate, kept)
  @copy_attacks_by(duplicate, kept)
  spec pooled = self
  @remove_one(duplicate)
  proof removal_finishes_merge(duplicate, kept, old self, pooled, self)
  if kept < duplicate { kept } else { kept - 1 }
}

// Just the duplicate is gone. The others keep their numbers and words, and have the parents and the
// attacks that are given below.
pub spec fn merges(duplicate: Size, kept: Size, before: Debate, after: Debate) -> Bool {
  max(duplicate, kept) < before.claims.size
    and after.claims.size == before.claims.size - 1
    and every now in 0..after.claims.size {
      left = after.claims[now].value
      was = former_index(duplicate, now)
      left.number == before.claims[was].number
        and left.text == before.claims[was].text
        and (match merged_parent(before.claims, duplicate, kept, was) {
          some(wanted) => left.parent is some(parent) and former_index(duplicate, parent) == wanted
          none => left.parent is none
        })
        and every target in 0..after.claims.size {
          has_attack(after.claims, now, target) == has_merged_attack(
            before.claims,
            duplicate,
            kept,
            was,
            former_index(duplicate, target),
          )
        }
    }
}

// Returns the index that a claim had before one other was removed.
spec fn former_index(removed: Int, now: Int) -> Int {
  if now < removed { now } else { now + 1 }
}

spec fn merged_parent(claims: [Frozen<Claim>], duplicate: Size, kept: Size, index: Int) -> Size? {
  if index == kept and is_in_thread(claims, kept, duplicate) { return parent_of(claims, duplicate) }
  if parent_of(claims, index) == some(duplicate) { some(kept) } else { parent_of(claims, index) }
}

spec fn has_merged_attack(
  claims: [Frozen<Claim>],
  duplicate: Int,
  kept: Int,
  from: Int,
  to: Int,
) -> Bool {
  has_attack(claims, from, to) or match (from == kept, to == kept) {
    (true, true) => has_attack(claims, duplicate, duplicate)
    (true, false) => has_attack(claims, duplicate, to)
    (false, true) => has_attack(claims, from, duplicate)
    (false, false) => false
  }
}

spec fn parent_of(claims: [Frozen<Claim>], index: Int) -> Size? {
  if 0 <= index < claims.size { claims[index].parent } else { none }
}

spec fn has_attack(claims: [Frozen<Claim>], from: Int, to: Int) -> Bool {
  0 <= from < claims.size and Size.of(to) is some(target) and claims[from].value.attacks(target)
}

// Moves the kept claim up to where the duplicate is. A link keeps its attack on its former parent.
fn Debate.take_place(edit self, duplicate: Size, kept: Size) {
  proved require duplicate < @size(), kept < @size(), duplicate != kept
  proved require is_in_thread(@claims, kept, duplicate)

  claim has_same_claims(old self, self) and not is_in_thread(@claims, kept, duplicate)
  claim every other in 0..@size() { other == kept or @claims[other] == (old @claims)[other] }
  claim @claims[kept].parent == @claims[duplicate].parent
  claim every to in 0..@size() {
    has_attack(@claims, kept, to)
      == (has_attack(old @claims, kept, to) or @claims[duplicate].parent == some(to))
  }

  spec before = @claims
  (former, parent) = (@claims[kept].parent, @claims[duplicate].parent)
  @claims[kept].edit_value(changed => changed.parent = parent)
  proof lifting_makes_no_circle(before, @claims, duplicate, kept)
  @order.swap(@place_in_order(duplicate), @place_in_order(kept))
  if former is some(target) { @ensure_attack(kept, target) }
  proof sibling_is_outside_thread(@claims, duplicate, kept)
}

// Nests the duplicate's replies last under the kept claim, in their order.
fn Debate.take_replies(edit self, duplicate: Size, kept: Size) {
  proved require duplicate < @size(), kept < @size(), not is_in_thread(@claims, kept, duplicate)

  claim has_same_claims(old self, self)
  claim every index in 0..@size() {
    is_rehomed((old @claims)[index].value, @claims[index].value, duplicate, kept)
  }

  spec before = @claims
  @order = @order.sorted_by(index => @claims[index].parent == some(duplicate))
  for index in 0..@claims.size {
    if @claims[index].parent == some(duplicate) {
      @claims[index].edit_value(reply => reply.parent = kept)
    }
  }

  proof rehoming_makes_no_circle(before, @claims, duplicate, kept)
}

// Makes each other claim that's linked to the duplicate attack the kept claim.
fn Debate.copy_links_to(edit self, duplicate: Size, kept: Size) {
  proved require duplicate < @size(), kept < @size()

  claim changes_only_links(old self, self)
  claim every from in 0..@size() { inherits_link(old @claims, @claims, duplicate, kept, from) }

  for attacker in 0..@size() {
    invariant every from in 0..attacker {
      inherits_link(old @claims, @claims, duplicate, kept, from)
    }

    invariant every from in attacker..@size() { @claims[from] == (old @claims)[from] }

    if attacker != duplicate and attacker != kept and @claims[attacker].links.has(duplicate) {
      @ensure_attack(attacker, kept)
    }
  }
}

// Makes the kept claim attack the others that the duplicate does. If the duplicate attacks itself,
// the kept claim will attack itself too.
fn Debate.copy_attacks_by(edit self, duplicate: Size, kept: Size) {
  proved require duplicate < @size(), kept < @size(), duplicate != kept

  claim changes_only_links(old self, self) and changes_only(kept, old self, self)
  claim every to in 0..@size() {
    to == duplicate
      or has_attack(@claims, kept, to) == has_merged_attack(old @claims, duplicate, kept, kept, to)
  }

  source = @claims[duplicate]
  if source.parent is some(parent) and parent != kept { @ensure_attack(kept, parent) }

  spec before = @claims
  for at, link in source.links {
    invariant every to in 0..@size() {
      to == duplicate
        or has_attack(@claims, kept, to)
          == (has_attack(before, kept, to)
            or source.links[..at].has(if to == kept { duplicate } else { to }))
    }

    if link != kept {
      @ensure_attack(kept, if link == duplicate { kept } else { link })
    }
  }
}

// Adds a cross-link, unless the attack is already there.
fn Debate.ensure_attack(edit self, attacker: Size, target: Size) {
  proved require attacker < @size(), target < @size()

  claim changes_only_links(old self, self) and changes_only(attacker, old self, self)
  claim every to in 0..@size() {
    has_attack(@claims, attacker, to) == (has_attack(old @claims, attacker, to) or to == target)
  }

  if @claims[attacker].parent != some(target) and not @claims[attacker].links.has(target) {
    @toggle_link(attacker, target)
  }
}

fn Debate.remove_one(edit self, index: Size) {
  proved require index < @size()

  claim keeps_only(
    range_list(0, old @claims.size - 1).map(now => former_index(index, now)),
    old self,
    self,
  )

  removed = Set.of([index])
  proof removing_one_shifts_the_rest(removed, index, @claims.size)
  @remove_all(removed)
}
