// Merges a claim that was entered twice.
part of debate

// Gives the duplicate's replies and attacks to the kept claim, and removes the duplicate. Returns
// the kept claim's new index. Merging a claim into itself changes nothing.
pub fn Debate.merge(edit self, duplicate: Size, kept: Size) -> Size {
  require duplicate < @size(), kept < @size()

  if duplicate == kept { return kept }

  // If it stayed there, it would end up nested under itself.
  if @is_within(kept, duplicate) { @take_place(duplicate, kept) }
  @take_replies(duplicate, kept)
  @copy_links_to(duplicate, kept)
  @copy_attacks_by(duplicate, kept)
  @remove_all(Set.of([duplicate]))
  if kept < duplicate { kept } else { kept - 1 }
}

// Moves the kept claim up to where the duplicate is. A link keeps its attack on its former parent.
fn Debate.take_place(edit self, duplicate: Size, kept: Size) {
  (former, parent) = (@claims[kept].parent, @claims[duplicate].parent)
  @claims[kept].edit_value(changed => changed.parent = parent)
  @order.swap(@place_in_order(duplicate), @place_in_order(kept))
  if former is some(target) { @ensure_attack(kept, target) }
}

// Nests the duplicate's replies last under the kept claim, in their order.
fn Debate.take_replies(edit self, duplicate: Size, kept: Size) {
  @order = @order.sorted_by(index => @claims[index].parent == some(duplicate))
  for index in 0..@claims.size {
    if @claims[index].parent == some(duplicate) {
      @claims[index].edit_value(reply => reply.parent = kept)
    }
  }
}

// Makes each other claim that's linked to the duplicate attack the kept claim.
fn Debate.copy_links_to(edit self, duplicate: Size, kept: Size) {
  for attacker in 0..@size() {
    if attacker != duplicate and attacker != kept and @claims[attacker].links.has(duplicate) {
      @ensure_attack(attacker, kept)
    }
  }
}

// Makes the kept claim attack the others that the duplicate does. If the duplicate attacks itself,
// the kept claim will attack itself too.
fn Debate.copy_attacks_by(edit self, duplicate: Size, kept: Size) {
  source = @claims[duplicate]
  if source.parent is some(parent) and parent != kept { @ensure_attack(kept, parent) }
  for link in source.links {
    if link != kept {
      @ensure_attack(kept, if link == duplicate { kept } else { link })
    }
  }
}

// Adds a cross-link, unless the attack is already there.
fn Debate.ensure_attack(edit self, attacker: Size, target: Size) {
  if @claims[attacker].parent != some(target) and not @claims[attacker].links.has(target) {
    @toggle_link(attacker, target)
  }
}
