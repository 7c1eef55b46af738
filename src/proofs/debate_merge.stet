// What each stage of a merge leaves alone, and why none nests a claim under itself.
part of debate

spec fn has_same_claims(before: Debate, after: Debate) -> Bool {
  after.next_number == before.next_number
    and after.claims.size == before.claims.size
    and every index in 0..before.claims.size {
      after.claims[index].number == before.claims[index].number
        and after.claims[index].text == before.claims[index].text
    }
}

spec fn changes_only_links(before: Debate, after: Debate) -> Bool {
  has_same_claims(before, after) and every index in 0..before.claims.size {
    after.claims[index].parent == before.claims[index].parent
  }
}

spec fn is_rehomed(was: Claim, now: Claim, duplicate: Size, kept: Size) -> Bool {
  now == if was.parent == some(duplicate) { Claim { ..was, parent: kept } } else { was }
}

spec fn inherits_link(
  before: [Frozen<Claim>],
  after: [Frozen<Claim>],
  duplicate: Size,
  kept: Size,
  from: Int,
) -> Bool {
  0 <= from < before.size and every to in 0..before.size {
    has_attack(after, from, to)
      == (has_attack(before, from, to)
        or (to == kept
          and from != duplicate
          and from != kept
          and before[from].links.has(duplicate)))
  }
}

// The old ranking still does, since the claim's new parent was above it already.
proof fn lifting_makes_no_circle(
  before: [Frozen<Claim>],
  after: [Frozen<Claim>],
  top: Size,
  lifted: Size,
) {
  require has_no_nesting_circle(before), after.size == before.size
  require top < before.size, lifted < before.size, is_in_thread(before, lifted, top)
  require every index in 0..before.size {
    after[index].parent == before[if index == lifted { top } else { index }].parent
  }

  claim has_no_nesting_circle(after)

  prove every ranking: Ranking {
    if ranks_parents_first(before, ranking) { has_no_nesting_circle(after) }
  } by {
    thread_ranks_after_top(before, ranking, lifted, top)
  }
}

proof fn sibling_is_outside_thread(claims: [Frozen<Claim>], top: Size, sibling: Size) {
  require has_no_nesting_circle(claims), top < claims.size, sibling < claims.size
  require sibling != top, claims[sibling].parent == claims[top].parent

  claim not is_in_thread(claims, sibling, top)

  parent_is_outside_thread(claims, top)
}

// All that's under the duplicate is ranked after the kept claim.
proof fn rehoming_makes_no_circle(
  before: [Frozen<Claim>],
  after: [Frozen<Claim>],
  duplicate: Size,
  kept: Size,
) {
  require has_no_nesting_circle(before), after.size == before.size
  require duplicate < before.size, kept < before.size, not is_in_thread(before, kept, duplicate)
  require every index in 0..before.size {
    is_rehomed(before[index].value, after[index].value, duplicate, kept)
  }

  claim has_no_nesting_circle(after)

  thread_follows_parents(before, duplicate)
  prove every ranking: Ranking {
    if ranks_parents_first(before, ranking) { has_no_nesting_circle(after) }
  } by {
    shift = ranking.ranks[kept] + 1
    ranks = range_list(0, before.size).map(
      index => (ranking.ranks.get(index) else 0)
        + if is_in_thread(before, index, duplicate) { shift } else { 0 }
    )
    ranking_shows_no_circle(after, Ranking { ranks })
  }
}

proof fn removing_one_shifts_the_rest(removed: Set<Size>, index: Size, size: Size) {
  require every at: Size { removed.has(at) == (at == index) }
  decreases size

  spec left = range_list(0, size).filter(at => not removed.has(at))
  claim left.size == if index < size { size - 1 } else { size }
  claim every now in 0..left.size { left[now] == former_index(index, now) }

  if size > 0 { removing_one_shifts_the_rest(removed, index, size - 1) }
}

// `pooled` still has the duplicate, but the other claims have their final parents and attacks.
proof fn removal_finishes_merge(
  duplicate: Size,
  kept: Size,
  before: Debate,
  pooled: Debate,
  after: Debate,
) {
  size = before.claims.size

  require duplicate < size, kept < size, has_same_claims(before, pooled)
  require every index in 0..size {
    pooled.claims[index].parent == merged_parent(before.claims, duplicate, kept, index)
      and pooled.claims[index].parent != some(duplicate)
  }

  require every from in 0..size {
    every to in 0..size {
      if from != duplicate and to != duplicate {
        has_attack(pooled.claims, from, to)
          == has_merged_attack(before.claims, duplicate, kept, from, to)
      }
    }
  }

  require keeps_only(
    range_list(0, size - 1).map(now => former_index(duplicate, now)),
    pooled,
    after,
  )

  claim merges(duplicate, kept, before, after)

  left = range_list(0, size - 1).map(now => former_index(duplicate, now))
  prove every now in 0..size - 1 {
    if pooled.claims[left[now]].parent is some(was) {
      parent = if was < duplicate { Int(was) } else { was - 1 }
      left[parent] == was and after.claims[now].parent is some(found) and found == parent
    }
  }
}
