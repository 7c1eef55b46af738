// Why each change leaves a debate well formed.
part of debate

// `kept` has the old indexes of the claims that a removal leaves, and `new_indexes` is its inverse.
spec fn closes_gaps(kept: [Size], new_indexes: [Size?]) -> Bool {
  (every now in 0..kept.size {
    kept[now] < new_indexes.size
      and new_indexes[kept[now]] == some(now)
      and every earlier in 0..now { kept[earlier] < kept[now] }
  })
    and every was in 0..new_indexes.size {
      if new_indexes[was] is some(now) { now < kept.size and kept[now] == was }
    }
}

proof fn order_survives_removal(before: [Size], kept: [Size], new_indexes: [Size?], after: [Size]) {
  require lists_each_once(before, new_indexes.size), closes_gaps(kept, new_indexes)
  require after == before.filter_map(at => new_indexes[at])

  claim lists_each_once(after, kept.size)

  prove every now in 0..kept.size { before.has(kept[now]) }

  renumbering_repeats_nothing(before, kept, new_indexes)

  complete_list_has_each_once(after, kept.size)
}

proof fn renumbering_repeats_nothing(before: [Size], kept: [Size], new_indexes: [Size?]) {
  require before.all_distinct(at => at), every at in before { at < new_indexes.size }
  require closes_gaps(kept, new_indexes)
  decreases before.size

  spec after = before.filter_map(at => new_indexes[at])
  claim after.all_distinct(now => now)
  claim every now in after { now < kept.size and before.has(kept[now]) }

  if before.size > 0 {
    renumbering_repeats_nothing(before[..before.size - 1], kept, new_indexes)
  }
}

pub proof fn complete_list_has_each_once(indexes: [Size], size: Size) {
  require indexes.all_distinct(index => index), every index in indexes { index < size }
  require every index in 0..size { indexes.has(index) }

  claim lists_each_once(indexes, size)

  pigeonhole_in_range(indexes, index => index, 0, size)
  pigeonhole(range_list(0, size), index => index, indexes.map(index => Int(index)))
}

pub proof fn thread_follows_parents(claims: [Frozen<Claim>], top: Int) {
  claim is_in_thread(claims, top, top)
  claim every index in 0..claims.size {
    is_in_thread(claims, index, top)
      == (index == top
        or (claims[index].parent is some(parent) and is_in_thread(claims, parent, top)))
  } by {
    thread_follows_parent(claims, index, top)
  }
}

proof fn thread_follows_parent(claims: [Frozen<Claim>], index: Int, top: Int) {
  require 0 <= index < claims.size

  claim is_in_thread(claims, index, top)
    == (index == top
      or (claims[index].parent is some(parent) and is_in_thread(claims, parent, top)))

  if index != top and claims[index].parent is some(parent) {
    prove every levels: Levels {
      if climbs_to(claims, parent, top, levels.count) { is_in_thread(claims, index, top) }
    } by {
      climb_shows_thread(claims, index, top, max(levels.count, 0) + 1)
    }
  }
}

proof fn climb_shows_thread(claims: [Frozen<Claim>], index: Int, top: Int, count: Int) {
  require climbs_to(claims, index, top, count)

  claim is_in_thread(claims, index, top)
}

proof fn ranking_shows_no_circle(claims: [Frozen<Claim>], ranking: Ranking) {
  require ranks_parents_first(claims, ranking)

  claim has_no_nesting_circle(claims)
}

// This is the harm that the ranking rules out: no claim is nested under itself or its own replies.
pub proof fn parent_is_outside_thread(claims: [Frozen<Claim>], index: Size) {
  require has_no_nesting_circle(claims), index < claims.size

  claim if claims[index].parent is some(parent) { not is_in_thread(claims, parent, index) }

  if claims[index].parent is some(parent) {
    prove every ranking: Ranking {
      if ranks_parents_first(claims, ranking) { not is_in_thread(claims, parent, index) }
    } by {
      thread_ranks_after_top(claims, ranking, parent, index)
    }
  }
}

proof fn thread_ranks_after_top(claims: [Frozen<Claim>], ranking: Ranking, index: Size, top: Size) {
  require ranks_parents_first(claims, ranking), index < claims.size, top < claims.size
  decreases ranking.ranks[index]

  claim if is_in_thread(claims, index, top) { ranking.ranks[top] <= ranking.ranks[index] }

  if claims[index].parent is some(parent) { thread_ranks_after_top(claims, ranking, parent, top) }
}

proof fn adding_makes_no_circle(before: [Frozen<Claim>], after: [Frozen<Claim>]) {
  require has_no_nesting_circle(before), after.size == before.size + 1
  require every index in 0..before.size { after[index].parent == before[index].parent }
  require if after[before.size].parent is some(parent) { parent < before.size }

  claim has_no_nesting_circle(after)

  prove every ranking: Ranking {
    if ranks_parents_first(before, ranking) { has_no_nesting_circle(after) }
  } by {
    rank = if after[before.size].parent is some(parent) { ranking.ranks[parent] + 1 } else { 0 }
    ranking_shows_no_circle(after, Ranking { ranks: ranking.ranks + [rank] })
  }
}

// The moved claim's whole thread is ranked after its new parent.
proof fn moving_makes_no_circle(before: [Frozen<Claim>], after: [Frozen<Claim>], moved: Size) {
  require has_no_nesting_circle(before), after.size == before.size, moved < before.size
  require every index in 0..before.size {
    index == moved or after[index].parent == before[index].parent
  }

  require if after[moved].parent is some(parent) {
    parent < before.size and not is_in_thread(before, parent, moved)
  }

  claim has_no_nesting_circle(after)

  thread_follows_parents(before, moved)
  prove every ranking: Ranking {
    if ranks_parents_first(before, ranking) { has_no_nesting_circle(after) }
  } by {
    shift = if after[moved].parent is some(parent) { ranking.ranks[parent] + 1 } else { 0 }
    ranks = range_list(0, before.size).map(
      index => (ranking.ranks.get(index) else 0)
        + if is_in_thread(before, index, moved) { shift } else { 0 }
    )
    ranking_shows_no_circle(after, Ranking { ranks })
  }
}

proof fn removing_makes_no_circle(before: [Frozen<Claim>], after: [Frozen<Claim>], kept: [Size]) {
  require has_no_nesting_circle(before), after.size == kept.size
  require every now in 0..kept.size {
    kept[now] < before.size
      and if after[now].parent is some(parent) {
        parent < kept.size and before[kept[now]].parent == some(kept[parent])
      }
  }

  claim has_no_nesting_circle(after)

  prove every ranking: Ranking {
    if ranks_parents_first(before, ranking) { has_no_nesting_circle(after) }
  } by {
    ranking_shows_no_circle(after, Ranking {
      ranks: kept.map(was => ranking.ranks.get(was) else 0),
    })
  }
}

proof fn listing_parents_first_makes_no_circle(claims: [Frozen<Claim>], order: [Size]) {
  require lists_each_once(order, claims.size)
  require every at in 0..order.size {
    if claims[order[at]].parent is some(parent) {
      any above in 0..at { order[above] == parent }
    }
  }

  claim has_no_nesting_circle(claims)

  ranks =
    range_list(0, claims.size).map(index => Int(order.find_where(each => each == index) else 0))
  prove every at in 0..order.size { ranks[order[at]] == at }
  ranking_shows_no_circle(claims, Ranking { ranks })
}

proof fn removing_a_thread_orphans_nothing(before: Debate, top: Size, kept: [Int], after: Debate) {
  require keeps_only(kept, before, after)
  require every was in 0..before.claims.size {
    kept.has(was) != is_in_thread(before.claims, was, top)
  }

  claim every now in 0..kept.size {
    (after.claims[now].parent is none) == (before.claims[kept[now]].parent is none)
  } by {
    thread_follows_parent(before.claims, kept[now], top)
  }
}
