// Why each change leaves a debate well formed.
part of debate

// `kept` has the old indexes of the claims that a removal leaves, and `new_indexes` is its inverse.
spec fn closes_gaps(kept: [Size], new_indexes: [Size?]) -> Bool {
  (every now in 0..kept.size {
    kept[now] < new_indexes.size
      and new_indexes[kept[now]] == some(now)
      and every earlier in 0..now { kept[earlier] < kept[now] }
  })
    and every was in 0..new_indexes.size {
      if new_indexes[was] is some(now) { now < kept.size and kept[now] == was }
    }
}

proof fn order_survives_removal(before: [Size], kept: [Size], new_indexes: [Size?], after: [Size]) {
  require lists_each_once(before, new_indexes.size), closes_gaps(kept, new_indexes)
  require after == before.filter_map(at => new_indexes[at])

  claim lists_each_once(after, kept.size)

  prove every now in 0..kept.size { before.has(kept[now]) }
  prove every now in 0..kept.size { after.has(now) }
  prove every now in after { now < kept.size }

  renumbering_repeats_nothing(before, kept, new_indexes)

  complete_list_has_each_once(after, kept.size)
}

proof fn renumbering_repeats_nothing(before: [Size], kept: [Size], new_indexes: [Size?]) {
  require before.all_distinct(at => at), every at in before { at < new_indexes.size }
  require closes_gaps(kept, new_indexes)
  decreases before.size

  spec after = before.filter_map(at => new_indexes[at])
  claim after.all_distinct(now => now)
  claim every now in after { now < kept.size and before.has(kept[now]) }

  if before.size > 0 {
    renumbering_repeats_nothing(before[..before.size - 1], kept, new_indexes)
  }
}

pub proof fn complete_list_has_each_once(indexes: [Size], size: Size) {
  require indexes.all_distinct(index => index), every index in indexes { index < size }
  require every index in 0..size { indexes.has(index) }

  claim lists_each_once(indexes, size)

  pigeonhole_in_range(indexes, index => index, 0, size)
  pigeonhole(range_list(0, size), index => index, indexes.map(index => Int(index)))
}
