// The terms that describe how an outline is laid out, and why no claim is lost or repeated.
part of outline

spec fn has_row(rows: [Row], positions: [Size], index: Int) -> Bool {
  0 <= index < positions.size
    and positions[index] < rows.size
    and rows[positions[index]].index == index
}

spec fn knows_positions(rows: [Row], positions: [Size]) -> Bool {
  every at in 0..rows.size {
    rows[at].index < positions.size and positions[rows[at].index] == at
  }
}

// Each claim from `start` on in the order is among its parent's children, or else is on the stack.
spec fn sorts_by_parent(
  claims: [Frozen<Claim>],
  order: [Size],
  start: Int,
  children: [List<Size>],
  stack: [Row],
) -> Bool {
  0 <= start
    and children.size == claims.size
    and (every at in start..order.size {
      order[at] < claims.size and match claims[order[at]].parent {
        some(parent) => parent < children.size and children[parent].has(order[at])
        none => any row in stack { row.index == order[at] }
      }
    })
    and (every parent in 0..children.size {
      children[parent].all_distinct(child => child) and every child in children[parent] {
        child < claims.size
          and claims[child].parent == some(parent)
          and any at in start..order.size { order[at] == child }
      }
    })
    and stack.all_distinct(row => row.index)
    and every row in stack {
      row.index < claims.size
        and claims[row.index].parent is none
        and row.depth == 0
        and row.proposal == row.index
        and any at in start..order.size { order[at] == row.index }
    }
}

spec fn lists_children(claims: [Frozen<Claim>], children: [List<Size>]) -> Bool {
  children.size == claims.size
    and (every child in 0..claims.size {
      if claims[child].parent is some(parent) {
        parent < children.size and children[parent].has(child)
      }
    })
    and every parent in 0..children.size {
      children[parent].all_distinct(child => child) and every child in children[parent] {
        child < claims.size and claims[child].parent == some(parent)
      }
    }
}

spec data Layout { rows: List<Row>, positions: List<Size>, stack: List<Row> }

spec fn is_partial_outline(
  claims: [Frozen<Claim>],
  rows: [Row],
  positions: [Size],
  stack: [Row],
) -> Bool {
  positions.size == claims.size
    and knows_positions(rows, positions)
    and (every at in 0..rows.size {
      rows[at].depth <= at and belongs_at(claims, rows, positions, rows[at], at)
    })
    and could_come_next(claims, rows, positions, stack)
    and is_deepest_on_top(stack)
    and misses_nothing(claims, rows, positions, stack)
}

spec fn could_come_next(
  claims: [Frozen<Claim>],
  rows: [Row],
  positions: [Size],
  stack: [Row],
) -> Bool {
  every row in stack {
    not has_row(rows, positions, row.index) and belongs_at(claims, rows, positions, row, rows.size)
  }
}

spec fn is_deepest_on_top(stack: [Row]) -> Bool {
  every upper in 0..stack.size {
    every lower in 0..upper {
      stack[lower].depth <= stack[upper].depth and stack[lower].index != stack[upper].index
    }
  }
}

// A claim that's only waiting for its turn is on the stack.
spec fn misses_nothing(
  claims: [Frozen<Claim>],
  rows: [Row],
  positions: [Size],
  stack: [Row],
) -> Bool {
  every index in 0..claims.size {
    has_row(rows, positions, index)
      or (claims[index].parent is some(parent) and not has_row(rows, positions, parent))
      or any row in stack { row.index == index }
  }
}

spec fn stacks_replies(before: [Row], row: Row, replies: [Size], count: Int, stack: [Row]) -> Bool {
  0 <= count <= replies.size
    and stack.size == before.size + count
    and (every at in 0..before.size { stack[at] == before[at] })
    and every at in before.size..stack.size {
      stack[at].index == replies[at - before.size]
        and stack[at].depth == row.depth + 1
        and stack[at].proposal == row.proposal
    }
}

proof fn next_row_keeps_outline(
  claims: [Frozen<Claim>],
  children: [List<Size>],
  before: Layout,
  row: Row,
  after: Layout,
) {
  require lists_children(claims, children), row.index < claims.size
  require is_partial_outline(claims, before.rows, before.positions, before.stack + [row])
  require after.rows == before.rows + [row], after.positions.size == claims.size
  require every index in 0..claims.size {
    after.positions[index]
      == if index == row.index { before.rows.size } else { before.positions[index] }
  }

  require stacks_replies(
    before.stack,
    row,
    children[row.index],
    children[row.index].size,
    after.stack,
  )

  claim is_partial_outline(claims, after.rows, after.positions, after.stack)
}

proof fn finished_outline_has_every_claim(claims: [Frozen<Claim>], rows: [Row], positions: [Size]) {
  require debate.has_no_nesting_circle(claims), positions.size == claims.size
  require knows_positions(rows, positions), misses_nothing(claims, rows, positions, [])

  claim every index in 0..claims.size { has_row(rows, positions, index) }
  claim debate.lists_each_once(rows.map(row => row.index), claims.size)

  prove every ranking: debate.Ranking {
    if debate.ranks_parents_first(claims, ranking) {
      every index in 0..claims.size { has_row(rows, positions, index) }
    }
  } by {
    prove every index in 0..claims.size { has_row(rows, positions, index) } by {
      claim_is_reached(claims, ranking, rows, positions, index)
    }
  }

  indexes = rows.map(row => row.index)
  debate.complete_list_has_each_once(indexes, claims.size)
}

proof fn claim_is_reached(
  claims: [Frozen<Claim>],
  ranking: debate.Ranking,
  rows: [Row],
  positions: [Size],
  index: Size,
) {
  require debate.ranks_parents_first(claims, ranking), index < claims.size
  require misses_nothing(claims, rows, positions, [])
  decreases ranking.ranks[index]

  claim has_row(rows, positions, index)

  if claims[index].parent is some(parent) {
    claim_is_reached(claims, ranking, rows, positions, parent)
  }
}

// The rows after `start` and before `end` are all that follow it and are deeper.
spec fn ends_thread(rows: [Row], start: Int, end: Int) -> Bool {
  0 <= start < end <= rows.size
    and (every at in start + 1..end { rows[at].depth > rows[start].depth })
    and (end == rows.size or rows[end].depth <= rows[start].depth)
}

proof fn deeper_rows_are_the_thread(
  claims: [Frozen<Claim>],
  layout: Outline,
  top: Size,
  found: [Row],
) {
  require layout.shows(claims), top < claims.size

  spec start = layout.positions[top]

  require ends_thread(layout.rows, start, start + found.size)
  require found == layout.rows[start..start + found.size]

  claim every other in 0..claims.size {
    (any row in found { row.index == other }) == is_in_thread(claims, other, top)
  } by {
    at = layout.positions[other]
    row_is_in_thread(claims, layout, top, start + found.size, at)
  }
}

proof fn row_is_in_thread(claims: [Frozen<Claim>], layout: Outline, top: Size, end: Int, at: Size) {
  require layout.shows(claims), top < claims.size, at < claims.size
  require ends_thread(layout.rows, layout.positions[top], end)
  decreases at

  claim is_in_thread(claims, layout.rows[at].index, top) == (layout.positions[top] <= at < end)

  debate.thread_follows_parents(claims, top)
  if claims[layout.rows[at].index].parent is some(parent) {
    row_is_in_thread(claims, layout, top, end, layout.positions[parent])
  }
}

proof fn row_knows_its_proposal(claims: [Frozen<Claim>], layout: Outline, at: Size) {
  require layout.shows(claims), at < claims.size
  decreases at

  spec row = layout.rows[at]
  claim row.proposal < claims.size
  claim every top in 0..claims.size {
    (row.proposal == top) == (claims[top].parent is none and is_in_thread(claims, row.index, top))
  } by {
    debate.thread_follows_parents(claims, top)
  }

  if claims[row.index].parent is some(parent) {
    row_knows_its_proposal(claims, layout, layout.positions[parent])
  }
}
