// Lays a debate out as an outline, with each claim below the one that it's nested under.
part proofs/outline

import ./debate { Claim, Debate, is_in_thread }

// `proposal` is the claim at the top of this row's thread.
pub data Row { index: Size, depth: Size, proposal: Size }

pub type Outline { pub readonly rows: List<Row>, positions: List<Size> }
  claim @positions.size == @rows.size and knows_positions(@rows, @positions)
  claim every index in 0..@positions.size { has_row(@rows, @positions, index) }

// The outline has a row for each claim, and each row is in its place.
pub spec fn Outline.shows(self, claims: [Frozen<Claim>]) -> Bool {
  @rows.size == claims.size
    and every at in 0..@rows.size { belongs_at(claims, @rows, @positions, @rows[at], at) }
}

// A proposal is at the margin. Any other claim is one level deeper than its parent, which is the
// nearest row above that's less deep.
spec fn belongs_at(
  claims: [Frozen<Claim>],
  rows: [Row],
  positions: [Size],
  row: Row,
  at: Int,
) -> Bool {
  row.index < claims.size and at <= rows.size and match claims[row.index].parent {
    none => row.depth == 0 and row.proposal == row.index
    some(parent) => has_row(rows, positions, parent)
      and positions[parent] < at
      and row.depth == rows[positions[parent]].depth + 1
      and row.proposal == rows[positions[parent]].proposal
      and every between in positions[parent] + 1..at { rows[between].depth >= row.depth }
  }
}

pub fn Outline.new(source: Debate) -> Outline {
  claim result.shows(source.claims)
  claim never panics

  // Every claim is shown, and none twice.
  claim debate.lists_each_once(result.rows.map(row => row.index), source.claims.size)

  // These lists are backward, since they go on a stack. A thread may be too deep for recursion.
  var children = List.filled(source.size(), List<Size>()), stack = List<Row>()
  for at, index in reverse source.order {
    invariant sorts_by_parent(source.claims, source.order, at, children, stack)

    if source.claims[index].parent is some(parent) {
      children[parent].push(index)
    } else {
      stack.push(Row { index, depth: 0, proposal: index })
    }
  }

  var rows = List<Row>(), positions = List.filled(source.size(), Size(0))
  prove lists_children(source.claims, children)
  while stack.pop() is some(row) {
    invariant is_partial_outline(source.claims, rows, positions, stack)

    spec before = Layout { rows, positions, stack }
    positions[row.index] = rows.size
    rows.push(row)
    for done, index in children[row.index] {
      invariant stacks_replies(before.stack, row, children[row.index], done, stack)

      stack.push(Row { ..row, index, depth: row.depth + 1 })
    }

    proof next_row_keeps_outline(source.claims, children, before, row, Layout {
      rows,
      positions,
      stack,
    })
  }

  proof finished_outline_has_every_claim(source.claims, rows, positions)
  Outline { rows, positions }
}

// Returns the position in `rows` of the claim with this index.
pub fn Outline.position(self, index: Size) -> Size { @positions[index] }

pub fn Outline.proposal(self, index: Size) -> Size {
  require index < @rows.size

  claim every claims: List<Frozen<Claim>> {
    if @shows(claims) {
      result < claims.size and every top in 0..claims.size {
        (result == top) == (claims[top].parent is none and is_in_thread(claims, index, top))
      }
    }
  } by {
    row_knows_its_proposal(claims, self, @positions[index])
  }

  @rows[@position(index)].proposal
}

// Returns the next claim below this one that's wanted, going on from the top after the last row.
pub fn Outline.next_where(self, index: Size, is_wanted: fn(Size) -> Bool) -> Size? {
  for offset in 1..=@rows.size {
    next = @rows[(@position(index) + offset) % @rows.size].index
    if is_wanted(next) { return next }
  }

  none
}

// Returns the rows of a claim and of all that's nested under it.
pub fn Outline.thread(self, index: Size) -> [Row] {
  require index < @rows.size

  claim every claims: List<Frozen<Claim>> {
    if @shows(claims) {
      every other in 0..claims.size {
        (any row in result { row.index == other }) == is_in_thread(claims, other, index)
      }
    }
  } by {
    deeper_rows_are_the_thread(claims, self, index, result)
  }

  start = @position(index)
  var end = start + 1
  while end < @rows.size and @rows[end].depth > @rows[start].depth { end += 1 }

  @rows[start..end]
}
