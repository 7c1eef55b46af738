// Lays a debate out as an outline, with each claim below the one that it's nested under.
import ./debate { Debate }

// `proposal` is the claim at the top of this row's thread.
pub data Row { index: Size, depth: Size, proposal: Size }

pub type Outline { pub readonly rows: List<Row>, positions: List<Size> }

pub fn Outline.new(source: Debate) -> Outline {
  // These lists are backward, since they go on a stack. A thread may be too deep for recursion.
  var children = List.filled(source.size(), List<Size>()), stack = List<Row>()
  for index in reverse source.order {
    if source.claims[index].parent is some(parent) {
      children[parent].push(index)
    } else {
      stack.push(Row { index, depth: 0, proposal: index })
    }
  }

  var rows = List<Row>(), positions = List.filled(source.size(), Size(0))
  while stack.pop() is some(row) {
    positions[row.index] = rows.size
    rows.push(row)
    for index in children[row.index] { stack.push(Row { ..row, index, depth: row.depth + 1 }) }
  }

  if rows.size != source.size() { panic("every claim is nested under a proposal") }
  Outline { rows, positions }
}

// Returns the position in `rows` of the claim with this index.
pub fn Outline.position(self, index: Size) -> Size { @positions[index] }

pub fn Outline.proposal(self, index: Size) -> Size { @rows[@position(index)].proposal }

// Returns the next claim below this one that's wanted, going on from the top after the last row.
pub fn Outline.next_where(self, index: Size, is_wanted: fn(Size) -> Bool) -> Size? {
  for offset in 1..=@rows.size {
    next = @rows[(@position(index) + offset) % @rows.size].index
    if is_wanted(next) { return next }
  }

  none
}

// Returns the rows of a claim and of all that's nested under it.
pub fn Outline.thread(self, index: Size) -> [Row] {
  start = @position(index)
  var end = start + 1
  while end < @rows.size and @rows[end].depth > @rows[start].depth { end += 1 }
  @rows[start..end]
}
