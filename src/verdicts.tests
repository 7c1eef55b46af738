import ./model { SmallIndex, graph_of, slow_verdicts, small_size, widened }

fn verdicts_of(size: Size, attacks: [(Size, Size)]) -> List<Verdict> {
  judge(graph_of(size, attacks)).map(ruling => ruling.verdict)
}

test "claims that nobody has challenged stand" {
  expect verdicts_of(0, []).is_empty()
  expect verdicts_of(2, []) == [:stands, :stands]
}

test "a reply brings back the claim that an objection felled" {
  expect verdicts_of(2, [(1, 0)]) == [:falls, :stands]
  expect verdicts_of(3, [(1, 0), (2, 1)]) == [:stands, :falls, :stands]
}

test "one unanswered objection is enough" {
  expect verdicts_of(4, [(1, 0), (2, 1), (3, 0)]) == [:falls, :falls, :stands, :stands]
}

test "a circle of any length is undecided, and so is what it attacks" {
  length = each(1..=5)
  var attacks = List.filled_by(length, index => (Size(index), Size((index + 1) % length)))
  attacks.push((0, length))
  expect verdicts_of(length + 1, attacks) == List.filled(length + 1, Verdict.undecided)
}

test "a standing claim settles a circle from outside, and a fallen one doesn't" {
  expect verdicts_of(3, [(0, 1), (1, 0), (2, 1)]) == [:stands, :falls, :stands]
  expect verdicts_of(4, [(0, 1), (1, 0), (2, 1), (3, 2)])
    == [:undecided, :undecided, :falls, :stands]
}

test "matches the slow judge, in either order of attacks" (drawn: List<(SmallIndex, SmallIndex)>) {
  attacks = widened(drawn)
  expected = slow_verdicts(small_size, attacks)
  expect verdicts_of(small_size, attacks) == expected
  expect verdicts_of(small_size, attacks.reversed()) == expected
}
