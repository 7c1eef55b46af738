import ./samples { parse }

test "an excerpt has the claims behind its goal, in order, and not those that they attack" {
  sample = parse("a\n  b\nc\n  d >2 >1\n    e\nf >4\ng >1")
  behind = Excerpt.behind(sample.graph(), [2])
  expect sample.labels(behind.indexes) == "#3, #4, #5, #6"
  expect behind.graph.attackers == [[1], [2, 3], [], []]
}
