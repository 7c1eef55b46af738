import ./samples { parse }

// Returns the claims of each group of #1.
fn groups_of(source: Str) -> List<Text> {
  sample = parse(source)
  split(sample.graph(), 0).map(found => sample.labels(found.members.map(member => member.index)))
}

test "each objection is a group of its own, and comes after its attackers" {
  expect groups_of("a\n  b\n    c\n      d\n  e") == ["#4, #3, #2", "#5"]
}

test "a claim that bears on two objections joins their groups, even from another thread" {
  expect groups_of("a\n  b\n  c\n  d\ne >2 >4") == ["#5, #2, #4", "#3"]
}

test "neither the goal nor a claim that they both attack joins two groups" {
  expect groups_of("a >2 >3\n  b >4\n  c >4\nd") == ["#2", "#3"]
}

test "a claim can be undecided only if a circle leads to it" {
  members = split(parse("a\n  b\n    c >4\n      d\n        e").graph(), 0)[0].members
  expect members.filter(member => member.can_be_undecided).map(member => member.index) == [3, 2, 1]
  expect members.filter(member => member.closes_circle).map(member => member.index) == [2]
}
