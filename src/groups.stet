// Splits what stands in a goal's way into groups, which can be planned one at a time.
import graph as graphs
import ./graph { Graph }

// Some of the goal's objections, and every claim behind them. No attack leads from one group to
// another. A claim is known here by its place in `members`, which is after those of its attackers,
// except where it closes a circle.
pub data Group { members: List<Member> }

pub data Member {
  // Its index in the map.
  index: Size,
  // These leave out the goal, which can't be used to rescue itself.
  attackers: List<Size>,
  // How many members it attacks. Only a cross-link can make that more than one.
  target_count: Size = 0,
  is_objection: Bool,
  is_attacked_by_goal: Bool,
  // It attacks itself, or a member that comes before it.
  closes_circle: Bool = false,
  // If no circle leads to it, it stands or falls whatever is rebutted.
  can_be_undecided: Bool,
}

// The number of claims and attacks.
pub fn Group.size(self) -> Int { @members.sum(member => 1 + member.attackers.size) }

pub fn Group.objections(self) -> List<Size> {
  @members.filter(member => member.is_objection).map(member => member.index)
}

pub fn split(attacks: Graph, goal: Size) -> List<Group> {
  require goal < attacks.size(), not attacks.attackers[goal].has(goal)

  behind = graphs.Graph.of(attacks.attackers, (edges, attackers) => {
    for attacker in attackers {
      if attacker != goal { edges.add(attacker) }
    }
  })

  objections = attacks.attackers[goal].map(index => Int(index))

  // allow(slow-guard): It looks at each objection once.
  order = behind.postorder(objections).map(index => Size(index))

  var joined = graphs.UnionFind.new()
  for index in order {
    for attacker in behind.successors(index) { _ = joined.union(index, attacker) }
  }

  labels = joined.labels(attacks.size())
  order.group_by(index => labels[index]).map((_, indexes) => Group.of(attacks, goal, indexes))
}

fn Group.of(attacks: Graph, goal: Size, indexes: [Size]) -> Group {
  var places = Map<Size, Size>()
  for place, index in indexes { places[index] = place }

  var members = indexes.map(index => Member {
    index,
    attackers: attacks.attackers[index].filter(other => other != goal).map(other => places[other]),
    is_objection: attacks.targets[index].has(goal),
    is_attacked_by_goal: attacks.attackers[index].has(goal),
    can_be_undecided: attacks.attackers[index].has(goal),
  })

  for place in 0..members.size {
    for attacker in copy members[place].attackers {
      members[attacker].target_count += 1
      if attacker >= place { members[attacker].closes_circle = true }
      if attacker >= place or members[attacker].can_be_undecided {
        members[place].can_be_undecided = true
      }
    }
  }

  Group { members }
}
