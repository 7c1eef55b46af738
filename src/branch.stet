// One branch of the search for a group's shortest plans.
//
// In a tree, what it costs to make a claim stand or fall follows from its attackers' costs. A claim
// that attacks several others spoils that, since it's paid for once, and can't stand for one of
// them and fall for another. So does a circle, which seems to settle itself. A branch is priced as
// if it were a tree, which can only be too hopeful. If its cheapest plans rely on such a claim or
// such a circle, it's split into branches that don't.
import ./groups { Group }

// The price of one rebuttal. It divides well, and a share that's rounded down is only more hopeful.
const one_rebuttal = 5040

const unaffordable = 1_000_000 * one_rebuttal

type Fate = stands | falls

// What the plans of a branch may rely on a member to do. If `is_assumed`, it may do just one thing,
// and they all pay for that.
data Role { may_stand: Bool, may_fall: Bool, is_assumed: Bool }

const assumed_to_stand = Role { may_stand: true, may_fall: false, is_assumed: true }
const assumed_to_fall = Role { may_stand: false, may_fall: true, is_assumed: true }

// No plan of the branch relies on a `barred` attack, which is an attacker and its target.
pub type Branch { roles: List<Role>, barred: Set<(Size, Size)> = Set() }

// `to_stand` and `to_fall` are what a member charges each of its targets, and `fall_cost` is the
// whole cost of felling it. That's never more than one rebuttal.
data Price { to_stand: Int, to_fall: Int, fall_cost: Int = 0 }

// `targets` is the first of some plans of one size, and `steps` has the claims of them all.
pub data Cheapest { targets: List<Size>, steps: Set<Size> }

pub type Finding = too_long | solved(Cheapest) | split(List<Branch>)

// Returns the branch that has every plan.
pub fn Branch.new(group: Group) -> Branch {
  roles = group.members.map(member => if member.is_objection {
    assumed_to_fall
  } else {
    Role { may_stand: not member.is_attacked_by_goal, may_fall: true, is_assumed: false }
  })

  Branch { roles }
}

// Looks for plans of at most `longest` claims, in a time that's linear in the group's size.
pub fn Branch.explore(self, group: Group, longest: Size) -> Finding {
  (prices, total) = @prices(group)
  if total > longest * one_rebuttal { :too_long } else { @follow_cheapest(group, prices) }
}

// Also returns a total that no plan of the branch can beat.
fn Branch.prices(self, group: Group) -> (List<Price>, Int) {
  var total = 0
  var prices = @roles.map(role => Price {
    to_stand: if role.may_stand { 0 } else { unaffordable },
    to_fall: if role.may_fall { 0 } else { unaffordable },
  })

  for place, member in group.members {
    var stand_cost = 0, fall_cost = one_rebuttal
    for attacker in member.attackers {
      stand_cost += prices[attacker].to_fall
      if prices[attacker].to_stand < fall_cost and not @is_barred(attacker, place) {
        fall_cost = prices[attacker].to_stand
      }
    }

    role = @roles[place]
    edit price = prices[place]
    price.fall_cost = fall_cost

    // A member that's assumed to stand is paid for by its attackers, which are assumed to fall. One
    // that closes a circle has already been counted as free.
    if role == assumed_to_fall {
      total += fall_cost
    } else if not role.is_assumed and not member.closes_circle {
      if role.may_stand { price.to_stand = stand_cost / member.target_count }
      if role.may_fall { price.to_fall = fall_cost / member.target_count }
    }
  }

  (prices, total)
}

fn Branch.is_barred(self, attacker: Size, target: Size) -> Bool {
  not @barred.is_empty() and @barred.has((attacker, target))
}

// A member that's needed to fall if `depth` is even, and to stand if it's odd. `payer` is the last
// one on the way to it that's assumed to fall.
data Need { place: Size, depth: Size, payer: Size }

// Walks from the objections through all that the cheapest plans rely on. Each payer takes at most
// one rebuttal, and any of those that are found for it will do.
fn Branch.follow_cheapest(self, group: Group, prices: [Price]) -> Finding {
  var pending = List<Need>(), path = List<Size>(), depths = List<Size?>.filled(prices.size, none)
  for place, member in group.members {
    if member.is_objection { pending.push(Need { place, depth: 0, payer: place }) }
  }

  var lowest_by_payer = Map<Size, Size>(), steps = Set<Size>()
  while pending.pop() is some(need) {
    (place, depth) = (need.place, need.depth)
    member = group.members[place]
    fate: Fate = if depth % 2 == 0 { :falls } else { :stands }
    if member.target_count > 1 and not @roles[place].is_assumed {
      return :split(@split_on_member(group, place, fate))
    }

    path.truncate(depth)
    path.push(place)
    if depths[place] is some(first) {
      if first < depth and path[first] == place { return :split(@split_on_circle(path, first)) }
      continue
    }

    depths[place] = depth
    payer = if @roles[place].is_assumed { place } else { need.payer }
    cost = prices[place].fall_cost
    if fate is :falls and cost == one_rebuttal {
      steps.add(member.index)
      lowest_by_payer[payer] = min(lowest_by_payer.get(payer) else member.index, member.index)
    }

    for attacker in member.attackers {
      if fate is :stands
          or (prices[attacker].to_stand == cost and not @is_barred(attacker, place)) {
        pending.push(Need { place: attacker, depth: depth + 1, payer })

        // One free way to fell it is enough, since the others have no steps either.
        if fate is :falls and cost == 0 { break }
      }
    }
  }

  :solved(Cheapest { targets: lowest_by_payer.values().sorted(), steps })
}

// A plan either gives the member this fate, or does without that. The last branch is tried first.
fn Branch.split_on_member(self, group: Group, place: Size, fate: Fate) -> List<Branch> {
  otherwise = if group.members[place].can_be_undecided {
    some(@ruling_out(place, fate))
  } else {
    @assuming(group, place, if fate is :stands { :falls } else { :stands })
  }

  [otherwise, @assuming(group, place, fate)].filter_map(branch => branch)
}

fn Branch.ruling_out(take self, place: Size, fate: Fate) -> Branch {
  match fate {
    :stands => @roles[place].may_stand = false
    :falls => @roles[place].may_fall = false
  }

  self
}

// Returns none if the branch has already ruled that out.
fn Branch.assuming(take self, group: Group, place: Size, fate: Fate) -> Branch? {
  if fate is :stands {
    if not @roles[place].may_stand { return none }
    @roles[place] = assumed_to_stand
  }

  for fallen in if fate is :stands { group.members[place].attackers } else { [place] } {
    if not @roles[fallen].may_fall { return none }
    @roles[fallen] = assumed_to_fall
  }

  self
}

// The path ends in a circle that begins at `first`. No verdict rests on itself, so each plan does
// without one of the attacks that were to fell a member of it. Between two assumed members, the
// only way to the last of those attacks is through the others, so it's enough to bar that one.
fn Branch.split_on_circle(self, path: [Size], first: Size) -> List<Branch> {
  var branches = List<Branch>()
  for depth in first.round_up(2)..path.size - 1 by 2 {
    if not @roles[path[depth + 1]].is_assumed and not @roles[path[depth + 2]].is_assumed {
      continue
    }

    var branch = copy self
    branch.barred.add((path[depth + 1], path[depth]))
    branches.push(branch)
  }

  branches
}
