// Which claim the stars are for, and which claims have one.
import ./debate { Number, is_in_thread }
import ./graph { adds_rebuttals }
import ./judged { Judged }
import ./outline { Outline }
import ./rescue { Rescue }
import ./verdicts { has_verdict }

// A claim that doesn't stand, and what would rescue it.
pub data Highlights { goal: Size, rescue: Rescue }

// How far the search for a goal's highlights has got. It's unneeded if the goal stands, or if the
// map is empty.
pub type Search = unneeded | awaited(goal: Size) | found(Highlights)

// `pin` is the claim to rescue, if the user has chosen one. Otherwise it's the proposal above the
// cursor.
pub data Stars { pin: Number? = none, search: Search = :unneeded }

// The claim to rescue, whether or not its highlights have been found.
pub fn Stars.goal(self) -> Size? {
  match @search {
    :unneeded => none
    :awaited(goal) => goal
    :found(shown) => shown.goal
  }
}

// These are the stars for this map, with the cursor on this claim.
pub spec fn Stars.are_current(self, map: Judged, selected: Size?) -> Bool {
  (if @pin is some(number) { needs_rescue(map, number) })
    and @are_exact(map)
    and (if @search is :awaited(goal) { goal < map.rulings.size })
    and every index in 0..map.rulings.size {
      ((@search is :found(shown) and shown.goal == index) or @search == :awaited(index))
        == (@is_goal(map, selected, index) and map.rulings[index].verdict is not :stands)
    }
}

pub spec fn needs_rescue(map: Judged, number: Number) -> Bool {
  any index in 0..map.rulings.size {
    map.debate.claims[index].number == number and map.rulings[index].verdict is not :stands
  }
}

spec fn Stars.is_goal(self, map: Judged, selected: Size?, index: Size) -> Bool {
  claims = map.debate.claims
  index < claims.size and match @pin {
    some(number) => claims[index].number == number
    none => claims[index].parent is none
      and selected is some(cursor)
      and is_in_thread(claims, cursor, index)
  }
}

// A claim has a ★ exactly when rebutting it would make the goal stand, and any plan works.
pub spec fn Stars.are_exact(self, map: Judged) -> Bool {
  if @search is :found(shown) { shown.rescue.is_right(map.graph, shown.goal) }
}

// The search is the slowest thing here, so its result is kept for as long as the goal is the same.
// After a change to the map, start again from no highlights.
pub fn Stars.updated(take self, map: Judged, layout: Outline, selected: Size?) -> Stars {
  proved require layout.shows(map.debate.claims), @are_exact(map)

  claim result.are_current(map, selected)

  // A pin ends when its claim is rescued or deleted, and not before.
  claim result.pin
    == if old @pin is some(number) and needs_rescue(map, number) { old @pin } else { none }

  pinned = @unrescued_pin(map)
  pin = if pinned is none { none } else { @pin }
  goal = pinned else selected.map(index => layout.proposal(index)) else return Stars {}
  if map.verdict(goal) is :stands { return Stars {} }
  Stars { pin, search: if @goal() == some(goal) { @search } else { :awaited(goal) } }
}

pub fn Stars.searched(take self, map: Judged, selected: Size?) -> Stars {
  proved require @are_current(map, selected)

  claim result.are_current(map, selected)
    and result.search is not :awaited(_)
    and result.pin == old @pin

  :awaited(goal) = @search else return self
  found = Rescue.new(map, goal, rescue.targets(map, goal))
  Stars { pin: @pin, search: :found(Highlights { goal, rescue: found }) }
}

// Returns the pinned goal, unless it has been rescued or deleted.
fn Stars.unrescued_pin(self, map: Judged) -> Size? {
  index = try map.debate.find(try @pin)
  if map.verdict(index) is :stands { none } else { index }
}

pub proof fn objection_follows_stars(shown: Stars, before: Judged, target: Size, after: Judged) {
  size = before.debate.claims.size

  require shown.are_exact(before), target < size, after.debate.claims.size == size + 1
  require every index in 0..size { after.debate.claims[index] == before.debate.claims[index] }
  require after.debate.claims[size].parent == some(target),
    after.debate.claims[size].links.is_empty()

  claim if shown.search is :found(found) {
    has_verdict(after.rulings, found.goal, :stands) == found.rescue.has_star(target)
  }

  prove adds_rebuttals(before.graph, [target], after.graph)
}
