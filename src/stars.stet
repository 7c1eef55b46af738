// Which claim the stars are for, and which claims have one.
import ./debate { Number, is_in_thread }
import ./graph { adds_rebuttal }
import ./judged { Judged }
import ./outline { Outline }
import ./rescue { Rescue }
import ./verdicts { has_verdict }

// A claim that doesn't stand, and what would rescue it.
pub data Highlights { goal: Size, rescue: Rescue }

// `pin` is the claim to rescue, if the user has chosen one. Otherwise it's the proposal above the
// cursor. That claim is `awaited` until a search has found its highlights.
pub data Stars { pin: Number? = none, highlights: Highlights? = none, awaited: Size? = none }

// These are the stars for this map, with the cursor on this claim.
pub spec fn Stars.are_current(self, map: Judged, selected: Size?) -> Bool {
  (if @pin is some(number) { needs_rescue(map, number) })
    and @are_exact(map)
    and (if @awaited is some(goal) { goal < map.rulings.size and @highlights is none })
    and every index in 0..map.rulings.size {
      ((@highlights is some(shown) and shown.goal == index) or @awaited == some(index))
        == (@is_goal(map, selected, index) and map.rulings[index].verdict is not :stands)
    }
}

pub spec fn needs_rescue(map: Judged, number: Number) -> Bool {
  any index in 0..map.rulings.size {
    map.debate.claims[index].number == number and map.rulings[index].verdict is not :stands
  }
}

spec fn Stars.is_goal(self, map: Judged, selected: Size?, index: Size) -> Bool {
  claims = map.debate.claims
  index < claims.size and match @pin {
    some(number) => claims[index].number == number
    none => claims[index].parent is none
      and selected is some(cursor)
      and is_in_thread(claims, cursor, index)
  }
}

// A claim has a ★ exactly when rebutting it would make the goal stand, and any plan works.
pub spec fn Stars.are_exact(self, map: Judged) -> Bool {
  if @highlights is some(shown) { shown.rescue.is_right(map.graph, shown.goal) }
}

// The search is the slowest thing here, so its result is kept for as long as the goal is the same.
// After a change to the map, start again from no highlights.
pub fn Stars.updated(take self, map: Judged, layout: Outline, selected: Size?) -> Stars {
  proved require layout.shows(map.debate.claims), @are_exact(map)

  claim result.are_current(map, selected)

  // A pin ends when its claim is rescued or deleted, and not before.
  claim result.pin
    == if old @pin is some(number) and needs_rescue(map, number) { old @pin } else { none }

  pinned = @unrescued_pin(map)
  pin = if pinned is none { none } else { @pin }
  goal = pinned else selected.map(index => layout.proposal(index)) else return Stars {}
  if map.verdict(goal) is :stands { return Stars {} }
  if @highlights?.goal == some(goal) { return Stars { pin, highlights: @highlights } }
  Stars { pin, awaited: goal }
}

pub fn Stars.searched(take self, map: Judged, selected: Size?) -> Stars {
  proved require @are_current(map, selected)

  claim result.are_current(map, selected) and result.awaited is none and result.pin == old @pin

  goal = @awaited else return self
  found = Rescue.new(map, goal, rescue.targets(map, goal))
  Stars { pin: @pin, highlights: Highlights { goal, rescue: found } }
}

// Returns the pinned goal, unless it has been rescued or deleted.
fn Stars.unrescued_pin(self, map: Judged) -> Size? {
  index = try map.debate.find(try @pin)
  if map.verdict(index) is :stands { none } else { index }
}

pub proof fn objection_follows_stars(shown: Stars, before: Judged, target: Size, after: Judged) {
  size = before.debate.claims.size

  require shown.are_exact(before), target < size, after.debate.claims.size == size + 1
  require every index in 0..size { after.debate.claims[index] == before.debate.claims[index] }
  require after.debate.claims[size].parent == some(target),
    after.debate.claims[size].links.is_empty()

  claim if shown.highlights is some(found) {
    has_verdict(after.rulings, found.goal, :stands) == found.rescue.has_star(target)
  }

  prove adds_rebuttal(before.graph, target, after.graph)
}
