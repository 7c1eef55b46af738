// A slow, plain debate, written from SPEC.md and NOTES.md. It knows claims only by their numbers,
// and shares no code with the program.
import ./debate { Debate, Direction }
import ./model { slow_verdicts }
import ./verdicts { Verdict }

pub data Point { number: Size, text: Text, under: Size? = none, links: List<Size> = [] }

// Siblings are shown in the order of `points`.
pub data PlainMap { points: List<Point>, next_number: Size }

pub fn PlainMap.of(source: Debate) -> PlainMap {
  numbers = source.claims.map(each => Size(each.number))
  points = source.order.map(index => Point {
    number: numbers[index],
    text: source.claims[index].text,
    under: source.claims[index].parent.map(parent => numbers[parent]),
    links: source.claims[index].links.map(link => numbers[link]),
  })

  PlainMap { points, next_number: source.next_number }
}

pub fn PlainMap.has(self, number: Size) -> Bool { @points.any(point => point.number == number) }

fn PlainMap.place(self, number: Size) -> Size {
  @points.find_where(point => point.number == number) else panic("there's no #{number}")
}

pub fn PlainMap.point(self, number: Size) -> Point { @points[@place(number)] }

// Returns the claim, its parent and so on, up to its proposal.
pub fn PlainMap.path(self, number: Size) -> List<Size> {
  parent = @point(number).under else return [number]
  [number] + @path(parent)
}

// Returns all that's under a claim, or the whole map, from the top of the screen down.
pub fn PlainMap.outline(self, under: Size? = none) -> List<Size> {
  var numbers = List<Size>()
  for point in @points {
    if point.under == under { numbers += [point.number] + @outline(point.number) }
  }

  numbers
}

pub fn PlainMap.add(edit self, text: Str, under: Size?) -> Size {
  @points.push(Point { number: @next_number, text, under })
  @next_number += 1
  @next_number - 1
}

pub fn PlainMap.reword(edit self, number: Size, text: Str) { @points[@place(number)].text = text }

pub fn PlainMap.toggle_link(edit self, number: Size, target: Size) {
  edit links = @points[@place(number)].links
  if links.find(target) is some(at) { _ = links.remove(at) } else { links.push(target) }
}

// Returns false if the move is refused.
pub fn PlainMap.move(edit self, number: Size, under: Size?) -> Bool {
  if under is some(target) and @path(target).has(number) { return false }
  if under != @point(number).under {
    moved = @points.remove(@place(number))
    @points.push(Point { ..moved, under })
  }

  true
}

pub fn PlainMap.reorder(edit self, number: Size, direction: Direction) {
  siblings = @points.filter(point => point.under == @point(number).under).map(point => point.number)
  at = siblings.find(number) else panic("a claim is among its siblings")
  neighbor = siblings.get(if direction is :up { at - 1 } else { at + 1 }) else return
  @points.swap(@place(number), @place(neighbor))
}

pub fn PlainMap.remove(edit self, number: Size) {
  gone = [number] + @outline(number)
  @points.retain(point => not gone.has(point.number))
  for edit point in @points { point.links.retain(link => not gone.has(link)) }
}

pub fn PlainMap.merge(edit self, duplicate: Size, kept: Size) {
  if duplicate == kept { return }
  (attacks, gone, was) = (@attacks(), @point(duplicate), @point(kept))
  var wanted = List<(Size, Size)>()
  if @path(kept).has(duplicate) {
    _ = @points.remove(@place(kept))
    @points.insert(@place(duplicate), Point { ..was, under: gone.under })
    if was.under is some(former) and former != duplicate { wanted.push((kept, former)) }
  }

  for reply in @points.filter(point => point.under == duplicate) {
    if not @move(reply.number, kept) { panic("#{kept} is still under #{duplicate}") }
  }

  @remove(duplicate)
  for (attacker, target) in attacks {
    if attacker == kept or target == kept { continue }
    match (attacker == duplicate, target == duplicate) {
      (true, true) => wanted.push((kept, kept))
      (true, false) => wanted.push((kept, target))
      (false, true) => wanted.push((attacker, kept))
      (false, false) => {}
    }
  }

  for (attacker, target) in wanted {
    if not @attacks().has((attacker, target)) { @toggle_link(attacker, target) }
  }
}

// Each attack is an attacker and its target.
pub fn PlainMap.attacks(self) -> List<(Size, Size)> {
  var found = List<(Size, Size)>()
  for point in @points {
    if point.under is some(parent) { found.push((point.number, parent)) }
    for link in point.links { found.push((point.number, link)) }
  }

  found
}

// Returns each attacker once, lowest first.
pub fn PlainMap.attackers(self, target: Size) -> List<Size> {
  @outline().sorted().filter(number => @attacks().has((number, target)))
}

// The list is indexed by number.
pub fn PlainMap.verdicts(self) -> List<Verdict> { slow_verdicts(@next_number, @attacks()) }

// Returns a claim, and all that have a chain of attacks to it. No other can change its verdict.
fn PlainMap.behind(self, number: Size) -> List<Size> {
  attacks = @attacks()
  var found = Set.of([number])
  for _ in @points {
    for (attacker, target) in attacks {
      if found.has(target) { found.add(attacker) }
    }
  }

  found.keys()
}

// Returns every shortest plan, lowest first. While an attacker hasn't fallen, a plan needs one more
// of the claims behind it, so this tries each of those.
pub fn PlainMap.shortest_plans(self, goal: Size) -> List<List<Size>> {
  (attacks, objections) = (@attacks(), @attackers(goal))
  if objections.has(goal) { return [] }
  behind = Map.of(objections, objection => (objection, @behind(objection)))

  var sets: List<List<Size>> = [[]]
  loop {
    var plans = List<List<Size>>(), larger = Set<List<Size>>()
    for set in sets {
      marks = slow_verdicts(@next_number + 1, attacks + set.map(target => (@next_number, target)))
      if marks[goal] is :stands { plans.push(set) }
      left = objections.first_where(objection => marks[objection] is not :falls) else continue
      for next in behind[left] {
        if not set.has(next) { larger.add((set + [next]).sorted()) }
      }
    }

    if not plans.is_empty() { return plans.sorted() }
    sets = larger.keys()
  }
}

// Returns the claims of all the plans, lowest first.
pub fn steps_of(plans: [List<Size>]) -> List<Size> {
  Set.of(plans.flat_map(plan => plan)).keys().sorted()
}

// `plans` are the goal's shortest.
pub fn advice(goal: Size, plans: [List<Size>]) -> Text {
  first = plans.first() else return "Nothing can rescue #{goal}, since it attacks itself."
  if first.size > 1 {
    return "Rescuing #{goal} takes {first.size} rebuttals. Rebut {labels(first)}."
  }

  if plans.size == 1 { return "To rescue #{goal}, rebut {labels(first)}." }
  "To rescue #{goal}, rebut any one of {labels(steps_of(plans))}."
}

pub fn labels(numbers: [Size]) -> Text { numbers.map(number => "#{number}").join(", ") }
