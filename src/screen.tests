// Types generated sessions into the view. After each gesture, it compares the screen with what a
// plain model says should be there, which is worked out afresh every time.
import random
import unicode
import ./debate { Debate, Direction }
import ./driver { Driver }
import ./plain_map { PlainMap, advice, labels, steps_of }
import ./samples { Step, after_steps, launch, options }
import ./verdicts { Verdict }

// Each number picks one of the claims that exist by then.
type Gesture =
  | go(u8)
  | step(Direction)
  | propose
  | object
  | reword
  | delete
  | promote
  | reorder(Direction)
  | move(u8, Detour?, Ending)
  | link(u8, Detour?, Ending)
  | merge(u8, Detour?, Ending)
  | detour(Detour)
  | undo
  | redo
  | pin
  | unpin
  | next_star
  | reopen

// These work even while a claim is held, and leave the cursor where it was.
type Detour = miss | miss_and_find | cancel_search | help | away_and_back

type Ending = enter | escape

const no_match = "No claim matches “zzz”."

// Claims are known here by their numbers.
data Snapshot { map: PlainMap, cursor: Size? }

type Trial {
  driver: Driver,
  now: Snapshot,
  pin: Size? = none,
  held: Size? = none,
  past: List<Snapshot> = [],
  future: List<Snapshot> = [],
}

fn Trial.new(source: Debate) -> Trial {
  map = PlainMap.of(source)
  cursor = map.outline().first()
  Trial { driver: Driver.new(source, (160, 50)), now: Snapshot { map, cursor } }
}

fn Trial.perform(edit self, gesture: Gesture) {
  rows = @now.map.outline()
  var next = copy @now
  match (gesture, @now.cursor) {
    (:propose, _) => {
      next.cursor = next.map.add("idea", none)
      @change("nidea\r", "Added.", next)
    }
    (:undo, _) => if @past.pop() is some(earlier) {
      @future.push(@now)
      @return_to("u", "Undone.", earlier)
    } else {
      @driver.press("u")
    }
    (:redo, _) => if @future.pop() is some(later) {
      @past.push(@now)
      @return_to("U", "Redone.", later)
    } else {
      @driver.press("U")
    }
    (:reopen, _) => {
      reopened = Trial.new(Debate.from_json(@driver.state.map.debate.to_json()))
      self = Trial { ..reopened, now: Snapshot { map: next.map, cursor: rows.first() } }
    }
    // On an empty map, every other key does nothing.
    (_, none) => @driver.press("/aedpKJmlMgrjk\r\x1b")
    (:go(choice), some(_)) => @go(rows[choice % rows.size])
    (:step(direction), some(cursor)) => {
      @driver.press(if direction is :up { "k" } else { "j" })
      @now.cursor = rows.get(@cursor_row() + if direction is :up { -1 } else { 1 }) else cursor
    }
    (:object, some(cursor)) => {
      next.cursor = next.map.add("no", cursor)
      @change("ano\r", "Added.", next)
    }
    (:reword, some(cursor)) => {
      next.map.reword(cursor, "{next.map.point(cursor).text}!")
      @change("e!\r", "Reworded.", next)
    }
    (:delete, some(cursor)) => {
      next.map.remove(cursor)
      next.cursor = next.map.outline().get(max(@cursor_row() - 1, 0))
      count = rows.size - next.map.points.size
      @change("d", "Deleted {count} claim{if count == 1 { "" } else { "s" }} (u undoes).", next)
    }
    (:promote, some(cursor)) => {
      _ = next.map.move(cursor, none)
      @change("p", "Moved.", next)
    }
    (:reorder(direction), some(cursor)) => {
      next.map.reorder(cursor, direction)
      @change(if direction is :up { "K" } else { "J" }, "Reordered.", next)
    }
    (:move(choice, detour, ending), some(cursor)) => {
      target = rows[choice % rows.size]
      notice = @hold("m", target, detour)
      if next.map.move(cursor, target) {
        @place(notice, "Moved.", next, ending)
      } else {
        @refuse(notice, ending)
      }
    }
    (:link(choice, detour, ending), some(cursor)) => {
      target = rows[choice % rows.size]
      notice = @hold("l", target, detour)
      next.map.toggle_link(cursor, target)
      done = if next.map.point(cursor).links.has(target) { "Linked." } else { "Unlinked." }
      @place(notice, done, next, ending)
    }
    (:merge(choice, detour, ending), some(cursor)) => {
      target = rows[choice % rows.size]
      notice = @hold("M", target, detour)
      if target == cursor {
        @expect_notice(notice.trim_end())
        @let_go(ending)
        @expect_notice("")
      } else {
        next.map.merge(cursor, target)
        next.cursor = target
        @place(notice, "Merged #{cursor} into #{target}.", next, ending)
      }
    }
    (:detour(detour), some(cursor)) => @take_detour(detour, cursor)
    (:pin, some(cursor)) => {
      @driver.press("g")
      if @now.map.verdicts()[cursor] is not :stands { @pin = cursor }
    }
    (:unpin, some(_)) => {
      @driver.press("\x1b")
      @pin = none
    }
    (:next_star, some(_)) => @go_to_star()
  }

  @expect_screen()
}

fn Trial.cursor_row(self) -> Size {
  @now.map.outline().find_where(number => number == @now.cursor) else panic("there's no cursor")
}

fn Trial.go(edit self, number: Size) {
  @driver.press("/#{number}\r")
  @now.cursor = number
  expect not @driver.screen.contains("No claim matches")
}

fn Trial.take_detour(edit self, detour: Detour, cursor: Size) {
  match detour {
    :miss | :miss_and_find => {
      @driver.press("/zzz\r")
      expect @driver.screen.contains(no_match)
      if detour is :miss_and_find { @go(cursor) }
    }
    :cancel_search => @driver.press("/zzz\x1b")
    :help => @driver.press("??")
    :away_and_back => {
      @driver.press("kjj")
      @go(cursor)
    }
  }
}

fn Trial.go_to_star(edit self) {
  @driver.press("r")
  goal = @goal() else return
  rows = @now.map.outline()
  stars = steps_of(@now.map.shortest_plans(goal))
  below = @cursor_row() + 1
  star = (rows[below..] + rows[..below]).first_where(number => stars.has(number)) else return
  if not @now.map.path(star).has(goal) { @pin = goal }
  @now.cursor = star
}

// Picks up the claim under the cursor, and goes to the target. Returns what's left on the screen in
// front of the preview.
fn Trial.hold(edit self, key: Str, target: Size, detour: Detour?) -> Text {
  @driver.press(key)
  @held = @now.cursor
  @go(target)
  if detour is some(taken) { @take_detour(taken, target) }
  @expect_screen()
  if detour is some(:miss) { "{no_match} " } else { "" }
}

// The preview and the notice after Enter both have to name just the verdicts that change.
fn Trial.place(edit self, notice: Str, done: Str, next: Snapshot, ending: Ending) {
  match changed_verdicts(@now.map, next.map) {
    [] => @expect_notice("{notice}If you press Enter, no verdict changes.")
    changes => @expect_changes("{notice}If you press Enter, ", changes)
  }

  @now.cursor = @held.take()
  if ending is :enter { @change("\r", done, next) } else { @driver.press("\x1b") }
}

fn Trial.refuse(edit self, notice: Str, ending: Ending) {
  refusal = "A claim can't be nested under itself or its own replies. Use a cross-link."
  if @now.cursor != @held { @expect_notice(notice + refusal) }
  @let_go(ending)
  if ending is :enter { @expect_notice(refusal) }
}

fn Trial.let_go(edit self, ending: Ending) {
  @now.cursor = @held.take()
  @driver.press(if ending is :enter { "\r" } else { "\x1b" })
}

// Keys that change nothing leave nothing to undo.
fn Trial.change(edit self, keys: Str, done: Str, next: Snapshot) {
  if next.map == @now.map { return @driver.press(keys) }
  @past.push(@now)
  @future.clear()
  @arrive(keys, done, next)
}

// A number stays used, whatever is undone.
fn Trial.return_to(edit self, keys: Str, done: Str, take version: Snapshot) {
  version.map.next_number = @now.map.next_number
  @arrive(keys, done, version)
}

fn Trial.arrive(edit self, keys: Str, done: Str, next: Snapshot) {
  @driver.state.mark_saved()
  @driver.press(keys)
  expect @driver.state.is_unsaved
  match changed_verdicts(@now.map, next.map) {
    [] => @expect_notice("{done} No verdict changed.")
    changes => @expect_changes("{done} Now ", changes)
  }

  @now = next
  if @pin is some(pinned) and (not next.map.has(pinned) or next.map.verdicts()[pinned] is :stands) {
    @pin = none
  }
}

fn changed_verdicts(before: PlainMap, after: PlainMap) -> List<Text> {
  (was, now) = (before.verdicts(), after.verdicts())
  changed = after.outline().filter(number => before.has(number) and was[number] != now[number])
  changed
    .sorted_by(number => (after.point(number).under is not none, number))
    .map(number => "#{number} {verb(now[number])}")
}

// The claim that the stars should be for.
fn Trial.goal(self) -> Size? {
  goal = @pin else try @now.map.path(try @now.cursor).last()
  if @now.map.verdicts()[goal] is :stands { none } else { goal }
}

fn Trial.expect_notice(self, line: Str) { expect @driver.status_line() == line }

// Each way to word the line accounts for every change, and the one that lists most and fits has to
// be shown. This tries each at the width that it needs, and at one column less.
fn Trial.expect_changes(self, start: Str, changes: [Text]) {
  whole = "{start}{changes.join(", ")}."
  var wordings: List<Text> = [whole]
  for listed in reverse 1..changes.size {
    wordings.push("{start}{changes[..listed].join(", ")}, and {changes.size - listed} more.")
  }

  var resized = copy @driver
  for wording in wordings {
    for columns in [wording.char_count(), wording.char_count() - 1] {
      resized.resize((columns, 16))
      expect resized.status_line()
        == (wordings.first_where(line => line.char_count() <= columns)
          else unicode.truncate(whole, columns))
    }
  }
}

fn Trial.expect_screen(self) {
  map = @now.map
  verdicts = map.verdicts()
  shown = map.outline().map(number => verdicts[number])
  counts = Verdict.all.map(verdict => shown.count(each => each == verdict))
  expect @driver.screen.lines()[0]
    .ends_with("✓ {counts[0]} standing   ✗ {counts[1]} fallen   ? {counts[2]} undecided")

  cursor = @now.cursor else {
    expect @panel(1) == ["The map is empty. Press n to enter a proposal."]
    expect not @driver.screen.contains("rescue")
    return
  }

  plans = if @goal() is some(goal) { map.shortest_plans(goal) } else { [] }
  expect @panel(1) == map.outline().map(number => @row(number, verdicts[number], plans))
  expect @driver.selection.contains("{mark(verdicts[cursor])} #{cursor} ")
  expect @driver.advice_line() == @advice_line(plans)

  expect @driver.screen.contains("Why #{cursor} {verb(verdicts[cursor])} ")
  expect @panel(3)[0].contains(" #{cursor} ")
  for line in @panel(3).filter(line => not line.starts_with(" ")) {
    number = line.split(' ').get(1)?.trim_prefix("#").to_int() else panic("no number in {line}")
    expect line.starts_with("{mark(verdicts[number])} #{number} {map.point(number).text} — ")
  }
}

// Returns the lines that aren't blank between one vertical border and the next.
fn Trial.panel(self, border: Size) -> List<Text> {
  cells = @driver.screen.lines().filter_map(line => line.split_text("│").get(border))
  cells.map(cell => "{cell.trim_end()}").filter(cell => not cell.is_empty())
}

fn Trial.row(self, number: Size, verdict: Verdict, plans: [List<Size>]) -> Text {
  point = @now.map.point(number)
  depth = @now.map.path(number).size - 1
  var line = match depth {
    0 => ""
    1..=12 => "{"  ".repeat(depth - 1)}↳ "
    else => "{"depth {depth}".pad_start(21)} ↳ "
  }

  line.add("{mark(verdict)} #{number} {point.text}")
  if not point.links.is_empty() { line.add(" → {labels(point.links)}") }
  if plans.first_where(plan => plan.has(number)) is some(plan) and @goal() is some(goal) {
    line.add(
      if plan.size == 1 { " ★ rebut to rescue #{goal}" } else { " ☆ a step to rescue #{goal}" }
    )
  }

  if @held == number { line.add(" ◀ held") }
  line
}

fn Trial.advice_line(self, plans: [List<Size>]) -> Text {
  goal = @goal() else return ""
  star = if plans.any(plan => plan.size > 1) { "☆" } else { "★" }
  "{star} {advice(goal, plans)}{if @pin is none { "" } else { " (Pinned until Esc.)" }}"
}

table mark(verdict: Verdict) -> Str {
  :stands    => "✓"
  :falls     => "✗"
  :undecided => "?"
}

table verb(verdict: Verdict) -> Str {
  :stands    => "stands"
  :falls     => "falls"
  :undecided => "is undecided"
}

test "the screen agrees with the model after any gestures" (
  steps: List<Step>,
  gestures: List<Gesture>,
) {
  var trial = Trial.new(after_steps(steps.first_items(6)))
  trial.expect_screen()
  for gesture in gestures.first_items(20) { trial.perform(gesture) }
}

// Generated maps seldom change ten verdicts at once, which takes a second digit to say.
test "a preview and a notice account for any number of changes" {
  count = each(1..=13)
  var trial = Trial.new(options(count))
  trial.perform(:go(u8(count + 1)))
  trial.perform(:move(1, each(none, some(Detour.miss)), :enter))
  expect trial.now.map.verdicts().count(verdict => verdict is :falls) == 1
  trial.perform(:undo)
}

// Generated lists are mostly short, but a stale star or pin can take many gestures to reach.
test "the screen agrees with the model through a long session" (seed: u64) {
  set_time_limit(120s)
  var rng = random.new(seed)
  var trial = Trial.new(launch())
  for _ in 0..150 {
    choice = u8(rng.below(256))
    direction: Direction = if rng.below(2) == 0 { :up } else { :down }
    detour = Detour.all[rng.below(Detour.all.size)]
    growth: Gesture = if trial.now.map.points.size < 10 { :object } else { :delete }
    gestures: List<Gesture> = [
      :go(choice),
      :go(choice),
      :step(direction),
      :propose,
      growth,
      growth,
      growth,
      growth,
      :reword,
      :delete,
      :promote,
      :reorder(direction),
      :move(choice, none, :enter),
      :move(choice, detour, :enter),
      :move(choice, none, :escape),
      :link(choice, none, :enter),
      :link(choice, detour, :enter),
      :link(choice, detour, :escape),
      :merge(choice, none, :enter),
      :merge(choice, detour, :escape),
      :detour(detour),
      :undo,
      :undo,
      :undo,
      :redo,
      :redo,
      :pin,
      :pin,
      :unpin,
      :next_star,
      :next_star,
    ]
    trial.perform(gestures[rng.below(gestures.size)])
  }

  trial.perform(:reopen)
}
