// These tests give examples of what the keys do. screen.tests tries generated sessions.
import ./debate { Debate }
import ./driver { Driver }
import ./judged { Judged }
import ./plain_map { labels }
import ./samples { database, exchange, launch, nested, options, parse, slow_and_dear }
import ./summary

// Returns the numbers of the claims on the screen whose rows have these words.
fn rows_shown(driver: Driver, words: Str = "") -> Text {
  first_panel =
    driver.screen.cut_text("╰").0.lines().filter_map(line => line.split_text("│").get(1))
  rows = first_panel.filter(row => row.contains(words))
  rows.filter_map(row => row.words().first_where(word => word.starts_with("#"))).join(", ")
}

fn steps_shown(driver: Driver) -> Text { rows_shown(driver, " ☆ a step to rescue #1") }

test "an empty map says how to begin, and has nothing to attack" {
  var driver = Driver.new(Debate.new())
  driver.press("ae")
  expect driver.screen.contains("Press n to enter a proposal") and driver.state.mode is :browsing
}

test "each claim is marked with its verdict as the debate is entered" {
  var driver = Driver.new(Debate.new())
  driver.press("nShip it\raToo risky\r")
  expect driver.screen.contains("✗ #1 Ship it") and driver.screen.contains("↳ ✓ #2 Too risky")
  driver.press("aWe can roll back quickly\r")
  expect driver.screen.contains("✓ #1 Ship it") and driver.screen.contains("✓ 2 standing")
  expect driver.screen.contains("Added. Now #1 stands, #2 falls.")
}

test "a claim is reworded from its present text" {
  var driver = Driver.new(launch())
  driver.press("\x1b[Be again\r")
  expect driver.screen.contains("#2 The tests are flaky again")
}

test "each prompt names the claim that it's about, once a deletion has left a gap" {
  (key, title) = each(
    ("a", "Objection to #4"),
    ("e", "Reword #4"),
    ("m", "Move #4"),
    ("l", "Link #4"),
    ("M", "Merge #4"),
  )
  var driver = Driver.new(launch())
  driver.press("jdj{key}")
  (_, some(below)) = driver.screen.cut_text(title) else panic("there's no {title}")
  if key == "a" { expect below.lines()[1].contains("Nobody is on call") }
}

test "blank text and Esc add nothing" {
  var driver = Driver.new(parse("a"))
  driver.press("a  \r")
  expect driver.screen.contains("Objection to #1")
  driver.press("never mind\x1b")
  expect driver.outline() == "a" and driver.state.mode is :browsing
}

test "a deep reply stays on the screen" {
  var driver = Driver.new(parse("a"))
  driver.press("aNo\r".repeat(59) + "aThe last word\r")
  expect driver.screen.contains("depth 60 ↳ ✓ #61 The last word")
}

test "a move shows its effect before it's made" {
  var driver = Driver.new(launch())
  driver.press("jjjmkk")
  expect driver.screen.contains("Move #4 under which claim?")
  expect driver.screen.contains("If you press Enter, #1 stands.")
  expect driver.state.map.debate == launch()
  driver.press("\r")
  expect driver.screen.contains("Moved. Now #1 stands.") and driver.state.selected == 3
}

test "a preview that doesn't fit says how many more verdicts will change" {
  start = "If you press Enter, #1 stands, #2 stands, #3 stands, #4 stands"
  (columns, ending) = each(
    (80, ", and 5 more."),
    (116, ", #5 stands, #6 stands, #7 stands, and 2 more."),
    (117, ", #5 stands, #6 stands, #7 stands, #8 stands, #9 falls."),
  )
  var driver = Driver.new(options(8), (columns, 24))
  driver.press("/#10\rm/#9\r")
  expect driver.status_line() == start + ending
}

test "a notice that doesn't fit says how many more verdicts changed" {
  var driver = Driver.new(options(8))
  driver.press("/#10\rm/#9\r\r")
  expect driver.status_line()
    == "Moved. Now #1 stands, #2 stands, #3 stands, #4 stands, #5 stands, and 4 more."
}

test "a failed search in front of a preview takes the columns that its characters need" {
  query = each("zzzz", "遅い", "e\u{301}zzz", "👩\u{200d}🔬zz")
  (columns, ending) = each((78, "#2 stands, and 7 more."), (77, "and 8 more."))
  var driver = Driver.new(options(8), (columns, 24))
  driver.press("/#10\rm/#9\r/{query}\r")
  expect driver.status_line()
    == "No claim matches “{query}”. If you press Enter, #1 stands, {ending}"
}

test "a preview is cut if not even one change fits with the count" {
  (columns, ending) = each((42, "and 8 more."), (41, "#2 stands…"))
  var driver = Driver.new(options(8), (columns, 24))
  driver.press("/#10\rm/#9\r")
  expect driver.status_line() == "If you press Enter, #1 stands, {ending}"
}

test "a move under the claim's own reply is refused, and Esc cancels one" {
  var driver = Driver.new(launch())
  driver.press("jmj\r")
  expect driver.screen.contains("can't be nested under itself")
  driver.press("mjj\x1b")
  expect driver.state.map.debate == launch() and driver.state.selected == 1
}

test "a cross-link can close a circle, and choosing it again removes it" {
  var driver = Driver.new(parse("Tabs\n  Spaces"))
  driver.press("lj\r")
  expect driver.screen.contains("? #1 Tabs → #2") and driver.screen.contains("? 2 undecided")
  driver.press("lj\r")
  expect driver.screen.contains("Unlinked. Now #1 falls, #2 stands.")
}

test "a link from a claim to itself shows its effect before it's made" {
  var driver = Driver.new(parse("a"))
  driver.press("l")
  expect driver.screen.contains("If you press Enter, #1 is undecided.")
  driver.press("\r")
  expect driver.screen.contains("Linked. Now #1 is undecided.")
}

fn entered_twice() -> Debate { parse("Buy it\n  Too dear\n  It costs too much") }

test "once a duplicate is merged, one rebuttal will do" {
  var driver = Driver.new(entered_twice())
  expect driver.advice_line() == "☆ Rescuing #1 takes 2 rebuttals. Rebut #2, #3."
  driver.press("jjMk")
  expect driver.screen.contains("Merge #3 into which claim?")
  expect driver.status_line() == "If you press Enter, no verdict changes."
  driver.press("\r")
  expect driver.status_line() == "Merged #3 into #2. No verdict changed."
  expect driver.outline() == "Buy it\n  Too dear" and driver.cursor_label() == "#2"
  expect driver.advice_line() == "★ To rescue #1, rebut #2."
}

test "Esc, or Enter on the duplicate itself, merges nothing" {
  var driver = Driver.new(entered_twice())
  driver.press("jjM" + each("k\x1b", "\r", "kj\r"))
  expect driver.state.map.debate == entered_twice() and not driver.state.is_unsaved
  expect driver.state.held is none and driver.cursor_label() == "#3"
}

test "Esc and d together close the help, and delete nothing while a claim is still held" {
  var driver = Driver.new(entered_twice())
  driver.press(each("Mjj", "jjMk") + "?\x1bd")
  expect driver.state.mode is :browsing and driver.state.held is not none
  expect driver.state.map.debate == entered_twice()
}

test "a merge brings the replies along, ends the duplicate's pin, and is one step for undo" {
  merged = "#1, #2, #5, #7, #4, #6, #8"
  var driver = Driver.new(nested([1, 1, 3, 2, 3, 5, 6]))
  driver.press("/#3\rg")
  expect driver.state.stars.pin == 3
  driver.press("M/#2\r\r")
  expect driver.status_line() == "Merged #3 into #2. Now #1 stands, #2 falls."
  expect rows_shown(driver) == merged
  expect driver.state.stars.pin is none and driver.advice_line() == ""
  driver.press("u")
  expect rows_shown(driver) == "#1, #2, #5, #7, #3, #4, #6, #8" and driver.screen.contains("✗ #1 ")
  driver.press("U")
  expect rows_shown(driver) == merged
  expect rows_shown(Driver.new(Debate.from_json(driver.state.map.debate.to_json()))) == merged
}

test "a pin on the kept claim outlasts a merge, and the duplicate's number stays used" {
  var driver = Driver.new(parse("twin\nkept\n  c\nlast twin"))
  driver.press("jgkMj\r/#4\rM/#2\r\r")
  expect driver.advice_line() == "★ To rescue #2, rebut #3. (Pinned until Esc.)"
  driver.press("nNew\r")
  expect driver.cursor_label() == "#5"
}

test "a duplicate in another thread leaves a link to its parent" {
  var driver = Driver.new(parse("a\nb"))
  driver.press("akept\r/#2\ratwin\r/#3\rae\r")
  driver.press("/#4\rM/#3\r")
  expect driver.status_line() == "If you press Enter, #2 stands."
  driver.press("\r")
  expect driver.outline() == "a\n  kept >2\n    e\nb" and driver.screen.contains("#3 kept → #2")
}

test "links to and from a duplicate pass to the kept claim" {
  var driver = Driver.new(parse("a\n  kept\n  twin"))
  driver.press("jad\rl/#3\r\rne\rl/#3\r\rnf\r/#3\rl/#6\r\r")
  expect driver.outline() == "a\n  kept\n    d >3\n  twin >6\ne >3\nf"
  driver.press("M/#2\r\r")
  expect driver.outline() == "a\n  kept >6\n    d\ne >2\nf"
  expect driver.status_line() == "Merged #3 into #2. No verdict changed."
}

test "a claim that's merged into its parent no longer attacks it" {
  var driver = Driver.new(parse("a\n  kept\n    twin"))
  driver.press("jjMk\r")
  expect driver.status_line() == "Merged #3 into #2. Now #1 falls, #2 stands."
  expect driver.outline() == "a\n  kept"
}

test "two proposals that attack each other merge into one that doesn't attack itself" {
  var driver = Driver.new(parse("kept >2\ntwin >1\n  c"))
  driver.press("jMk\r")
  expect driver.outline() == "kept\n  c" and driver.screen.contains("✗ #1 kept")
  expect not summary.markdown(driver.state.map.value).contains("#2")
}

test "a duplicate that attacks itself makes the kept claim do so" {
  var driver = Driver.new(parse("a\n  kept\n  twin >3"))
  driver.press("jjMk\r")
  expect driver.outline() == "a\n  kept >2"
  expect driver.screen.contains("? #1 a") and driver.screen.contains("? #2 kept → #2")
}

test "siblings are reordered, and an objection can become a proposal" {
  var driver = Driver.new(parse("a\n  b\n  c"))
  driver.press("jJ")
  expect driver.outline() == "a\n  c\n  b" and driver.screen.contains("No verdict changed.")
  driver.press("Kjp")
  expect driver.outline() == "a\n  b\nc"
}

test "a deletion can be undone and redone, until something else changes" {
  var driver = Driver.new(launch())
  driver.press("d")
  expect driver.screen.contains("Deleted 4 claims") and driver.state.selected is none
  driver.press("uu")
  expect driver.state.map.debate == launch()
  driver.press("U")
  expect driver.outline() == ""
  driver.press("ujdU")
  expect driver.screen.contains("Deleted 2 claims")
  expect driver.outline() == "Ship on Friday\n  Nobody is on call" and driver.state.selected == 0
}

test "a claim that's redone keeps its number, and one that's undone doesn't free it" {
  var driver = Driver.new(database())
  driver.press("/#4\raChecksums catch drift\ruU")
  expect driver.screen.contains("#13 Checksums catch drift")
  driver.press("duu/#7\raShe leaves in March\r")
  expect driver.screen.contains("#14 She leaves in March")
  expect driver.state.map.debate.find(13) is none
}

test "any keys leave the cursor on a claim, and can all be undone" (choices: List<u8>) {
  gestures = [
    "nx\r", "ay\r", "ez\r", "d", "m", "l", "M", "p", "j", "k", "J", "K", "u", "U", "\r", "\x1b",
  ]
  var driver = Driver.new(launch(), (40, 12))
  for choice in choices.first_items(30) {
    driver.press(gestures[choice % gestures.size])
    size = driver.state.map.debate.size()
    expect if driver.state.selected is some(index) { index < size } else { size == 0 }
  }

  var expected = launch()
  expected.use_numbers_below(driver.state.map.debate.next_number)
  for _ in choices { driver.state.undo() }
  expect driver.state.map.debate == expected
}

test "once the terminal has closed, r goes to a star that there was no time to find" {
  var driver = Driver.new(launch())
  driver.press_unseen("e!\rr")
  expect driver.state.stars.search is :awaited(0) and driver.cursor_label() == "#4"
}

test "keys do the same once the terminal has closed, with no stars and no reasons" (
  choices: List<u8>,
) {
  set_time_limit(120s)
  gestures = [
    "nx\r", "ay\r", "ay\r", "ez\r", "d", "m", "l", "M", "p", "j", "k", "J", "u", "U", "\r", "\x1b",
    "r", "r", "r", "g", "\t", "\x1b[B", "\x1b[H", "\x1b[5~", "\x1b[6~", "\x1b[<0;9;7M\x1b[<0;9;7m",
  ]
  size = each((80, 24), (120, 12))
  start = nested(List.filled_by(24, at => Size(at / 2 + 1)))
  var seen = Driver.new(start, size), unseen = Driver.new(start, size)
  for choice in choices.first_items(30) {
    seen.press(gestures[choice % gestures.size])
    unseen.press_unseen(gestures[choice % gestures.size])
    expect unseen.state.map.debate == seen.state.map.debate
    expect (unseen.state.selected, unseen.state.stars.pin)
      == (seen.state.selected, seen.state.stars.pin)
  }
}

test "the reasons follow the cursor, on a narrow screen or a wide one" {
  var driver = Driver.new(launch(), (each(80, 200), 24))
  expect driver.screen.contains("Ship on Friday — falls because #4 attacks it and stands.")
  driver.press("j")
  expect driver.screen.contains("Why #2 falls")
  expect driver.screen.contains("We fixed them — stands because nobody has challenged it.")
}

test "the reasons name the circle behind the claim under the cursor" {
  var driver = Driver.new(parse("a >1\nb >2\nc"), (300, 24))
  driver.press("j")
  expect driver.screen.contains("circle #2 → #2.") and driver.screen.count("circle") == 1
  driver.press("j")
  expect not driver.screen.contains("circle")
}

test "each verdict has a color of its own" {
  driver = Driver.new(parse("a\n  b\nc >3"))
  expect driver.color_of("✗ #1") == :red and driver.color_of("✓ #2") == :green
  expect driver.color_of("? #3") == :yellow
}

test "Tab goes to a long chain of reasons, to scroll it" {
  var driver = Driver.new(parse("a" + "\n  b\n    c".repeat(20) + "\n  d\n    the end"))
  expect not driver.screen.contains("the end")
  driver.press("\t\x1b[F")
  expect driver.screen.contains("the end — stands") and driver.state.selected == 0
}

test "paging down reaches every claim of a long map, and every one of its reasons" {
  (focus, margin) = each(("", "↳ "), ("\t", "│"))
  var driver = Driver.new(exchange(150), (80, 60))
  driver.press(focus)
  var seen = ""
  while not seen.ends_with(driver.screen) {
    seen.add(driver.screen)
    driver.press("\x1b[6~")
  }

  for number in 2..=300 {
    expect seen.contains("{margin}{if number % 2 == 0 { "✓" } else { "✗" }} #{number} a")
  }
}

test "after a deletion, the next claim's reasons start at the top" {
  var driver = Driver.new(parse("a\nb\n  c >1" + "\n    d\n      e".repeat(10)))
  driver.press("\t\x1b[F")
  driver.press("d")
  expect driver.screen.contains("#2 b — falls because")
}

test "however the cursor comes to another claim, its reasons start at the top" {
  gestures = ["j", "k", "d", "u", "U", "r", "/#3\r"]
  var driver = Driver.new(parse("a\nb\nc\n  d >1 >2" + "\n    e\n      f".repeat(10)))
  for gesture in [each(gestures), each(gestures)] {
    was = driver.cursor_label()
    driver.press("\t\x1b[F")
    driver.press(gesture)
    if driver.cursor_label() != was {
      expect driver.reasons()[0].contains(" {driver.cursor_label()} ")
    }
  }
}

test "following the highlight rescues the proposal" {
  var driver = Driver.new(launch())
  expect driver.screen.contains("#4 Nobody is on call ★ rebut to rescue #1")
  expect driver.screen.count("★ rebut") == 1
  driver.press("raAnn volunteered\r")
  expect driver.screen.contains("✓ #1 Ship") and not driver.screen.contains("rescue")
  driver.press("u")
  expect driver.screen.contains("To rescue #1, rebut #4.")
}

test "the highlights are worked out again after a change" {
  var driver = Driver.new(launch())
  driver.press("aIt's a holiday\r")
  expect driver.advice_line() == "☆ Rescuing #1 takes 2 rebuttals. Rebut #4, #5."
}

test "the highlights follow the cursor's thread, except on the way to one of them" {
  var driver = Driver.new(parse("a >2\nb >1"))
  driver.press("r")
  expect driver.state.selected == 1 and driver.screen.contains("To rescue #1, rebut #2. (Pinned")
  driver.press("\x1b")
  expect driver.screen.contains("To rescue #2, rebut #1.")
}

test "any fallen claim can be pinned as the goal, until it's deleted" {
  var driver = Driver.new(parse("a\n  b\n  c\n    d"))
  driver.press("jjgkd")
  expect driver.screen.contains("To rescue #3, rebut #4.")
  driver.press("jd")
  expect driver.state.stars.pin is none and driver.state.stars.search is :unneeded
}

test "a pin ends when its claim is rescued, and the stars go back to the proposal" {
  var driver = Driver.new(parse("a\n  b\n    c"))
  driver.press("jg")
  expect driver.screen.contains("To rescue #2, rebut #3. (Pinned")
  driver.press("raNo\r")
  expect driver.screen.contains("To rescue #1, rebut any one of #2, #4.")
  expect not driver.screen.contains("Pinned")

  // The claim falls again, but it's no longer the goal.
  driver.press("u")
  expect driver.screen.contains("✗ #2 b") and not driver.screen.contains("rescue")
}

test "a pin is shown with its goal, at any width and beside any number of stars" {
  var driver = Driver.new(exchange(each(1..=30)), (each(40, 60, 80, 110, 160), 24))
  driver.press("g")
  advice = driver.screen.lines().first_where(line => line.starts_with("★ To rescue #1"))
  expect advice?.ends_with("(Pinned until Esc.)") == true
}

test "a plan and its steps follow a change and its undo" {
  var driver = Driver.new(database())
  driver.press("aIt costs too much\r")
  expect driver.advice_line() == "☆ Rescuing #1 takes 2 rebuttals. Rebut #4, #13."
  expect steps_shown(driver) == "#4, #13"
  driver.press("aIt pays for itself\r")
  expect driver.advice_line() == "★ To rescue #1, rebut #4." and not driver.screen.contains("☆")
  driver.press("u")
  expect driver.advice_line() == "☆ Rescuing #1 takes 2 rebuttals. Rebut #4, #13."
  expect steps_shown(driver) == "#4, #13"
}

test "every shortest plan is marked, in any order, and only a step shortens the plan" {
  (keys, advice, steps) = each(
    ("", "☆ Rescuing #1 takes 2 rebuttals. Rebut #2, #3.", "#2, #5, #3"),
    ("/#2\rJ", "☆ Rescuing #1 takes 2 rebuttals. Rebut #2, #3.", "#3, #2, #5"),
    ("/#4\raNo\r", "☆ Rescuing #1 takes 2 rebuttals. Rebut #2, #3.", "#2, #3"),
    ("/#5\raNo\r", "★ To rescue #1, rebut #3.", ""),
  )
  var driver = Driver.new(slow_and_dear())
  driver.press(keys)
  expect driver.advice_line() == advice and steps_shown(driver) == steps
}

test "a fallen claim can be a step, though rebutting it changes no verdict" {
  var driver = Driver.new(parse("a\n  b >3\n  c"))
  expect driver.advice_line() == "☆ Rescuing #1 takes 2 rebuttals. Rebut #2, #3."
  expect steps_shown(driver) == "#2, #3"
  driver.press("jjaNo\r")
  expect driver.status_line() == "Added. No verdict changed."
  expect driver.advice_line() == "★ To rescue #1, rebut #2."
}

test "the rebuttal that would fell the most objections needn't be a step" {
  var sample = nested([1, 1, 1, 1, 1, 1, 2, 6, 7, 8, 9, 10])
  for (from, to) in [(8, 3), (8, 4), (8, 5), (9, 2), (9, 3), (10, 4), (10, 5)] {
    sample.toggle_link(from - 1, to - 1)
  }

  driver = Driver.new(sample, (80, 30))
  expect driver.advice_line() == "☆ Rescuing #1 takes 2 rebuttals. Rebut #12, #13."
  expect steps_shown(driver) == "#12, #13"
}

test "r pins the goal on the way to a step, and stays put if nothing can rescue it" {
  var driver = Driver.new(parse("a >2 >3\nb >1 >3\nc >1 >2"))
  for label in ["#2", "#3"] {
    driver.press("r")
    expect driver.cursor_label() == label
    expect driver.advice_line()
      == "☆ Rescuing #1 takes 2 rebuttals. Rebut #2, #3. (Pinned until Esc.)"
  }

  driver.press("\x1b")
  expect driver.advice_line() == "☆ Rescuing #3 takes 2 rebuttals. Rebut #1, #2."
  driver.press("l\rr")
  expect driver.advice_line() == "★ Nothing can rescue #3, since it attacks itself."
  expect driver.cursor_label() == "#3" and not driver.screen.contains("to rescue")
}

test "a plan that doesn't fit on the advice line ends with a count" {
  start = "☆ Rescuing #1 takes 40 rebuttals. Rebut #2, #3"
  var driver = Driver.new(nested(List.filled(40, Size(1))))
  expect driver.advice_line() == "{start}, #4, #5, #6, #7, #8, and 33 more."
  driver.press("g")
  expect driver.advice_line() == "{start}, and 38 more. (Pinned until Esc.)"
}

// Each of 60 objections has a reply that has been rebutted, and that attacks three others too.
fn tangle() -> Debate {
  var built = nested(List.filled_by(180, at => Size(max(at - 58, 1))))
  for at in 0..60 {
    for offset in [1, 7, 19] { built.toggle_link(61 + at, 1 + (at + offset) % 60) }
  }

  built
}

fn stands_after_rebutting(source: Debate, numbers: [Size]) -> Bool {
  var tried = copy source
  for number in numbers { _ = tried.add("rebuttal", number - 1) }

  Judged.new(tried).verdict(0) is :stands
}

test "a tangle gets a plan with no claim to spare, in any order and after reopening" {
  set_time_limit(120s)
  var driver = Driver.new(tangle(), (200, 200))
  page = summary.markdown(driver.state.map.value)
  plan = page.lines().filter_map(line => {
    Size(try (try line.strip_prefix("- Rebut #")).cut(' ').0.to_int())
  })

  advice = "Rescuing #1 takes at most {plan.size} rebuttals. Rebut {labels(plan)}."
  expect page.contains("\n{advice}\n") and not page.contains("Other shortest")
  expect driver.advice_line() == "☆ {advice}"
  expect steps_shown(driver).split_text(", ").list().sorted()
    == plan.map(number => "#{number}").sorted().map(label => label[..])

  expect stands_after_rebutting(tangle(), plan)
  for spare in plan {
    expect not stands_after_rebutting(tangle(), plan.filter(number => number != spare))
  }

  driver.press("jJ")
  expect driver.status_line() == "Reordered. No verdict changed."
  reopened = Driver.new(Debate.from_json(driver.state.map.debate.to_json()), (200, 200))
  expect driver.advice_line() == "☆ {advice}" and reopened.advice_line() == "☆ {advice}"
}

test "stars that don't fit on the advice line are counted" {
  expect Driver.new(exchange(20)).advice_line()
    == "★ To rescue #1, rebut any one of #2, #4, #6, #8, #10, #12, #14, and 13 more."
}

test "the advice leaves room for a pin, and is cut if not even one number fits with the count" {
  (columns, ending) = each(
    (73, "#2, #4, and 18 more."),
    (72, "#2, and 19 more."),
    (69, "#2, and 19 more."),
    (68, "#2, #4, #6, #8…"),
  )
  var driver = Driver.new(exchange(20), (columns, 24))
  driver.press("g")
  expect driver.advice_line() == "★ To rescue #1, rebut any one of {ending} (Pinned until Esc.)"
}

test "a claim is found by its words or its number, even while choosing a target" {
  var driver = Driver.new(launch())
  driver.press("/FIXED\r")
  expect driver.state.selected == 2
  driver.press("l/#4\r\r")
  expect driver.screen.contains("We fixed them → #4")
  driver.press("/99\r")
  expect driver.screen.contains("No claim matches “99”.") and driver.state.selected == 2
  driver.press("/ship\r")
  expect driver.state.selected == 0
}

test "searching again visits each match in turn" {
  var driver = Driver.new(parse("cost\n  time\n  cost\ncost"))
  for label in ["#3", "#4", "#1"] {
    driver.press("/cost\r")
    expect driver.cursor_label() == label
  }
}

test "a search that finds nothing doesn't hide the preview, or outlast the next search" {
  var driver = Driver.new(launch())
  driver.press("jjl/#4\r/zzz\r")
  expect driver.screen.contains("If you press Enter, #1 stands, #4 falls.")
  driver.press("/on call\r")
  expect not driver.screen.contains("No claim matches")
}

test "words are found in any case or spelling of an accent, and +1 isn't a claim's number" {
  (text, query) = each(
    ("ΚΟΣΤΟΣ", "ΚΟΣ"),
    ("Straße", "STRASSE"),
    ("cafe\u{301}", "café"),
    ("café", "CAFE\u{301}"),
    ("Ann gave it +1", "+1"),
  )
  var driver = Driver.new(parse("a\n  {text}"))
  driver.press("/{query}\r")
  expect driver.state.selected == 1
}

test "the question about an export gives the whole of a long name, on a narrow screen" {
  file_name = "{"long".repeat(20)}.summary.md"
  var driver = Driver.new(launch(), (40, 24))
  driver.state.ask_before_export(file_name)
  driver.press("")
  inside = driver.screen.lines().filter_map(line => line.split_text("│").get(2))
  expect inside.map(line => "{line.trim()}").join("").contains(file_name)
}

test "a click neither answers the question about an export nor reaches the map behind it" {
  var driver = Driver.new(launch())
  driver.state.ask_before_export("launch.summary.md")
  driver.press("")
  driver.press("\x1b[<0;5;5M\x1b[<0;5;5m")
  expect driver.screen.contains("Replace launch.summary.md?") and driver.state.selected == 0
}

test "the help fits a standard screen, and keys don't reach the map behind it" {
  var driver = Driver.new(launch())
  driver.press("?d")
  for (_, meaning) in keys.guide { expect driver.screen.contains(meaning) }
  expect driver.screen.contains("☆, a step in a plan") and driver.screen.contains("M        Merge")
  driver.press("\x1b")
  expect driver.state.mode is :browsing and driver.state.map.debate == launch()
}
