// These tests type keys into the view, with no terminal.
import ./debate { Debate }
import ./samples { launch, parse, written }

type Driver { state: App, session: ui.Session, screen: Text = "" }

fn Driver.new(source: Debate, size: (Int, Int) = (80, 24)) -> Driver {
  var driver = Driver { state: App.new(source), session: ui.Session.new(size) }
  driver.press("")
  driver
}

fn Driver.press(edit self, typed: Str) {
  @session.send_keys(typed, uses_alt: false)
  edit state = @state
  @screen =
    @session.render((edit provider) => with ui.View = edit provider { show(edit state) }).text()
}

fn Driver.outline(self) -> Text { written(@state.map.debate) }

test "an empty map says how to begin, and has nothing to attack" {
  var driver = Driver.new(Debate.new())
  driver.press("ae")
  expect driver.screen.contains("Press n to enter a proposal") and driver.state.mode is :browsing
}

test "each claim is marked with its verdict as the debate is entered" {
  var driver = Driver.new(Debate.new())
  driver.press("nShip it\raToo risky\r")
  expect driver.screen.contains("✗ #1 Ship it") and driver.screen.contains("↳ ✓ #2 Too risky")
  driver.press("aWe can roll back quickly\r")
  expect driver.screen.contains("✓ #1 Ship it") and driver.screen.contains("✓ 2 standing")
  expect driver.screen.contains("Added. Now #1 stands, #2 falls.")
}

test "a claim is reworded from its present text" {
  var driver = Driver.new(launch())
  driver.press("\x1b[Be again\r")
  expect driver.screen.contains("#2 The tests are flaky again")
}

test "blank text and Esc add nothing" {
  var driver = Driver.new(parse("a"))
  driver.press("a  \r")
  expect driver.screen.contains("Objection to #1")
  driver.press("never mind\x1b")
  expect driver.outline() == "a" and driver.state.mode is :browsing
}

test "a deep reply stays on the screen" {
  var driver = Driver.new(parse("a"))
  driver.press("aNo\r".repeat(59) + "aThe last word\r")
  expect driver.screen.contains("depth 60 ↳ ✓ #61 The last word")
}
