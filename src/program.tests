// Helpers for the tests that run the real main on a simulated machine.
import extra/tui
import server/scenarios { HostProcess, becomes_true, read_file, start_command }
import ./debate { Debate }
import ./samples { written }

// The proposals are #1 and #3, with #2 under #1.
pub fn small_map() -> Text { samples.parse("Point 1\n  Point 2\nPoint 3").to_json() }

pub fn screen(process: HostProcess) -> Text {
  var pane = tui.Pane.new(80, 24, 0)
  _ = pane.push(process.terminal_output().bytes)
  pane.frame(0).text()
}

// Types the keys, and waits for the screen to show the text.
pub fn press(process: HostProcess, keys: Str, expected: Str) {
  process.type_text(keys)
  expect becomes_true(2s, () => screen(process).contains(expected))
}

pub fn start(name: Str = "map.json") -> HostProcess {
  process = start_command(name, has_terminal: true)
  press(process, "", "Map of Objections")
  process
}

pub fn quit(process: HostProcess) {
  process.type_text("q")
  expect process.wait_for_exit(1s) == 0
}

pub fn saved_outline() -> Text? {
  written(Debate.from_json(try read_file("map.json"))) catch _ { panic("the file is damaged") }
}
