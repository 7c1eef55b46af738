// Types keys into the view, with no terminal.
import extra/term_ui as ui
import extra/tui { Color, Frame, Run }
import ./app { App }
import ./closing { time_to_search }
import ./debate { Debate }
import ./keyboard { Keyboard }
import ./samples { written }
import ./typeahead { Backlog, Typeahead }
import ./waiting

// `selection` is the part of the screen that the cursor is on.
pub data Driver {
  state: App,
  session: ui.Session,
  screen: Text = "",
  selection: Text = "",
  runs: List<Run> = [],
}

pub fn Driver.new(source: Debate, size: (Int, Int) = (80, 24)) -> Driver {
  var driver = Driver { state: App.new(source), session: ui.Session.new(size) }
  driver.press("")
  driver
}

pub fn Driver.press(edit self, typed: Str) {
  frame = with Typeahead = Backlog.new() { @frame_after(typed) }
  @screen = frame.text()
  @selection = ui.highlighted_text(frame)
  @runs = frame.runs().flat_map(row => row)
}

// Types as into a terminal that closed too long ago for there to be time to find the stars.
pub fn Driver.press_unseen(edit self, typed: Str) {
  with Typeahead = Backlog.new() {
    Typeahead.close(Clock.monotonic() - time_to_search)
    _ = @frame_after(typed)
  }
}

fn Driver.frame_after(edit self, typed: Str) -> Frame {
  var keys = Keyboard.new()
  @session.send_keys(concat([keys.push(typed), keys.flush()]).utf8_lossy())
  edit state = @state
  @session.render((edit provider) => with ui.View = edit provider {
    waiting.show_and_search(edit state)
  })
}

pub fn Driver.resize(edit self, size: (Int, Int)) {
  @session.resize(size)
  @press("")
}

pub fn Driver.color_of(self, text: Str) -> Color? {
  @runs.first_where(run => run.text.contains(text))?.style.color
}

pub fn Driver.outline(self) -> Text { written(@state.map.debate) }

pub fn Driver.cursor_label(self) -> Text {
  @state.map.debate.label(@state.selected else panic("the map is empty"))
}

pub fn Driver.advice_line(self) -> Text { @below_panels(1) }

// Returns the preview or the notice.
pub fn Driver.status_line(self) -> Text { @below_panels(2) }

fn Driver.below_panels(self, rows: Size) -> Text {
  lines = @screen.lines()
  border = lines.find_last_where(line => line.starts_with("╰")) else panic("there's no panel")
  lines[border + rows]
}

// On a narrow screen, returns the lines below the title of the reasons.
pub fn Driver.reasons(self) -> List<Text> {
  (_, some(panel)) = @screen.cut_text("╭ Why") else panic("no reasons are shown")
  panel.lines()[1..].map(line => "{line}")
}
