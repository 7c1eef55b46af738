// Tells Esc from Alt. A terminal sends Alt-A as Esc and `a`, which is also how those two keys look
// if they arrive together. Here they're two keys, except for the Alt keys that edit a prompt.
import extra/term_ui as ui
import extra/tui

// No sequence begins with this way to write Esc, which is from kitty's protocol.
const escape = "\x1b[27u"

const alt_backspace = "\x1b\x7f"

// Some terminals send Ctrl-H for Backspace.
const alt_ctrl_h = "\x1b\x08"

// These Alt keys are passed on as they're sent.
const editing_keys: List<Text> = ["\x1bb", "\x1bf", "\x1bd", alt_backspace]

pub type Keyboard { parser: tui.InputParser }

pub fn Keyboard.new() -> Keyboard {
  Keyboard { parser: tui.InputParser.new(ui.Options {}.max_paste_bytes) }
}

// Returns the keys, clicks and pastes that these bytes complete, written so that no two of them can
// run together.
pub fn Keyboard.push(edit self, bytes: [u8]) -> List<u8> {
  @parser.push(bytes)
  @whole_keys()
}

// How long to wait for the rest of a key that may have begun, before calling `flush`.
pub fn Keyboard.patience(self) -> Duration { @parser.next_timeout() else forever }

pub fn Keyboard.flush(edit self) -> List<u8> {
  @parser.flush()
  @whole_keys()
}

fn Keyboard.whole_keys(edit self) -> List<u8> {
  var keys = List<u8>()
  while @next_key() is some(key) { keys.extend(key) }

  keys
}

fn Keyboard.next_key(edit self) -> List<u8>? {
  for key in editing_keys {
    if @parser.skip_sequence(key) { return copy key.bytes }
  }

  if @parser.skip_sequence(alt_ctrl_h) { return copy alt_backspace.bytes }

  match try @parser.next_without_alt() {
    :key(:escape, :plain) => copy escape.bytes
    // Esc and [ or O, which turned out not to begin a sequence.
    :key(:char(second), :alt) => concat([escape, "{second}"])
    :paste(text) => concat(["\x1b[200~", text, "\x1b[201~"])
    :unknown(_) => List<u8>()
    else => copy @parser.last_bytes()
  }
}
