// Reads the terminal in a task of its own, and holds the keys until the screen is ready for them.
import screen_io { ScreenIo }
import tasks
import ./keyboard { Keyboard }

const read_size = 65536
const changed = tasks.Notify.new()

pub shared port Typeahead = Backlog { add, remove, is_ready, close }

pub type Backlog { keys: Deque<u8> = Deque(), is_closed: Bool = false }

pub fn Backlog.new() -> Backlog { Backlog {} }

fn Backlog.add(edit self, keys: [u8]) {
  for byte in keys { @keys.push_back(byte) }
  changed.wake_all()
}

fn Backlog.remove(edit self, max_bytes: Size) -> List<u8> {
  var keys = List<u8>()
  while keys.size < max_bytes and @keys.pop_front() is some(byte) { keys.push(byte) }

  keys
}

fn Backlog.is_ready(self) -> Bool { @is_closed or not @keys.is_empty() }

fn Backlog.close(edit self) {
  @is_closed = true
  changed.wake_all()
}

// Returns when the input ends, or the task is canceled.
pub fn read_keys() {
  var keys = Keyboard.new()
  loop {
    match tasks.limit_waits(keys.patience(), () => ScreenIo.read(read_size)) {
      :bytes(bytes) => Typeahead.add(keys.push(bytes))
      :timed_out => Typeahead.add(keys.flush())
      :closed | :canceled | :malformed => break
    }
  }

  Typeahead.add(keys.flush())
  Typeahead.close()
}

// The terminal, as the screen sees it.
pub data Relay {}

pub Relay is ScreenIo {
  forward size, palette, is_full_screen, hold, release, draw, write, wait_for_resize, suspend

  fn read(self, max_bytes: Size) -> ScreenIo.read {
    if not changed.wait_until(forever, () => Typeahead.is_ready()) { return :canceled }
    keys = Typeahead.remove(max_bytes)
    if keys.is_empty() { :closed } else { :bytes(keys) }
  }
}
