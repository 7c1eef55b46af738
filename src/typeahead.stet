// Reads the terminal in a task of its own, and holds the keys until the screen is ready for them.
//
// The terminal counts as closed once its input has ended, or a signal has come. The screen then
// goes on unseen, to take the keys that are left, and only its slow work is stopped.
import cores
import screen_io { ScreenIo }
import tasks
import ./closing { time_for_output }
import ./keyboard { Keyboard }

const read_size = 65536
const changed = tasks.Notify.new()

pub shared port Typeahead = Backlog { add, remove, is_ready, close, closed_at, postpone, postponed }

pub type Backlog { keys: Deque<u8> = Deque(), closing: MonotonicTime? = none, unwritten: Text = "" }

pub fn Backlog.new() -> Backlog { Backlog {} }

fn Backlog.add(edit self, keys: [u8]) {
  for byte in keys { @keys.push_back(byte) }
  changed.wake_all()
}

fn Backlog.remove(edit self, max_bytes: Size) -> List<u8> {
  var keys = List<u8>()
  while keys.size < max_bytes and @keys.pop_front() is some(byte) { keys.push(byte) }

  keys
}

fn Backlog.is_ready(self) -> Bool { @closing is not none or not @keys.is_empty() }

fn Backlog.close(edit self, now: MonotonicTime) {
  @closing = now
  changed.wake_all()
}

fn Backlog.closed_at(self) -> MonotonicTime? { @closing }

fn Backlog.postpone(edit self, text: Str) { @unwritten.add(text) }

fn Backlog.postponed(self) -> Text { @unwritten }

// Returns when the input ends, or the task is canceled.
pub fn read_keys() {
  var keys = Keyboard.new()
  loop {
    match tasks.limit_waits(keys.patience(), () => ScreenIo.read(read_size)) {
      :bytes(bytes) => Typeahead.add(keys.push(bytes))
      :timed_out => Typeahead.add(keys.flush())
      :closed | :canceled | :malformed => break
    }
  }

  Typeahead.add(keys.flush())
  Typeahead.close(Clock.monotonic())
}

pub fn is_closed() -> Bool { Typeahead.closed_at() is not none }

// How much is left of the time that's allowed after the terminal closes.
pub fn time_left(allowed: Duration) -> Duration {
  closed_at = Typeahead.closed_at() else return forever
  closed_at + allowed - Clock.monotonic()
}

fn until_closed_for<R>(allowed: Duration, f: fn() -> R) -> R {
  tasks.cancel_when(f, () => {
    if changed.wait_until(forever, is_closed) and time_left(allowed) > 0s {
      _ = tasks.sleep(time_left(allowed))
    }
  })
}

// Keys are still read while `f` runs. Returns none if it hasn't finished by the time that's allowed
// after the terminal closes.
pub fn compute<R: Copy + Owned>(allowed: Duration, f: pure fn() -> R allowing tasks.Pauses) -> R? {
  until_closed_for(allowed, () => cores.compute(f))
}

// The terminal, as the screen sees it. Once that's closed it may never take more output, so nothing
// waits for it.
pub data Relay {}

pub Relay is ScreenIo {
  forward size, palette, is_full_screen, hold, release, wait_for_resize

  fn draw(self, text: Str) -> ScreenIo.draw {
    outcome = until_closed_for(0s, () => ScreenIo.draw(text))
    if is_closed() or outcome is :malformed { :done } else { outcome }
  }

  fn write(self, text: Str) {
    if is_closed() { Typeahead.postpone(text) } else { ScreenIo.write(text) }
  }

  fn suspend(self) -> ScreenIo.suspend {
    if is_closed() { :unavailable } else { until_closed_for(0s, () => ScreenIo.suspend()) }
  }

  fn read(self, max_bytes: Size) -> ScreenIo.read {
    if not changed.wait_until(forever, () => Typeahead.is_ready()) { return :canceled }
    keys = Typeahead.remove(max_bytes)
    if keys.is_empty() { :closed } else { :bytes(keys) }
  }
}

// Writes what a Relay has postponed. If the terminal won't take it, nor would it take anything
// else, so the program ends here.
pub fn finish_output() {
  if not is_closed() { return }
  if tasks.limit_waits(time_for_output, () => ScreenIo.draw(Typeahead.postponed())) is :timed_out {
    tasks.quit(1)
  }
}
