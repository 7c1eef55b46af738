// objections FILE [--summary]
//
// An argument map that works out which claims stand, fall or remain undecided.
import cli
import io
import screen_io { ScreenIo }
import sockets
import tasks
import terminal
import extra/term_ui as ui
import ./app { App }
import ./closing { time_for_keys, time_to_search, time_to_stop }
import ./debate { Debate }
import ./judged { Judged }
import ./map_file { MapFile }
import ./notice { Notice }
import ./summary
import ./summary_file { Draft, SummaryFile }
import ./typeahead { Typeahead }
import ./waiting

// Maps a debate, and works out which claims stand. The map is saved in FILE as it changes.
data Options {
  file: cli.File,
  summary: Bool,  // print the summary, and don't open the screen
}

Options is cli.Cli { file as "FILE" }

// Only `autosave` decides that the map has been saved.
claim never uses App.mark_saved except [autosave]

// Nothing writes to a file but a save and an export, which check it first, a copy under a new name,
// and an export that the user has confirmed.
claim never uses files except [
  files.read,
  MapFile.save,
  SummaryFile.save_if_harmless,
  map_file.save_copy,
  SummaryFile.overwrite,
]

claim never uses SummaryFile.overwrite except [export_if_requested]
claim never uses SummaryFile.save_if_harmless except [export_if_requested]

const save_interval = 250ms

type State {
  app: App,
  file: MapFile,
  summary: SummaryFile = SummaryFile.new(),
  // Once the terminal has closed, there may not be time for them all.
  has_dropped_keys: Bool = false,
  // What became of a map that couldn't be saved at exit.
  copy_outcome: Text? = none,
}

// The user can go on working after a failure, and the save is tried again.
fn autosave(path: Path, edit state: State) {
  // A map counts as saved only once that very map has been written.
  claim before App.mark_saved(saved) {
    last MapFile.save(_, path, source) returned _ and source == saved.map.debate
  }

  state.file.save(path, state.app.map.debate) catch e {
    state.app.save_error = "{e}"
    return
  }

  state.app.mark_saved()
}

// Files in the working folder are named after the map: "launch" for plans/launch.json.
fn short_name(map_name: Str) -> Str {
  (_, after_slash) = map_name.cut_last('/')
  (after_slash else map_name).trim_suffix(".json")
}

data Outdated {}

Outdated is Shown {
  fn text(self) -> LogLine { "someone else has changed the map's file." }
}

fn make_summary(map: Frozen<Judged>) -> Draft {
  page =
    typeahead.compute(time_to_search, () => summary.markdown(map.value)) else return :cut_short(map)
  :finished(page.into_bytes())
}

spec fn is_still_current(map_path: Path) -> Bool {
  make_summary called
    and after make_summary(_) returned _ { last MapFile.is_outdated(_, map_path) returned false }
}

fn export_if_requested(map_path: Path, name: Str, edit state: State) {
  claim before SummaryFile.overwrite(_, _, _) { (old state).app.export_request is some(:confirmed) }

  // The map goes to its file first, so that a crash can't free a number that a summary gives.
  claim before summary.markdown(_) {
    if (old state).app.is_unsaved { autosave called }
  }

  // No summary is exported from a map that someone else has changed, even while it was being made.
  claim before SummaryFile.overwrite(_, _, _) { is_still_current(map_path) }
  claim before SummaryFile.save_if_harmless(_, _, _) { is_still_current(map_path) }
  claim never uses summary.markdown except [make_summary]

  // A yes is good for one export.
  claim state.app.export_request is none

  request = state.app.take_export_request() else return
  if state.app.is_unsaved { autosave(map_path, edit state) }

  // This look only saves the wait.
  if state.file.is_outdated(map_path) { fail Outdated {} }

  path: Path = "./{name}.summary.md"
  file_name = "{name}.summary.md"
  if io.is_same_file(path, map_path) {
    state.app.notice = Notice("Can't export: {file_name} is the map itself.")
    return
  }

  draft = make_summary(state.app.map)
  if state.file.is_outdated(map_path) { fail Outdated {} }
  if request is :confirmed {
    state.summary.overwrite(path, draft)
  } else if not state.summary.save_if_harmless(path, draft) {
    return state.app.ask_before_export(file_name)
  }

  if draft is :finished(_) { state.app.notice = Notice("Exported to {file_name}.") }
}

fn run_view(path: Path, name: Str, edit state: State) -> ui.Ending {
  ui.run(edit state, (edit draft, edit provider) => with ui.View = edit provider {
    _ = tasks.yield_now()  // However many keys are waiting, more are read, and a signal is noticed.
    waiting.show_and_search(edit draft.app)
    export_if_requested(path, name, edit draft) catch e {
      draft.app.notice = Notice("Can't export: {e}")
    }

    if draft.app.is_unsaved and ui.every("save", save_interval) { autosave(path, edit draft) }
    if typeahead.time_left(time_for_keys) <= 0s {
      draft.has_dropped_keys = true
      ui.quit()
    }
  })
}

// If the map can't be saved, it's copied.
fn save_at_exit(path: Path, name: Str, edit state: State) {
  if state.app.is_unsaved { autosave(path, edit state) }
  if state.app.is_unsaved {
    state.copy_outcome = (
      "a copy of the map is in " + map_file.save_copy(name, state.app.map.debate)
    ) catch e {
      "can't write a copy of the map: {e}"
    }
  }
}

// Takes over the terminal, runs the view until it ends, and then puts the terminal back. The work
// is saved first, while a signal can't end the program, and before a write to the terminal can
// hang.
fn run_on_screen(path: Path, name: Str, edit state: State) -> ui.Ending {
  (ending, _) = terminal.full_screen(time_to_stop, screen => {
    with ScreenIo = screen.io(), Typeahead = typeahead.Backlog.new() {
      // A signal stops only the reading. The view ends once it has taken the last key.
      tasks.cancel_when(
        () => tasks.uncanceled(forever, () => {
          how = with ScreenIo = typeahead.Relay {} { run_view(path, name, edit state) }
          save_at_exit(path, name, edit state)
          typeahead.finish_output()
          how
        }),
        () => typeahead.read_keys(),
      )
    }
  })

  ending
}

fn edit_map(path: Path, name: Str, take state: State) -> u8 {
  exit_code: u8 = match run_on_screen(path, name, edit state) {
    :quit => 0
    :interrupted => 130  // as a shell reports Ctrl-C
  } catch e {
    io.report(1, "objections: can't use the terminal: {e}")
  }

  if state.copy_outcome is some(outcome) and state.app.save_error is some(reason) {
    Console.print(state.app.map.debate.to_json())
    io.print_error("objections: {outcome}")
    io.print_error("objections: can't save the map, so it's printed above: {reason}")
  }

  if state.has_dropped_keys {
    io.print_error("objections: there wasn't time for the last keys")
  }

  if state.app.is_unsaved or state.has_dropped_keys { 1 } else { exit_code }
}

fn main() -> u8 {
  options = cli.read<Options>("objections") catch e { return cli.report(e) }
  path = options.file.path()
  (file, opened) = map_file.open(path) catch e {
    return io.report(1, "objections: can't open the map: {e}")
  }

  if options.summary {
    if file.is_missing() {
      return io.report(1, "objections: {io.error(path, :missing)}")
    }

    io.write_stdout(summary.markdown(Judged.new(opened))) catch e {
      return io.report(1, "objections: can't print the summary: {e}")
    }

    return 0
  }

  state = State { app: App.new(opened), file }

  // The time to stop also covers printing a map that can't be saved.
  (exit_code, received) = sockets.until_signal([:term, :int, :hup, :quit], time_to_stop, () => {
    edit_map(path, short_name(options.file.text()), state)
  })

  // If a signal stopped the program, it exits by that signal once main has returned.
  if received is some(signal) { Signals.exit_with_signal(signal) }
  exit_code
}
