// objections FILE [--summary]
//
// An argument map that works out which claims stand, fall or remain undecided.
import cli
import io
import screen_io { ScreenIo }
import tasks
import terminal
import extra/term_ui as ui
import ./app { App }
import ./debate { Debate }
import ./judged { Judged }
import ./map_file { MapFile }
import ./notice { Notice }
import ./summary
import ./summary_file { SummaryFile }
import ./typeahead { Typeahead }
import ./view

// Maps a debate, and works out which claims stand. The map is saved in FILE as it changes.
data Options {
  file: cli.File,
  summary: Bool,  // print the summary, and don't open the screen
}

Options is cli.Cli { file as "FILE" }

// Only `autosave` decides that the map has been saved.
claim never uses App.mark_saved except [autosave]

// Nothing writes to a file but a save and an export, which check it first, a copy under a new name,
// and an export that the user has confirmed.
claim never uses files except [
  files.read,
  MapFile.save,
  SummaryFile.save_if_harmless,
  map_file.save_copy,
  SummaryFile.overwrite,
]

claim never uses SummaryFile.overwrite except [export_if_requested]
claim never uses SummaryFile.save_if_harmless except [export_if_requested]

// How long the program has to finish after a signal such as SIGTERM.
const time_to_stop = 5s
const save_interval = 250ms

type State { app: App, file: MapFile, summary: SummaryFile = SummaryFile.new() }

// The user can go on working after a failure, and the save is tried again.
fn autosave(path: Path, edit state: State) {
  // A map counts as saved only once that very map has been written.
  claim before App.mark_saved(saved) {
    last MapFile.save(_, path, source) returned _ and source == saved.map.debate
  }

  state.file.save(path, state.app.map.debate) catch e {
    state.app.save_error = "{e}"
    return
  }

  state.app.mark_saved()
}

// Files in the working folder are named after the map: "launch" for plans/launch.json.
fn short_name(map_name: Str) -> Str {
  (_, after_slash) = map_name.cut_last('/')
  (after_slash else map_name).trim_suffix(".json")
}

data Outdated {}

Outdated is Shown {
  fn text(self) -> LogLine { "someone else has changed the map's file." }
}

spec fn is_still_current(map_path: Path) -> Bool {
  summary.markdown called and after summary.markdown(_) returned _ {
    last MapFile.is_outdated(_, map_path) returned false
  }
}

fn export_if_requested(map_path: Path, name: Str, edit state: State) {
  claim before SummaryFile.overwrite(_, _, _) { (old state).app.export_request is some(:confirmed) }

  // The map goes to its file first, so that a crash can't free a number that a summary gives.
  claim before summary.markdown(_) {
    if (old state).app.is_unsaved { autosave called }
  }

  // No summary is exported from a map that someone else has changed, even while it was being made.
  claim before SummaryFile.overwrite(_, _, _) { is_still_current(map_path) }
  claim before SummaryFile.save_if_harmless(_, _, _) { is_still_current(map_path) }

  // A yes is good for one export.
  claim state.app.export_request is none

  request = state.app.take_export_request() else return
  if state.app.is_unsaved { autosave(map_path, edit state) }

  // This look only saves the wait.
  if state.file.is_outdated(map_path) { fail Outdated {} }

  path: Path = "./{name}.summary.md"
  file_name = "{name}.summary.md"
  if io.is_same_file(path, map_path) {
    state.app.notice = Notice("Can't export: {file_name} is the map itself.")
    return
  }

  page = summary.markdown(state.app.map.value)
  if state.file.is_outdated(map_path) { fail Outdated {} }
  if request is :confirmed {
    state.summary.overwrite(path, page)
  } else if not state.summary.save_if_harmless(path, page) {
    return state.app.ask_before_export(file_name)
  }

  state.app.notice = Notice("Exported to {file_name}.")
}

fn run_view(path: Path, name: Str, edit state: State) -> ui.Ending {
  ui.run(edit state, (edit draft, edit provider) => with ui.View = edit provider {
    view.show(edit draft.app)
    export_if_requested(path, name, edit draft) catch e {
      draft.app.notice = Notice("Can't export: {e}")
    }

    if draft.app.is_unsaved and ui.every("save", save_interval) { autosave(path, edit draft) }
  })
}

// Takes over the terminal, runs the view until it ends, and then puts the terminal back.
fn run_on_screen(path: Path, name: Str, edit state: State) -> ui.Ending {
  (ending, received) = terminal.full_screen(time_to_stop, screen => {
    with ScreenIo = screen.io(), Typeahead = typeahead.Backlog.new() {
      tasks.cancel_when(
        () => with ScreenIo = typeahead.Relay {} { run_view(path, name, edit state) },
        () => {
          typeahead.read_keys()
          _ = tasks.sleep(forever)  // The view still has to take the last keys.
        },
      )
    }
  })

  // If a signal stopped the program, it exits by that signal once main has returned.
  if received is some(signal) { Signals.exit_with_signal(signal) }
  ending
}

// Keeps a map that can't be saved. The copy comes first, since the terminal may have been closed.
fn salvage(name: Str, source: Debate) {
  outcome = ("a copy of the map is in " + map_file.save_copy(name, source)) catch e {
    "can't write a copy of the map: {e}"
  }

  Console.print(source.to_json())
  io.print_error("objections: {outcome}")
}

fn main() -> u8 {
  options = cli.read<Options>("objections") catch e { return cli.report(e) }
  path = options.file.path()
  (file, opened) = map_file.open(path) catch e {
    return io.report(1, "objections: can't open the map: {e}")
  }

  if options.summary {
    if file.is_missing() {
      return io.report(1, "objections: {io.error(path, :missing)}")
    }

    io.write_stdout(summary.markdown(Judged.new(opened))) catch e {
      return io.report(1, "objections: can't print the summary: {e}")
    }

    return 0
  }

  name = short_name(options.file.text())
  var state = State { app: App.new(opened), file }
  exit_code: u8 = match run_on_screen(path, name, edit state) {
    :quit => 0
    :interrupted => 130  // as a shell reports Ctrl-C
  } catch e {
    io.report(1, "objections: can't use the terminal: {e}")
  }

  if state.app.is_unsaved {
    state.file.save(path, state.app.map.debate) catch e {
      salvage(name, state.app.map.debate)
      return io.report(1, "objections: can't save the map, so it's printed above: {e}")
    }
  }

  exit_code
}
