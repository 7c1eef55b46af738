// Runs the screen on a terminal, from opening it to closing it.
import io
import screen_io { ScreenIo }
import sockets
import tasks
import terminal
import extra/term_ui as ui
import ./app { App }
import ./closing { time_for_keys, time_to_stop }
import ./debate { Debate }
import ./exporting
import ./map_file { MapFile }
import ./notice { Notice }
import ./saving
import ./summary_file { SummaryFile }
import ./typeahead { Typeahead }
import ./waiting

const save_interval = 250ms

type State {
  app: App,
  file: MapFile,
  summary: SummaryFile = SummaryFile.new(),
  // Once the terminal has closed, there may not be time for them all.
  has_dropped_keys: Bool = false,
  // What became of a map that couldn't be saved at exit.
  copy_outcome: Text? = none,
}

// Returns the exit code. The summary, and any copy of the map, are named after `name`.
pub fn run(path: Path, name: Str, take file: MapFile, take opened: Debate) -> u8 {
  state = State { app: App.new(opened), file }

  // The time to stop also covers printing a map that can't be saved.
  (exit_code, received) = sockets.until_signal([:term, :int, :hup, :quit], time_to_stop, () => {
    edit_map(path, name, state)
  })

  // If a signal stopped the program, it exits by that signal once main has returned.
  if received is some(signal) { Signals.exit_with_signal(signal) }
  exit_code
}

fn edit_map(path: Path, name: Str, take state: State) -> u8 {
  exit_code: u8 = match run_on_screen(path, name, edit state) {
    :quit => 0
    :interrupted => 130  // as a shell reports Ctrl-C
  } catch e {
    io.report(1, "objections: can't use the terminal: {e}")
  }

  if state.copy_outcome is some(outcome) { saving.print_unsaved(state.app, outcome) }
  if state.has_dropped_keys {
    io.print_error("objections: there wasn't time for the last keys")
  }

  if state.app.is_unsaved or state.has_dropped_keys { 1 } else { exit_code }
}

// Takes over the terminal, runs the view until it ends, and then puts the terminal back. The work
// is saved first, while a signal can't end the program, and before a write to the terminal can
// hang.
fn run_on_screen(path: Path, name: Str, edit state: State) -> ui.Ending {
  (ending, _) = terminal.full_screen(time_to_stop, screen => {
    with ScreenIo = screen.io(), Typeahead = typeahead.Backlog.new() {
      // A signal stops only the reading. The view ends once it has taken the last key.
      tasks.cancel_when(
        () => tasks.uncanceled(forever, () => {
          how = with ScreenIo = typeahead.Relay {} { run_view(path, name, edit state) }
          state.copy_outcome = saving.save_at_exit(path, name, edit state.file, edit state.app)
          typeahead.finish_output()
          how
        }),
        () => typeahead.read_keys(),
      )
    }
  })

  ending
}

fn run_view(path: Path, name: Str, edit state: State) -> ui.Ending {
  ui.run(edit state, (edit draft, edit provider) => with ui.View = edit provider {
    _ = tasks.yield_now()  // However many keys are waiting, more are read, and a signal is noticed.
    waiting.show_and_search(edit draft.app)
    exporting.export_if_requested(
      path,
      name,
      edit draft.file,
      edit draft.summary,
      edit draft.app,
    ) catch e {
      draft.app.notice = Notice("Can't export: {e}")
    }

    if draft.app.is_unsaved and ui.every("save", save_interval) {
      saving.autosave(path, edit draft.file, edit draft.app)
    }

    if typeahead.time_left(time_for_keys) <= 0s {
      draft.has_dropped_keys = true
      ui.quit()
    }
  })
}
