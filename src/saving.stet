// Saves the map as it changes, and keeps the user's work if it can't be saved at exit.
import io
import ./app { App }
import ./map_file { MapFile }

// The user can go on working after a failure, and the save is tried again.
pub fn autosave(path: Path, edit file: MapFile, edit state: App) {
  // A map counts as saved only once that very map has been written.
  claim before App.mark_saved(saved) {
    last MapFile.save(_, path, source) returned _ and source == saved.map.debate
  }

  file.save(path, state.map.debate) catch e {
    state.save_error = "{e}"
    return
  }

  state.mark_saved()
}

// If the map can't be saved, it's copied, and this returns what became of the copy.
pub fn save_at_exit(path: Path, name: Str, edit file: MapFile, edit state: App) -> Text? {
  if state.is_unsaved { autosave(path, edit file, edit state) }
  if not state.is_unsaved { return none }
  copy_name = map_file.save_copy(name, state.map.debate) catch e {
    return "can't write a copy of the map: {e}"
  }

  "a copy of the map is in {copy_name}"
}

// The copy may have failed too, so a map that couldn't be saved is also printed.
pub fn print_unsaved(state: App, copy_outcome: Str) {
  reason = state.save_error else return
  Console.print(state.map.debate.to_json())
  io.print_error("objections: {copy_outcome}")
  io.print_error("objections: can't save the map, so it's printed above: {reason}")
}
