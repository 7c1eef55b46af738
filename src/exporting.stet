// Carries out the export that `x` asks for, or that `y` confirms.
import io
import ./app { App }
import ./closing { time_to_search }
import ./judged { Judged }
import ./map_file { MapFile }
import ./notice { Notice }
import ./saving { autosave }
import ./summary
import ./summary_file { Draft, SummaryFile }
import ./typeahead

data Outdated {}

Outdated is Shown {
  fn text(self) -> LogLine { "someone else has changed the map's file." }
}

pub fn export_if_requested(
  map_path: Path,
  name: Str,
  edit file: MapFile,
  edit output: SummaryFile,
  edit state: App,
) {
  claim before SummaryFile.overwrite(_, _, _) { (old state).export_request is some(:confirmed) }

  // The map goes to its file first, so that a crash can't free a number that a summary gives.
  claim before summary.markdown(_) {
    if (old state).is_unsaved { autosave called }
  }

  // No summary is exported from a map that someone else has changed, even while it was being made.
  claim before SummaryFile.overwrite(_, _, _) { is_still_current(map_path) }
  claim before SummaryFile.save_if_harmless(_, _, _) { is_still_current(map_path) }
  claim never uses summary.markdown except [make_summary]

  // A yes is good for one export.
  claim state.export_request is none

  request = state.take_export_request() else return
  if state.is_unsaved { autosave(map_path, edit file, edit state) }

  // This look only saves the wait.
  if file.is_outdated(map_path) { fail Outdated {} }

  path: Path = "./{name}.summary.md"
  file_name = "{name}.summary.md"
  if io.is_same_file(path, map_path) {
    state.notice = Notice("Can't export: {file_name} is the map itself.")
    return
  }

  draft = make_summary(state.map)
  if file.is_outdated(map_path) { fail Outdated {} }
  if request is :confirmed {
    output.overwrite(path, draft)
  } else if not output.save_if_harmless(path, draft) {
    return state.ask_before_export(file_name)
  }

  if draft is :finished(_) { state.notice = Notice("Exported to {file_name}.") }
}

fn make_summary(map: Frozen<Judged>) -> Draft {
  page =
    typeahead.compute(time_to_search, () => summary.markdown(map.value)) else return :cut_short(map)
  :finished(page.into_bytes())
}

spec fn is_still_current(map_path: Path) -> Bool {
  make_summary called
    and after make_summary(_) returned _ { last MapFile.is_outdated(_, map_path) returned false }
}
