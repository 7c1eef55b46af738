// objections FILE [--summary]
//
// An argument map that works out which claims stand, fall or remain undecided.
import cli
import io
import ./app { App }
import ./debate { Debate }
import ./editor
import ./exporting { export_if_requested }
import ./judged { Judged }
import ./map_file { MapFile }
import ./saving { autosave }
import ./summary
import ./summary_file { SummaryFile }

// Maps a debate, and works out which claims stand. The map is saved in FILE as it changes.
data Options {
  file: cli.File,
  summary: Bool,  // print the summary, and don't open the screen
}

Options is cli.Cli { file as "FILE" }

// Only `autosave` decides that the map has been saved.
claim never uses App.mark_saved except [autosave]

// Nothing writes to a file but a save and an export, which check it first, a copy under a new name,
// and an export that the user has confirmed.
claim never uses files except [
  files.read,
  MapFile.save,
  SummaryFile.save_if_harmless,
  map_file.save_copy,
  SummaryFile.overwrite,
]

claim never uses SummaryFile.overwrite except [export_if_requested]
claim never uses SummaryFile.save_if_harmless except [export_if_requested]

fn main() -> u8 {
  options = cli.read<Options>("objections") catch e { return cli.report(e) }
  path = options.file.path()
  (file, opened) = map_file.open(path) catch e {
    return io.report(1, "objections: can't open the map: {e}")
  }

  if not options.summary {
    return editor.run(path, short_name(options.file.text()), file, opened)
  }

  if file.is_missing() {
    return io.report(1, "objections: {io.error(path, :missing)}")
  }

  print_summary(opened)
}

fn print_summary(take opened: Debate) -> u8 {
  io.write_stdout(summary.markdown(Judged.new(opened))) catch e {
    return io.report(1, "objections: can't print the summary: {e}")
  }

  0
}

// Files in the working folder are named after the map: "launch" for plans/launch.json.
fn short_name(map_name: Str) -> Str {
  (_, after_slash) = map_name.cut_last('/')
  (after_slash else map_name).trim_suffix(".json")
}
