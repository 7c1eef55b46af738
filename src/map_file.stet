// The file that a map is kept in.
import file_changes
import io
import ./debate { Debate }

pub type MapFile {
  // What the file held when we last read or wrote it, or none if it was missing.
  known: Frozen<List<u8>?>,
  // A save that failed may still have replaced the file, and that isn't someone else's change.
  attempted: Frozen<List<u8>?>,
}

// A missing file is an empty map, and isn't created until there's a change to save.
pub fn open(path: Path) -> (MapFile, Debate) {
  known = Frozen.of(file_changes.snapshot(path).bytes)
  opened = if known.value is some(bytes) { Debate.from_json(bytes) } else { Debate.new() }
  (MapFile { known, attempted: known }, opened)
}

pub fn MapFile.is_missing(self) -> Bool { @known.value is none }

// Whether a save would be refused because someone else has written to the file. One that can't be
// read isn't known to have changed.
pub fn MapFile.is_outdated(self, path: Path) -> Bool {
  claim file_changes.snapshot(path) called
  claim every file_changes.snapshot(_, _) returned seen {
    result
      == not (seen.bytes is none or seen.bytes == @known.value or seen.bytes == @attempted.value)
  }

  found = file_changes.snapshot(path) catch e { return e.reason is :changed }
  @is_foreign(found.bytes)
}

fn MapFile.is_foreign(self, found: List<u8>?) -> Bool {
  found is not none and found != @known.value and found != @attempted.value
}

// Fails with `changed` if someone else has written to the file.
pub fn MapFile.save(edit self, path: Path, source: Debate) {
  claim before file_changes.Snapshot.replace_if_unchanged(seen, _, _, _) {
    seen.bytes is none
      or seen.bytes == (old self).known.value
      or seen.bytes == (old self).attempted.value
  }

  claim before file_changes.Snapshot.replace_if_unchanged(_, _, written, _) {
    written == source.to_json().bytes
  }

  claim if succeeds {
    file_changes.Snapshot.replace_if_unchanged(path: path) returned _
  }

  claim never uses files except [files.read, file_changes.Snapshot.replace_if_unchanged]

  found = file_changes.snapshot(path)
  if @is_foreign(found.bytes) { fail io.error(path, :changed) }

  contents = source.to_json().into_bytes()
  @known = Frozen.of(found.bytes)
  @attempted = Frozen.of(some(contents))
  found.replace_if_unchanged(path, contents)
  @known = @attempted
}

// Writes a map that couldn't be saved to a new file in the working folder, and returns its name.
pub fn save_copy(name: Str, source: Debate) -> Text {
  // It never replaces a file.
  claim never uses files except [io.save_new]

  contents = source.to_json()
  var number = 0
  loop {
    number += 1
    io.save_new("./{name}.{number}.unsaved.json", contents) catch io.Error { reason: :exists, .. } {
      continue
    }

    return "{name}.{number}.unsaved.json"
  }
}
