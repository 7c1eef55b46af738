// The file that a summary is exported to. People write in it too.
import file_changes
import io

// `exported` is what this run last exported.
pub type SummaryFile { exported: Frozen<List<u8>?> }

pub fn SummaryFile.new() -> SummaryFile {
  claim result.exported.value is none

  SummaryFile { exported: Frozen.of(none) }
}

// Returns false, with nothing written, if that could destroy someone's work.
pub fn SummaryFile.save_if_harmless(edit self, path: Path, page: [u8]) -> Bool {
  claim before file_changes.Snapshot.replace_if_unchanged(seen, _, written, _) {
    written == page
      and if seen.bytes is some(held) { held == page or seen.bytes == (old self).exported.value }
  }

  // It remembers a page only once that has been written.
  claim if succeeds and result {
    file_changes.Snapshot.replace_if_unchanged(path: path) returned _
      and @exported.value is some(kept)
      and kept == page
  } else {
    @exported == old @exported
  }

  claim never uses files except [files.read, file_changes.Snapshot.replace_if_unchanged]

  // A file that can't be read could hold anything.
  found = file_changes.snapshot(path) catch _ { return false }
  if found.bytes is some(held) and held != page and found.bytes != @exported.value { return false }

  found.replace_if_unchanged(path, page) catch io.Error { reason: :changed, .. } { return false }
  @exported = Frozen.of(some(copy page))
  true
}

// Returns what the file holds, unless it's missing or is this run's last export.
pub fn SummaryFile.foreign_text(self, path: Path) -> List<u8>? {
  found = file_changes.snapshot(path) catch _ { return List<u8>() }
  if found.bytes == @exported.value { none } else { found.bytes }
}

pub fn SummaryFile.overwrite(edit self, path: Path, page: [u8]) {
  claim if succeeds {
    @exported.value is some(kept) and kept == page
  } else {
    @exported == old @exported
  }

  io.save(path, page)
  @exported = Frozen.of(some(copy page))
}
