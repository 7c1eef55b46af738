// The file that a summary is exported to. People write in it too.
import file_changes
import io
import ./judged { Judged }
import ./summary

// What an export has to write. Once the terminal has closed, there may be no time to make the page.
// Nothing is written then, but the export still has to ask if it would have, since that decides
// whether the next key is an answer.
pub type Draft = finished(page: List<u8>) | cut_short(map: Frozen<Judged>)

fn Draft.matches(self, held: [u8]) -> Bool {
  match self {
    :finished(page) => held == page
    :cut_short(map) => summary.could_be(map.value, held)
  }
}

// `exported` is what this run last exported. If `has_skipped_export`, a later one would have gone
// ahead, but was cut short.
pub type SummaryFile { exported: Frozen<List<u8>?>, has_skipped_export: Bool = false }

pub fn SummaryFile.new() -> SummaryFile {
  claim result.exported.value is none

  SummaryFile { exported: Frozen.of(none) }
}

// Returns false, with nothing written, if the export could destroy someone's work and so has to
// ask.
pub fn SummaryFile.save_if_harmless(edit self, path: Path, draft: Draft) -> Bool {
  claim before file_changes.Snapshot.replace_if_unchanged(seen, _, written, _) {
    draft is :finished(page)
      and written == page
      and if seen.bytes is some(held) { held == page or seen.bytes == (old self).exported.value }
  }

  // It remembers a page only once that has been written.
  claim if succeeds and result and draft is :finished(page) {
    file_changes.Snapshot.replace_if_unchanged(path: path) returned _
      and @exported.value is some(kept)
      and kept == page
  } else {
    @exported == old @exported
  }

  claim never uses files except [files.read, file_changes.Snapshot.replace_if_unchanged]

  // Had there been time, the file would now hold this run's last export, whatever it does hold.
  if draft is :cut_short(_) and @has_skipped_export { return true }

  // A file that can't be read could hold anything.
  found = file_changes.snapshot(path) catch _ { return false }
  if found.bytes is some(held) and found.bytes != @exported.value and not draft.matches(held) {
    return false
  }

  if draft is :finished(page) {
    found.replace_if_unchanged(path, page) catch io.Error { reason: :changed, .. } { return false }
  }

  @remember(draft)
  true
}

pub fn SummaryFile.overwrite(edit self, path: Path, draft: Draft) {
  claim if succeeds and draft is :finished(page) {
    @exported.value is some(kept) and kept == page
  } else {
    @exported == old @exported
  }

  if draft is :finished(page) { io.save(path, page) }
  @remember(draft)
}

fn SummaryFile.remember(edit self, draft: Draft) {
  match draft {
    :finished(page) => @exported = Frozen.of(some(page))
    :cut_short(_) => @has_skipped_export = true
  }
}
