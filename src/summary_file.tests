import system { FakeDisk }
import ./samples { launch }

with Fs, Disk, FileInfo, FileControl = FakeDisk.new()

fn finished() -> Draft {
  :finished(summary.markdown(Judged.new(launch())).into_bytes())
}

fn cut_short() -> Draft { :cut_short(Frozen.of(Judged.new(launch()))) }

type Held = nothing | notes | same_page | last_export | something_unreadable

test "an export that's cut short asks just when a finished one does, and writes nothing" {
  held = each(Held.all)
  var file = SummaryFile.new()
  match held {
    :nothing => {}
    :notes => io.save("a.md", "My notes")
    :same_page => io.save("a.md", summary.markdown(Judged.new(launch())))
    :last_export => file.overwrite("a.md", :finished(copy "Earlier".bytes))
    :something_unreadable => io.make_folders("a.md")
  }

  is_harmless = held is :nothing | :same_page | :last_export
  files_before = copy Fs.files
  var hurried = copy file
  expect hurried.save_if_harmless("a.md", cut_short()) == is_harmless and Fs.files == files_before
  expect file.save_if_harmless("a.md", finished()) == is_harmless
}

test "after a yes, the next export doesn't ask, even if both are cut short" {
  io.save("a.md", "My notes")
  var file = SummaryFile.new()
  expect not file.save_if_harmless("a.md", cut_short())
  expect not file.save_if_harmless("a.md", cut_short())
  file.overwrite("a.md", cut_short())
  expect file.save_if_harmless("a.md", cut_short()) and io.read_text("a.md") == "My notes"
}
