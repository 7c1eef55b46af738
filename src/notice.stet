// A preview or a notice. It gets one line, so its wording depends on the screen's width.
import unicode

// If there are `changes`, such as "#3 falls", they finish the sentence that `start` begins.
pub data Notice { start: Text, changes: Frozen<List<Text>> }

pub fn Notice.new(start: Str = "", take changes: List<Text> = []) -> Notice {
  Notice { start, changes: Frozen.of(changes) }
}

// Lists as many whole changes as fit, and counts the rest. If not even one fits that way, it
// returns the full line, for the screen to cut.
pub fn Notice.line(self, columns: Size) -> Text {
  changes = @changes.value
  if changes.is_empty() { return @start }

  var line = "{@start}{changes.join(", ")}."
  if unicode.display_width(line) <= columns { return line }

  for listed in 1..changes.size {
    shortened = "{@start}{changes[..listed].join(", ")}, and {changes.size - listed} more."
    if unicode.display_width(shortened) > columns { break }
    line = shortened
  }

  line
}
