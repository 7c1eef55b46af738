// A preview, a notice or advice. It gets one line, so its wording depends on the screen's width.
import unicode

// If there are `items`, such as "#3 falls", they finish the sentence that `start` begins.
pub data Notice { start: Text, items: Frozen<List<Text>> }

pub fn Notice.new(start: Str = "", take items: List<Text> = []) -> Notice {
  Notice { start, items: Frozen.of(items) }
}

pub fn Notice.in_full(self) -> Text {
  if @items.is_empty() { @start } else { "{@start}{@items.value.join(", ")}." }
}

// Lists as many whole items as fit, and counts the rest. If not even one fits that way, it returns
// the full line, for the screen to cut.
pub fn Notice.line(self, columns: Size) -> Text {
  var line = @in_full()
  if unicode.display_width(line) <= columns { return line }

  items = @items.value
  for listed in 1..items.size {
    shortened = "{@start}{items[..listed].join(", ")}, and {items.size - listed} more."
    if unicode.display_width(shortened) > columns { break }
    line = shortened
  }

  line
}
