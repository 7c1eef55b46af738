// The words of a claim.
import unicode

// One line that's safe to send to a terminal.
pub type Wording = Text where is_printable_line(it), "must be one line of text, and not blank"

fn is_printable_line(text: Str) -> Bool {
  not unicode.trim(text).is_empty() and not text.chars.any(char => char.is_unsafe_to_print())
}

// Turns what was typed or pasted into one line, or returns none if it's blank.
pub fn tidy(typed: Str) -> Wording? {
  var line = ""
  for char in typed.chars {
    line.push_char(if char.is_unsafe_to_print() { ' ' } else { char })
  }

  // This isn't part of Wording's rule, so that a map that was saved with such a claim still opens.
  if line.chars.all(char => char.is_space() or unicode.is_default_ignorable(char)) { return none }
  Wording.of(unicode.trim(line))
}

expect tidy("  Too slow ") == "Too slow"
expect tidy("two\nlines\x1b[2J") == "two lines [2J"
expect tidy("遅すぎる") == "遅すぎる"
expect tidy(" \t\n") is none
expect tidy(each("\u{200b}", "\u{feff} \u{2060}", "\u{ad}", "\u{3164}")) is none
expect tidy("می\u{200c}شود ❤\u{fe0f}") == "می\u{200c}شود ❤\u{fe0f}"
