// Finds a claim by its number or its words.
import unicode
import ./debate { Debate }
import ./outline { Outline }

// Returns the claim with this number, or else the next one after the cursor that has these words.
pub fn find(source: Debate, layout: Outline, cursor: Size, query: Str) -> Size? {
  if query.trim_prefix("#").parse_digits(10) is some(number)
      and source.find(number) is some(index) {
    return index
  }

  words = unicode.name_key(query)
  layout.next_where(cursor, other => unicode.name_key(source.claims[other].text).contains(words))
}
