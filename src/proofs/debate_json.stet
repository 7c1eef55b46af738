// Why a saved debate is a valid file, and reads back the same.
part of debate

proof fn outline_is_valid_file(source: Debate, layout: Outline, saved: SavedMap) {
  claims = source.claims
  rows = layout.rows

  require layout.shows(claims),
    saved.claims.size == claims.size,
    saved.next_number == source.next_number
  require every at in 0..rows.size {
    saved.claims[at].describes(claims[rows[at].index].value, claims)
  }

  claim saved.is_valid() and saved.describes(source)

  prove every index in 0..claims.size { is_listed(saved.claims, claims.size, claims[index].number) }
}

proof fn one_file_describes_one_debate(saved: SavedMap, one: Debate, other: Debate) {
  require saved.is_valid(), saved.describes(one), saved.describes(other)

  claim one.claims == other.claims

  numbers = one.claims.map(each => Int(each.number))
  others = other.claims.map(each => Int(each.number))
  same_members_sorted(numbers, others, (a, b) => a < b)
}
