// Why a saved debate is a valid file, and reads back the same.
part of debate

proof fn outline_is_valid_file(source: Debate, layout: Outline, saved: SavedMap) {
  claims = source.claims
  rows = layout.rows

  require layout.shows(claims),
    saved.claims.size == claims.size,
    saved.next_number == source.next_number
  require every at in 0..rows.size {
    saved.claims[at].describes(claims[rows[at].index].value, claims)
  }

  claim saved.is_valid() and saved.describes(source)

  prove every index in 0..claims.size {
    any at in 0..rows.size { rows[at].index == index }
  } by {
    prove rows[layout.position(index)].index == index
  }

  prove every index in 0..claims.size { is_listed(saved.claims, claims.size, claims[index].number) }
  prove every at in 0..rows.size { not is_listed(saved.claims, at, saved.claims[at].number) }
  prove every at in 0..rows.size {
    if saved.claims[at].under is some(parent) { is_listed(saved.claims, at, parent) }
  }

  prove every at in 0..rows.size { saved.claims[at].links.all_distinct(link => link) }
  prove every at in 0..rows.size {
    every link in saved.claims[at].links { is_listed(saved.claims, claims.size, link) }
  }
}

proof fn one_file_describes_one_debate(saved: SavedMap, one: Debate, other: Debate) {
  require saved.is_valid(), saved.describes(one), saved.describes(other)

  claim one.claims == other.claims

  numbers = one.claims.map(each => Int(each.number))
  others = other.claims.map(each => Int(each.number))
  prove every number in numbers { others.has(number) }
  prove every number in others { numbers.has(number) }
  same_members_sorted(numbers, others, (a, b) => a < b)
  prove numbers == others
  prove every index in 0..numbers.size { one.claims[index].number == other.claims[index].number }
  prove every j in 0..saved.claims.size {
    every i in 0..j { saved.claims[i].number != saved.claims[j].number }
  }

  prove every index in 0..numbers.size {
    any entry in saved.claims {
      entry.describes(one.claims[index].value, one.claims)
        and entry.describes(other.claims[index].value, other.claims)
    }
  }

  prove every index in 0..numbers.size { one.claims[index].parent == other.claims[index].parent }
  prove every index in 0..numbers.size { one.claims[index].links == other.claims[index].links }
}
