// The saved form of a debate. It names claims by their numbers, so that people can edit it too.
part of debate

import json { Json }

data SavedClaim { number: Number, text: Wording, under: Number? = none, links: List<Number> = [] }

// The claims are in the order of the outline.
data SavedMap { next_number: Number, claims: List<SavedClaim> }

SavedMap is Json { is_saved = true }

pub table Flaw    | message: LogLine {
  repeated_number | "is listed twice"
  number_too_high | "has a number that isn't below next_number"
  unknown_parent  | "is under a claim that isn't listed before it"
  unknown_link    | "links to a claim that isn't listed"
  repeated_link   | "links to the same claim twice"
}

pub data InvalidClaim { number: Number, flaw: Flaw }

pub InvalidClaim is Shown {
  fn text(self) -> LogLine { "claim #{@number} {@flaw.message}" }
}

pub fn Debate.to_json(self) -> Text { json.pretty(json.encode(@to_saved())) + "\n" }

fn Debate.to_saved(self) -> SavedMap {
  claim result.is_valid() and result.describes(self)

  layout = Outline.new(self)
  claims = layout.rows.map(row => {
    listed = @claims[row.index]
    SavedClaim {
      number: listed.number,
      text: listed.text,
      under: listed.parent.map(parent => @claims[parent].number),
      links: listed.links.map(link => @claims[link].number),
    }
  })

  saved = SavedMap { next_number: @next_number, claims }
  proof outline_is_valid_file(self, layout, saved)
  saved
}

pub fn Debate.from_json(bytes: [u8]) -> Debate {
  claim if json.decode_saved<SavedMap>(bytes) returns file {
    succeeds == file.is_valid() and if succeeds { file.describes(result) }
  }

  saved = json.decode_saved<SavedMap>(bytes)
  saved.validate()
  saved.to_debate()
}

fn SavedMap.to_debate(self) -> Debate {
  proved require @is_valid()

  claim @describes(result)

  // Indexes follow numbers, as they did before the save, so ties between reasons break the same
  // way.
  by_number = @claims.sorted_by(entry => entry.number)

  prove every j in 0..by_number.size {
    every i in 0..j { by_number[i].number < by_number[j].number }
  }

  var indexes = Map<Number, Size>()
  for index, entry in by_number {
    invariant every at in 0..index { indexes.get(by_number[at].number) == some(at) }

    indexes[entry.number] = index
  }

  claims = by_number.map(entry => Frozen.of(Claim {
    number: entry.number,
    text: entry.text,
    parent: entry.under.map(number => indexes[number]),
    links: entry.links.map(number => indexes[number]),
  }))

  order = @claims.map(entry => indexes[entry.number])
  prove every at in 0..order.size {
    order[at] < order.size and by_number[order[at]] == @claims[at]
  }

  proof listing_parents_first_makes_no_circle(claims, order)
  prove every index in 0..claims.size { by_number[index].describes(claims[index].value, claims) }
  Debate { claims, order, next_number: @next_number }
}

fn SavedMap.validate(self) {
  claim succeeds == @is_valid()

  listed = Set.of(@claims.map(entry => entry.number))
  var earlier = Set<Number>()
  for at, entry in @claims {
    invariant every number: Number { earlier.has(number) == is_listed(@claims, at, number) }
    invariant every done in 0..at { @fits_at(done) }

    if entry.flaw(earlier, listed, @next_number) is some(flaw) {
      fail InvalidClaim { number: entry.number, flaw }
    }

    earlier.add(entry.number)
  }
}

fn SavedClaim.flaw(self, earlier: Set<Number>, listed: Set<Number>, next_number: Number) -> Flaw? {
  if earlier.has(@number) { return :repeated_number }
  if @number >= next_number { return :number_too_high }

  // Since parents come first, the nesting can't go in a circle.
  if @under is some(parent) and not earlier.has(parent) { return :unknown_parent }
  if @links.any(link => not listed.has(link)) { return :unknown_link }
  if Set.of(@links).size < @links.size { return :repeated_link }
  none
}

// One of the first `count` entries has this number.
spec fn is_listed(entries: [SavedClaim], count: Int, number: Int) -> Bool {
  any at in 0..min(count, entries.size) { entries[at].number == number }
}

// The entry has none of the flaws.
spec fn SavedMap.fits_at(self, at: Int) -> Bool {
  0 <= at < @claims.size
    and @claims[at].number < @next_number
    and not is_listed(@claims, at, @claims[at].number)
    and (if @claims[at].under is some(parent) { is_listed(@claims, at, parent) })
    and @claims[at].links.all_distinct(link => link)
    and every link in @claims[at].links { is_listed(@claims, @claims.size, link) }
}

spec fn SavedMap.is_valid(self) -> Bool {
  every at in 0..@claims.size { @fits_at(at) }
}

// The file has the debate's claims, and no others.
spec fn SavedMap.describes(self, source: Debate) -> Bool {
  @next_number == source.next_number
    and (every entry in @claims {
      any each in source.claims { entry.describes(each.value, source.claims) }
    })
    and every each in source.claims {
      any entry in @claims { entry.describes(each.value, source.claims) }
    }
}

spec fn SavedClaim.describes(self, each: Claim, claims: [Frozen<Claim>]) -> Bool {
  @number == each.number
    and @text == each.text
    and (match each.parent {
      some(parent) => parent < claims.size and @under == some(claims[parent].number)
      none => @under is none
    })
    and @links.size == each.links.size
    and every at in 0..@links.size {
      each.links[at] < claims.size and @links[at] == claims[each.links[at]].number
    }
}

// What's saved is valid, so it isn't refused, and it reopens with the same claims and numbers.
pub proof fn saving_loses_nothing(source: Debate) {
  claim if source.to_saved() returns saved {
    saved.is_valid()
      and if saved.to_debate() returns reopened {
        reopened.claims == source.claims and reopened.next_number == source.next_number
      }
  }

  if source.to_saved() returns saved and saved.to_debate() returns reopened {
    one_file_describes_one_debate(saved, source, reopened)
  }
}
