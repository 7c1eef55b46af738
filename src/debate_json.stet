// The saved form of a debate. It names claims by their numbers, so that people can edit it too.
part of debate

import json { Json }

data SavedClaim { number: Number, text: Wording, under: Number? = none, links: List<Number> = [] }

// The claims are in the order of the outline.
data SavedMap { next_number: Number, claims: List<SavedClaim> }

SavedMap is Json { is_saved = true }

pub table Flaw    | message: LogLine {
  repeated_number | "is listed twice"
  number_too_high | "has a number that isn't below next_number"
  unknown_parent  | "is under a claim that isn't listed before it"
  unknown_link    | "links to a claim that isn't listed"
  repeated_link   | "links to the same claim twice"
}

pub data InvalidClaim { number: Number, flaw: Flaw }

pub InvalidClaim is Shown {
  fn text(self) -> LogLine { "claim #{@number} {@flaw.message}" }
}

pub fn Debate.to_json(self) -> Text {
  claims = Outline.new(self).rows.map(row => {
    listed = @claims[row.index]
    SavedClaim {
      number: listed.number,
      text: listed.text,
      under: listed.parent.map(parent => @claims[parent].number),
      links: listed.links.map(link => @claims[link].number),
    }
  })

  json.pretty(json.encode(SavedMap { next_number: @next_number, claims })) + "\n"
}

pub fn Debate.from_json(bytes: [u8]) -> Debate {
  saved = json.decode_saved<SavedMap>(bytes)
  saved.validate()
  saved.to_debate()
}

// The number is that of one of the entries.
spec fn is_listed(entries: [SavedClaim], count: Int, number: Int) -> Bool {
  any at in 0..min(count, entries.size) { entries[at].number == number }
}

spec fn SavedMap.fits_at(self, at: Int) -> Bool {
  0 <= at < @claims.size
    and @claims[at].number < @next_number
    and not is_listed(@claims, at, @claims[at].number)
    and (if @claims[at].under is some(parent) { is_listed(@claims, at, parent) })
    and every link in @claims[at].links { is_listed(@claims, @claims.size, link) }
}

fn SavedMap.to_debate(self) -> Debate {
  proved require every at in 0..@claims.size { @fits_at(at) }

  claim result.next_number == @next_number and result.claims.size == @claims.size

  // Indexes follow numbers, as they did before the save, so ties between reasons break the same
  // way.
  by_number = @claims.sorted_by(entry => entry.number)
  prove every j in 0..@claims.size {
    every i in 0..j { @claims[i].number != @claims[j].number }
  }

  prove every j in 0..by_number.size {
    every i in 0..j { by_number[i].number < by_number[j].number }
  }

  var indexes = Map<Number, Size>()
  for index, entry in by_number {
    invariant every at in 0..index { indexes.get(by_number[at].number) == some(at) }
    invariant every _, at in indexes { at < by_number.size }

    indexes[entry.number] = index
  }

  claims = by_number.map(entry => Frozen.of(Claim {
    number: entry.number,
    text: entry.text,
    parent: entry.under.map(number => indexes[number]),
    links: entry.links.map(number => indexes[number]),
  }))

  order = @claims.map(entry => indexes[entry.number])
  prove every at in 0..order.size {
    order[at] < order.size and by_number[order[at]] == @claims[at]
  }

  proof listing_parents_first_makes_no_circle(claims, order)
  Debate { claims, order, next_number: @next_number }
}

fn SavedMap.validate(self) {
  claim if succeeds {
    every at in 0..@claims.size { @fits_at(at) }
  }

  listed = Set.of(@claims.map(entry => entry.number))
  var earlier = Set<Number>()
  for at, entry in @claims {
    invariant every number: Number { earlier.has(number) == is_listed(@claims, at, number) }
    invariant every done in 0..at { @fits_at(done) }

    if entry.flaw(earlier, listed, @next_number) is some(flaw) {
      fail InvalidClaim { number: entry.number, flaw }
    }

    earlier.add(entry.number)
  }
}

fn SavedClaim.flaw(self, earlier: Set<Number>, listed: Set<Number>, next_number: Number) -> Flaw? {
  if earlier.has(@number) { return :repeated_number }
  if @number >= next_number { return :number_too_high }

  // Since parents come first, the nesting can't go in a circle.
  if @under is some(parent) and not earlier.has(parent) { return :unknown_parent }
  if @links.any(link => not listed.has(link)) { return :unknown_link }
  if Set.of(@links).size < @links.size { return :repeated_link }
  none
}
