// The saved form of a debate. It names claims by their numbers, so that people can edit it too.
part of debate

import json { Json }

data SavedClaim { number: Number, text: Wording, under: Number? = none, links: List<Number> = [] }

// The claims are in the order of the outline.
data SavedMap { next_number: Number, claims: List<SavedClaim> }

SavedMap is Json { is_saved = true }

pub table Flaw    | message: LogLine {
  repeated_number | "is listed twice"
  number_too_high | "has a number that isn't below next_number"
  unknown_parent  | "is under a claim that isn't listed before it"
  unknown_link    | "links to a claim that isn't listed"
  repeated_link   | "links to the same claim twice"
}

pub data InvalidClaim { number: Number, flaw: Flaw }

pub InvalidClaim is Shown {
  fn text(self) -> LogLine { "claim #{@number} {@flaw.message}" }
}

pub fn Debate.to_json(self) -> Text {
  claims = Outline.new(self).rows.map(row => {
    listed = @claims[row.index]
    SavedClaim {
      number: listed.number,
      text: listed.text,
      under: listed.parent.map(parent => @claims[parent].number),
      links: listed.links.map(link => @claims[link].number),
    }
  })

  json.pretty(json.encode(SavedMap { next_number: @next_number, claims })) + "\n"
}

pub fn Debate.from_json(bytes: [u8]) -> Debate {
  saved = json.decode_saved<SavedMap>(bytes)
  saved.validate()

  // Indexes follow numbers, as they did before the save, so ties between reasons break the same
  // way.
  by_number = saved.claims.sorted_by(entry => entry.number)
  var indexes = Map<Number, Size>()
  for index, entry in by_number { indexes[entry.number] = index }

  claims = by_number.map(entry => Frozen.of(Claim {
    number: entry.number,
    text: entry.text,
    parent: entry.under.map(number => indexes[number]),
    links: entry.links.map(number => indexes[number]),
  }))

  Debate {
    claims,
    order: saved.claims.map(entry => indexes[entry.number]),
    next_number: saved.next_number,
  }
}

fn SavedMap.validate(self) {
  listed = Set.of(@claims.map(entry => entry.number))
  var earlier = Set<Number>()
  for entry in @claims {
    if entry.flaw(earlier, listed, @next_number) is some(flaw) {
      fail InvalidClaim { number: entry.number, flaw }
    }

    earlier.add(entry.number)
  }
}

fn SavedClaim.flaw(self, earlier: Set<Number>, listed: Set<Number>, next_number: Number) -> Flaw? {
  if earlier.has(@number) { return :repeated_number }
  if @number >= next_number { return :number_too_high }

  // Since parents come first, the nesting can't go in a circle.
  if @under is some(parent) and not earlier.has(parent) { return :unknown_parent }
  if @links.any(link => not listed.has(link)) { return :unknown_link }
  if Set.of(@links).size < @links.size { return :repeated_link }
  none
}
