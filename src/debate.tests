import ./judged { Judged }
import ./plain_map { PlainMap }
import ./samples { Step, after_steps, launch, parse, written }
import ./verdicts { Verdict }

fn verdicts_of(source: Debate) -> List<Verdict> {
  Judged.new(source).rulings.map(ruling => ruling.verdict)
}

test "a claim attacks the one that it's nested under" {
  expect verdicts_of(launch()) == [:falls, :falls, :stands, :stands]
}

test "a new claim goes after its siblings and their replies" {
  var sample = parse("a\n  b\n    c\nd")
  expect sample.add("e", 0) == 4
  expect written(sample) == "a\n  b\n    c\n  e\nd"
}

test "a cross-link lets one claim attack several, until it's removed" {
  var sample = launch()
  sample.toggle_link(2, 3)
  expect verdicts_of(sample) == [:stands, :falls, :stands, :falls]
  sample.toggle_link(2, 3)
  expect sample == launch()
}

test "rewording keeps a claim's place and links" {
  var sample = parse("a\n  b >3\nc")
  sample.reword(1, "B")
  expect written(sample) == "a\n  B >3\nc"
}

test "a claim is refused once the numbers have run out" {
  var sample = Debate { next_number: Int.max_value() }
  expect sample.add("a", none) fails :out_of_numbers
}

test "a moved claim takes its replies and links along, and attacks its new parent" {
  var sample = parse("a\n  b >5\n    c\nd\n  e")
  sample.move(1, 3)
  expect written(sample) == "a\nd\n  e\n  b >5\n    c"
  sample.move(2, none)
  expect written(sample) == "a\nd\n  e\n  b >5\nc"
  expect verdicts_of(sample) == [:stands, :stands, :stands, :falls, :falls]
}

test "a claim can't be moved under itself or its replies" {
  var sample = launch()
  expect sample.move(0, each(0, 1, 2)) fails :under_itself
  expect sample == launch()
}

test "reordering passes over claims that aren't siblings, and stops at the ends" {
  var sample = launch()
  sample.reorder(1, :up)
  sample.reorder(3, :down)
  expect sample == launch()
  sample.reorder(1, :down)
  expect Outline.new(sample).rows.map(row => row.index) == [0, 3, 1, 2]
  expect verdicts_of(sample) == verdicts_of(launch())
  sample.reorder(1, :up)
  expect sample == launch()
}

test "removing a claim removes its replies and the links to them, and frees no number" {
  var sample = parse("a\n  b\n    c\n  d >3 >5\ne\n  f")
  sample.remove(1)
  _ = sample.add("g", none)
  expect written(sample) == "a\n  d >5\ne\n  f\ng"
  expect sample.claims.map(kept => kept.number) == [1, 4, 5, 6, 7]
}

// Merges one claim of an outline into another, by their numbers.
fn merged(source: Str, duplicate: Size, kept: Size) -> Text {
  var sample = parse(source)
  index = sample.merge(duplicate - 1, kept - 1)
  expect sample.claims[index].number == kept
  written(sample)
}

test "a merge's new links go last, with the duplicate's parent before its links" {
  expect merged("a\n  twin >5 >2 >4\nkept >6\nd\ne\nf >2 >1", 2, 3)
    == "a\nkept >6 >1 >5 >3 >4\nd\ne\nf >1 >3"
}

test "a merge adds no link for an attack that's already there" {
  expect merged("a\n  kept >4 >2\ntwin >1 >3 >4\nd >2 >3 >1", 3, 2) == "a\n  kept >4 >2\nd >2 >1"
  expect merged("a\n  twin >1\nkept", 2, 3) == "a\nkept >1"
  expect merged("kept\ntwin\n  c >2\n  d >1", 2, 1) == "kept\n  c\n  d >1"
}

test "a duplicate deep under the kept claim leaves a circle of attacks" {
  expect merged("kept\n  b\n    twin\n      d", 3, 1) == "kept >2\n  b\n  d"
}

test "a kept claim that's under the duplicate takes its place, and no claim or attack is lost" {
  expect merged("twin\n  b\n  kept\n    d\ne", 1, 3) == "kept\n  d\n  b\ne"
  expect merged("a\n  twin\n    kept\n  d", 2, 3) == "a\n  kept\n  d"
  expect merged("a\n  twin >6\n    c\n      kept\n        e\n  f", 2, 4)
    == "a\n  kept >3 >6\n    e\n    c\n  f"
}

test "whatever is done, each claim is shown once, right under its parent" (steps: List<Step>) {
  sample = after_steps(steps)
  rows = Outline.new(sample).rows
  expect rows.map(row => row.index).sorted() == List.filled_by(sample.size(), index => Size(index))
  for at, row in rows {
    above = rows[..at].last_where(other => other.depth < row.depth)
    expect above?.index == sample.claims[row.index].parent
  }
}

test "each change does what it does to a plain list of claims" (steps: List<Step>, next: Step) {
  var sample = after_steps(steps)
  var plain = PlainMap.of(sample)
  numbers = sample.claims.map(each => Size(each.number))
  size = sample.size()
  match next {
    :propose => {
      _ = sample.add("new", none)
      _ = plain.add("new", none)
    }
    :object(target) | :exchange(target) => {
      _ = sample.add("new", target % size)
      _ = plain.add("new", numbers[target % size])
    }
    :link(attacker, target) => {
      sample.toggle_link(attacker % size, target % size)
      plain.toggle_link(numbers[attacker % size], numbers[target % size])
    }
    :move(moved, choice) => {
      parent = choice.map(target => Size(target % size))
      if plain.move(numbers[moved % size], parent.map(target => numbers[target])) {
        expect sample.move(moved % size, parent) succeeds
      } else {
        expect sample.move(moved % size, parent) fails :under_itself
      }
    }
    :reorder(moved, direction) => {
      sample.reorder(moved % size, direction)
      plain.reorder(numbers[moved % size], direction)
    }
    :remove(removed) => {
      sample.remove(removed % size)
      plain.remove(numbers[removed % size])
    }
    :merge(duplicate, kept) => {
      _ = sample.merge(duplicate % size, kept % size)
      plain.merge(numbers[duplicate % size], numbers[kept % size])
    }
  }

  expect PlainMap.of(sample) == plain
  expect Outline.new(sample).rows.map(row => Size(sample.claims[row.index].number))
    == plain.outline()
}

// Returns the numbers at the two ends of each attack.
fn numbered_attacks(source: Debate) -> List<(Number, Number)> {
  var found = List<(Number, Number)>()
  for attacker, targets in source.graph().targets {
    for target in targets {
      found.push((source.claims[attacker].number, source.claims[target].number))
    }
  }

  found
}

test "a removal leaves the other claims and their attacks alone" (steps: List<Step>, choice: u8) {
  before = after_steps(steps)
  var after = copy before
  index = choice % before.size()
  after.remove(index)

  left = after.claims.map(kept => kept.number)
  for at, was in before.claims { expect left.has(was.number) != before.is_within(at, index) }
  expect numbered_attacks(after)
    == numbered_attacks(before).filter(ends => left.has(ends.0) and left.has(ends.1))
}

test "merging any two claims pools their attacks, and changes no other" (
  steps: List<Step>,
  links: List<(u8, u8)>,
) {
  linking = links.first_items(20).map(((from, to)) => Step.link(from, to))
  before = after_steps(steps.first_items(8) + linking)
  for duplicate, gone in before.claims {
    for kept, left in before.claims {
      var after = copy before, plain = PlainMap.of(before)
      index = after.merge(duplicate, kept)
      plain.merge(Size(gone.number), Size(left.number))
      expect PlainMap.of(after) == plain and after.claims[index].number == left.number
      expect Outline.new(after).rows.size == before.size() - if duplicate == kept { 0 } else { 1 }

      var pooled = Set<(Number, Number)>()
      for (from, to) in numbered_attacks(before) {
        ends = [from, to].map(end => if end == gone.number { left.number } else { end })
        if ends[0] != ends[1] or from == to { pooled.add((ends[0], ends[1])) }
      }

      expect Set.of(numbered_attacks(after)) == pooled
    }
  }
}

test "a saved debate reads back the same" (steps: List<Step>, text: Text) {
  var sample = after_steps(steps)
  if wording.tidy(text) is some(tidied) { sample.reword(0, tidied) }
  reopened = Debate.from_json(sample.to_json())
  expect reopened.claims == sample.claims and reopened.next_number == sample.next_number
  expect Outline.new(reopened).rows == Outline.new(sample).rows
}

test "a map whose claims were all deleted still frees no number when it's reopened" {
  var sample = launch()
  sample.remove(0)
  var reopened = Debate.from_json(sample.to_json())
  expect reopened.size() == 0
  index = reopened.add("a", none)
  expect reopened.label(index) == "#5"
}

// Reads a file that has claim #1 and then this one.
fn read_with(entry: Str) -> Debate {
  Debate.from_json(`{"next_number": 9, "claims": [{"number": 1, "text": "a"}, ` + entry + "]}")
}

test "a file whose claims don't fit together is refused" {
  expect written(read_with(`{"number": 8, "text": "b", "under": 1, "links": [8]}`)) == "a\n  b >8"
  expect read_with(`{"number": 1, "text": "b"}`) fails InvalidClaim { flaw: :repeated_number, .. }
  expect read_with(`{"number": 9, "text": "b"}`) fails InvalidClaim { flaw: :number_too_high, .. }
  expect read_with(`{"number": 2, "text": "b", "under": 2}`) fails InvalidClaim {
    flaw: :unknown_parent,
    ..,
  }

  expect read_with(`{"number": 2, "text": "b", "links": [3]}`) fails InvalidClaim {
    flaw: :unknown_link,
    ..,
  }

  expect read_with(`{"number": 2, "text": "b", "links": [1, 1]}`) fails InvalidClaim {
    flaw: :repeated_link,
    ..,
  }
}

test "a file with unsafe text, or a field that a save would drop, is refused" {
  expect read_with(`{"number": 2, "text": "\u001b[2J"}`) fails json.Error { .. }
  expect read_with(`{"number": 2, "text": "b", "author": "Ann"}`) fails json.Error { .. }
  expect read_with(`{"number": 2, "text": "b", "text": "c"}`) fails json.Error { .. }
  expect Debate.from_json(`{"next_number": 1, "claims": [], "title": "a"}`) fails json.Error { .. }
}
