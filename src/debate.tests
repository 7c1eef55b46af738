import ./judged { Judged }
import ./samples { launch, parse, written }
import ./verdicts { Verdict }

fn verdicts_of(source: Debate) -> List<Verdict> {
  Judged.new(source).rulings.map(ruling => ruling.verdict)
}

test "a claim attacks the one that it's nested under" {
  expect verdicts_of(launch()) == [:falls, :falls, :stands, :stands]
}

test "a new claim goes after its siblings and their replies" {
  var sample = parse("a\n  b\n    c\nd")
  expect sample.add("e", 0) == 4
  expect written(sample) == "a\n  b\n    c\n  e\nd"
}

test "a cross-link lets one claim attack several, until it's removed" {
  var sample = launch()
  sample.toggle_link(2, 3)
  expect verdicts_of(sample) == [:stands, :falls, :stands, :falls]
  sample.toggle_link(2, 3)
  expect sample == launch()
}

test "rewording keeps a claim's place and links" {
  var sample = parse("a\n  b >3\nc")
  sample.reword(1, "B")
  expect written(sample) == "a\n  B >3\nc"
}

test "a claim is refused once the numbers have run out" {
  var sample = Debate { next_number: Int.max_value() }
  expect sample.add("a", none) fails :out_of_numbers
}
