// Debates for tests, written as outlines.
import ./debate { Debate, Direction }
import ./outline { Outline }
import ./wording

// Each line is a claim, indented by two spaces a level. Claims are numbered from 1, and each " >3"
// at the end of a line is a cross-link.
pub fn parse(source: Str) -> Debate {
  var built = Debate.new(), path = List<Size>(), links = List<(Size, Size)>()
  for line in source.lines() {
    path.truncate((line.size - line.trim_start().size) / 2)
    parts = line.split('>').list()
    text = wording.tidy(parts[0]) else panic("a sample has no blank lines")
    index = built.add(text, path.last()) catch _ { panic("a sample is small") }
    path.push(index)
    for part in parts[1..] {
      links.push((index, (part.trim().to_int() else panic("a link is a number")) - 1))
    }
  }

  for (attacker, target) in links { built.toggle_link(attacker, target) }
  built
}

// Writes a debate in the form that `parse` reads.
pub fn written(source: Debate) -> Text {
  lines = Outline.new(source).rows.map(row => {
    shown = source.claims[row.index]
    links = shown.links.map(link => " >{source.claims[link].number}").join("")
    "{"  ".repeat(row.depth)}{shown.text}{links}"
  })

  lines.join("\n")
}

// Its proposal falls, since nobody has answered #4.
pub fn launch() -> Debate {
  parse("""
    Ship on Friday
      The tests are flaky
        We fixed them
      Nobody is on call
    """)
}

// Each of a long exchange's objections has a star.
pub fn exchange(objections: Size) -> Debate {
  parse(List.filled_by(2 * objections, depth => "{"  ".repeat(depth)}a").join("\n"))
}

// #1 is a proposal, and the list has the numbers that #2, #3 and so on are under.
pub fn nested(parents: [Size]) -> Debate {
  var built = parse("proposal")
  for parent in parents {
    _ = built.add("point", parent - 1) catch _ { panic("a sample is small") }
  }

  built
}

// Its proposal has two shortest plans: #2 with #3, and #5 with #3.
pub fn slow_and_dear() -> Debate {
  var built = nested([1, 1, 2, 4])
  built.reword(1, "Too slow")
  built.reword(2, "Too dear")
  built
}

// The first claims are proposals. The next objects to them all, and the last is another proposal.
pub fn options(count: Size) -> Debate {
  var built = parse(List.filled(count, "option").join("\n"))
  objection = built.add("objection", 0) catch _ { panic("a sample is small") }
  for target in 1..count { built.toggle_link(objection, target) }
  _ = built.add("reply", none) catch _ { panic("a sample is small") }
  built
}

// A tangle of 16 claims and 107 cross-links, whose search uses up the whole limit.
pub const knot = """
  Point 1
    Point 2 >3 >5 >11 >12 >13 >14 >15 >16
    Point 3 >11 >12 >14 >15 >16
    Point 4 >2 >3 >8 >12 >13 >14 >15 >16
    Point 5 >2 >6 >9 >11 >12 >14 >15 >16
    Point 6 >2 >3 >4 >8 >9 >11 >12 >13 >14 >15 >16
    Point 7 >4 >5 >10 >12 >13 >14 >16
    Point 8 >11 >13
    Point 9 >3 >4 >5 >7 >10 >11 >13 >14 >15
    Point 10 >3 >6 >9 >11 >12 >13 >15 >16
  Point 11 >2 >3 >4 >6 >7 >8 >9 >10
  Point 12 >2 >3 >4 >5 >6 >8 >9 >10
  Point 13 >2 >3 >6 >7 >10
  Point 14 >3 >4 >5 >6 >8 >9 >10
  Point 15 >2 >3 >4 >5 >7 >8 >9
  Point 16 >2 >3 >5 >6 >8 >10
  """

// 12 claims, with a cross-link and a circle. Rebutting #4 would rescue #1.
pub fn database() -> Debate {
  var built = parse("""
    Move the orders service to Postgres
      The migration needs a weekend of downtime
        Writing to both databases lets us switch, and switch back, while live >6
          Dual writes drift apart
      Nobody here has run Postgres
      There's no way back if it goes wrong
    Priya ran it for four years
    Hire a database administrator >9
    Spend that budget on a managed service >8
    Archive orders after two years
      Auditors need seven years of them
        They can query the archive
    """)

  // This puts #7 above #6, so that the numbers aren't in the outline's order.
  built.move(6, 4) catch _ { panic("#5 isn't under #7") }
  built
}

// A generated change. Each number picks one of the claims that exist by then.
pub type Step =
  | propose
  | object(u8)
  | exchange(u8)
  | link(u8, u8)
  | move(u8, u8?)
  | reorder(u8, Direction)
  | remove(u8)
  | merge(u8, u8)

// Returns a debate that has at least one claim.
pub fn after_steps(steps: [Step]) -> Debate {
  var built = launch()
  for step in steps {
    size = built.size()
    match step {
      :propose => _ = built.add("proposal", none)
      :object(target) => _ = built.add("objection", target % size)
      :exchange(target) => {
        objection = built.add("objection", target % size)
        _ = built.add("reply", objection)
      }
      :link(attacker, target) => built.toggle_link(attacker % size, target % size)
      :move(moved, parent) => built.move(
        moved % size,
        parent.map(choice => Size(choice % size)),
      ) catch :under_itself {}
      :reorder(moved, direction) => built.reorder(moved % size, direction)
      :remove(removed) => built.remove(removed % size)
      :merge(duplicate, kept) => _ = built.merge(duplicate % size, kept % size)
    }

    if built.size() == 0 { _ = built.add("fresh start", none) }
  }

  built
}
