// A debate together with its verdicts. The screen and the summary read verdicts only from here, so
// they can't show one that's out of date.
import ./debate { Debate, is_graph_of }
import ./graph { Graph }
import ./verdicts { Ruling, Verdict, is_correct, judge }

pub type Judged {
  pub readonly debate: Debate,
  pub readonly graph: Graph,
  pub readonly rulings: List<Ruling>,
}
  claim is_graph_of(@debate.claims, @graph) and is_correct(@graph, @rulings)

pub fn Judged.new(take source: Debate) -> Judged {
  claim result.debate == old source

  attacks = source.graph()
  rulings = judge(attacks)
  Judged { debate: source, graph: attacks, rulings }
}

pub fn Judged.verdict(self, index: Size) -> Verdict { @rulings[index].verdict }

pub fn Judged.count(self, verdict: Verdict) -> Size {
  @rulings.count(ruling => ruling.verdict == verdict)
}

// Returns words such as "#3 falls".
pub fn Judged.finding(self, index: Size) -> Text { "{@debate.label(index)} {@verdict(index).verb}" }
