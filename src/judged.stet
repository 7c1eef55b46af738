// A debate together with its verdicts. The screen and the summary read verdicts only from here, so
// they can't show one that's out of date.
import ./debate { Debate, is_graph_of }
import ./graph { Graph }
import ./verdicts { Ruling, Verdict, is_correct, judge }

pub type Judged {
  pub readonly debate: Debate,
  pub readonly graph: Graph,
  pub readonly rulings: List<Ruling>,
}
  claim is_graph_of(@debate.claims, @graph) and is_correct(@graph, @rulings)

pub fn Judged.new(take source: Debate) -> Judged {
  claim result.debate == old source

  attacks = source.graph()
  rulings = judge(attacks)
  Judged { debate: source, graph: attacks, rulings }
}

pub fn Judged.verdict(self, index: Size) -> Verdict { @rulings[index].verdict }

pub fn Judged.count(self, verdict: Verdict) -> Size {
  @rulings.count(ruling => ruling.verdict == verdict)
}

pub fn Judged.attackers_that(self, verdict: Verdict, index: Size) -> List<Size> {
  @graph.attackers[index].filter(attacker => @verdict(attacker) == verdict)
}

// Returns words such as "#3 falls".
pub fn Judged.finding(self, index: Size) -> Text { "{@debate.label(index)} {@verdict(index).verb}" }

// Debates that differ only in their order, as `Debate.reorder` leaves them, get the same verdicts.
pub proof fn order_never_changes_a_verdict(before: Judged, after: Judged) {
  require before.debate.claims == after.debate.claims

  claim every index in 0..before.debate.claims.size {
    before.verdict(index) == after.verdict(index)
  }

  verdicts.verdicts_are_unique(before.graph, before.rulings, after.graph, after.rulings)
}

// The team is never told that both sides of a disagreement are right.
pub proof fn standing_claims_never_conflict(map: Judged, attacker: Size, target: Size) {
  require attacker < map.debate.claims.size, target < map.debate.claims.size
  require map.debate.claims[attacker].parent == some(target)
    or map.debate.claims[attacker].links.has(target)

  claim not (map.verdict(attacker) is :stands and map.verdict(target) is :stands)
}
