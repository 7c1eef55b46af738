// Compares the verdicts of two maps, for a preview or a notice.
import ./debate { Number }
import ./judged { Judged }
import ./verdicts { Verdict }

// Says which claims have a different verdict than they had, with proposals first.
pub fn describe_changes(before: Judged, after: Judged) -> List<Text> {
  changed_verdicts(before, after)
    .sorted_by(index => after.debate.claims[index].parent is not none)
    .map(index => after.finding(index))
}

// Returns the index in `after` of each claim that's in both maps, with different verdicts.
fn changed_verdicts(before: Judged, after: Judged) -> List<Size> {
  claim every index in result { index < after.rulings.size }
  claim every now in 0..after.rulings.size {
    result.has(now) == any was in 0..before.rulings.size {
      before.debate.claims[was].number == after.debate.claims[now].number
        and before.rulings[was].verdict != after.rulings[now].verdict
    }
  }

  var earlier = Map<Number, Verdict>()
  for index, each in before.debate.claims {
    invariant every was in 0..index {
      earlier.get(before.debate.claims[was].number) == some(before.rulings[was].verdict)
    }

    invariant every number, _ in earlier {
      any was in 0..index { before.debate.claims[was].number == number }
    }

    earlier[each.number] = before.verdict(index)
  }

  var changed = List<Size>()
  for index, each in after.debate.claims {
    invariant every now in changed { now < index }
    invariant every now in 0..index {
      changed.has(now)
        == (earlier.get(after.debate.claims[now].number) is some(was)
          and was != after.rulings[now].verdict)
    }

    if earlier.get(each.number) is some(was) and was != after.verdict(index) { changed.push(index) }
  }

  changed
}
