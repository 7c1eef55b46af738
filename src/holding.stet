// Moving, linking and merging, which each hold a claim until its target has been chosen.
import ./comparison { describe_changes }
import ./debate { Debate }
import ./judged { Judged }
import ./notice { Notice }

// A claim that's waiting for the user to choose its target with the cursor.
pub data Held { index: Size, purpose: Purpose }
pub type Purpose = move | link | merge

// Returns the claim to select afterward.
pub fn Held.apply(self, edit draft: Debate, target: Size) -> Size {
  match @purpose {
    :move => draft.move(@index, target)
    :link => draft.toggle_link(@index, target)
    :merge => return draft.merge(@index, target)
  }

  @index
}

pub fn Held.outcome(self, source: Debate, target: Size) -> Debate {
  var draft = copy source
  _ = @apply(edit draft, target)
  draft
}

// Says what would happen if the claim were placed on the target.
pub fn Held.preview(self, map: Judged, target: Size) -> Notice? {
  claim before describe_changes(present, previewed) {
    present == map and if @outcome(map.debate, target) returns placed { previewed.debate == placed }
  }

  // A claim can be linked to itself, but a move or a merge has no target until the cursor leaves
  // it.
  if @purpose is not :link and target == @index { return none }
  draft = @outcome(map.debate, target) catch refusal { return Notice(refusal.message) }
  match describe_changes(map, Judged.new(draft)) {
    [] => Notice("If you press Enter, no verdict changes.")
    changes => Notice("If you press Enter, ", changes)
  }
}

// Says what has happened once it's placed. `source` is the debate from before that.
pub fn Held.report(self, source: Debate, target: Size) -> Text {
  match @purpose {
    :move => "Moved."
    :link => if source.claims[@index].links.has(target) { "Unlinked." } else { "Linked." }
    :merge => "Merged {source.label(@index)} into {source.label(target)}."
  }
}
