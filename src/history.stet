// The versions of a debate that undo and redo can reach. The present one is kept by the caller.
import ./debate { Claim, Debate }

// `selected` is the claim that the cursor was on.
pub data Version { debate: Frozen<Debate>, selected: Size? }

// The next version that each would bring back is last in its list.
pub type History { pub readonly past: List<Version> = [], pub readonly future: List<Version> = [] }

// What undo and redo bring back, which is all of a debate but its next free number.
pub spec data Contents { claims: List<Frozen<Claim>>, order: List<Size> }

pub spec fn contents(source: Debate) -> Contents {
  Contents { claims: source.claims, order: source.order }
}

pub spec fn History.oldest(self, present: Debate) -> Contents {
  contents(if @past.is_empty() { present } else { @past[0].debate.value })
}

// Every version, oldest first. The present one is at `past.size`.
pub spec fn History.timeline(self, present: Debate) -> [Contents] {
  @past.map(version => contents(version.debate.value))
    + [contents(present)]
    + @future.reversed().map(version => contents(version.debate.value))
}

pub fn History.new() -> History { History {} }

pub fn Version.new(take source: Debate, selected: Size?) -> Version {
  Version { debate: Frozen.of(source), selected }
}

// Call this just before the present version is changed.
pub fn History.record(edit self, present: Debate, selected: Size?) {
  @past.push(Version.new(present, selected))
  @future.clear()
}

// Returns the debate to go back to and the claim to select, or none if there's nothing to undo.
pub fn History.undo(edit self, present: Debate, selected: Size?) -> (Debate, Size?)? {
  version = try @past.pop()
  @future.push(Version.new(present, selected))
  (version.restored(present), version.selected)
}

pub fn History.redo(edit self, present: Debate, selected: Size?) -> (Debate, Size?)? {
  version = try @future.pop()
  @past.push(Version.new(present, selected))
  (version.restored(present), version.selected)
}

// The numbers that have been given since this version stay used.
fn Version.restored(self, present: Debate) -> Debate {
  var source = copy @debate.value
  source.use_numbers_below(present.next_number)
  source
}
