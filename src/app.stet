// The state of the interface, and what the user can do to it. It knows nothing of keys or files.
import ./comparison { describe_changes }
import ./debate { Debate, Direction }
import ./history { History, Version }
import ./holding { Held, Purpose }
import ./judged { Judged }
import ./lookup
import ./notice { Notice }
import ./outline { Outline }
import ./stars { Stars }
import ./verdicts
import ./wording

pub type Mode = browsing | typing(Prompt) | help | confirming_export(file_name: Text)

// `confirmed` means that the user has agreed to replace the file, whatever it holds.
pub type ExportRequest = unconfirmed | confirmed

// What the text that's being typed is for.
pub type Prompt = proposal | objection | rewording | search

pub type App {
  // The state is copied at each key, so its large parts are frozen.
  pub readonly map: Frozen<Judged>,
  pub readonly outline: Frozen<Outline>,
  // The index of the claim under the cursor. It's none only if the map is empty.
  pub readonly selected: Size?,
  pub readonly mode: Mode = :browsing,
  pub readonly held: Held? = none,
  pub readonly stars: Stars,
  pub typed: Text = "",
  // What the last key did.
  pub notice: Notice = Notice(),
  pub readonly is_unsaved: Bool = false,
  // Why the last save failed. Unlike a notice, it stays until a save works.
  pub save_error: Text? = none,
  // What `r` and `x` ask for can be slow, so it's done once the view has run.
  is_jump_requested: Bool = false,
  pub readonly export_request: ExportRequest? = none,
  history: History = History.new(),
}
  // What the screen is drawn from is never out of date. A Judged vouches for its own verdicts.
  claim @outline.value.shows(@map.debate.claims)
  claim @stars.are_current(@map.value, @selected)

  // Only `mark_saved` lets the program forget that there's work to save.
  claim every method except [mark_saved] {
    @is_unsaved or (not old @is_unsaved and @map.debate == old @map.debate)
  }

  // Undo always reaches back to the map that was opened. `show` is only the last part of a change.
  claim every method except [show] {
    @history.oldest(@map.debate) == (old @history).oldest(old @map.debate)
  }

  // The next free number never goes back, and a Debate's numbers are all below it. So no number is
  // given twice. The exceptions do as they're told, and the methods that call them answer for it.
  claim every method except [change, change_selected, show] {
    @map.debate.next_number >= old @map.debate.next_number
  }

  // Only an answer to the question can confirm an export.
  claim every method except [answer_export] {
    if @export_request is some(:confirmed) { old @export_request is some(:confirmed) }
  }

pub fn App.new(take source: Debate) -> App {
  claim result.map.debate == old source

  layout = Outline.new(source)
  map = Judged.new(source)
  selected = layout.rows.first()?.index
  App {
    selected,
    stars: Stars {}.updated(map, layout, selected).searched(map, selected),
    map: Frozen.of(map),
    outline: Frozen.of(layout),
  }
}

pub fn App.select(edit self, index: Size) {
  require index < @map.debate.size()

  if @selected == some(index) { return }
  @notice = Notice()
  @stars = @stars.updated(@map.value, @outline.value, index)
  @selected = index
}

pub fn App.move_cursor(edit self, rows: Int) {
  index = @selected else return
  if @outline.rows.get(@outline.position(index) + rows) is some(row) { @select(row.index) }
}

// Finds the stars that are awaited, which can take very long.
pub fn App.find_stars(edit self) {
  claim @stars.search is not :awaited(_)

  @stars = @stars.searched(@map.value, @selected)
}

pub fn App.request_jump(edit self) { @is_jump_requested = true }

pub fn App.take_jump_request(edit self) -> Bool { replace(edit @is_jump_requested, false) }

// Moves the cursor to the next of the claims that are highlighted.
pub fn App.jump_to_next(edit self, highlighted: [Size]) {
  (some(index), some(goal)) = (@selected, @stars.goal()) else return
  marked = Set.of(highlighted)
  next = @outline.next_where(index, other => marked.has(other)) else return

  // In another thread, the highlights would switch to that thread's proposal.
  if @outline.proposal(next) != goal { @set_pin(@map.debate.claims[goal].number) }
  @select(next)
}

pub fn App.pin_goal(edit self) {
  index = @selected else return
  if @map.verdict(index) is :stands {
    @notice = Notice("{@map.finding(index)}, so it needs no rescue.")
    return
  }

  @set_pin(@map.debate.claims[index].number)
}

fn App.set_pin(edit self, pin: debate.Number?) {
  @stars = Stars { ..@stars, pin }.updated(@map.value, @outline.value, @selected)
}

pub fn App.open_help(edit self) { @mode = :help }

// Backs out of one thing: a dialog, or else a held claim, or else a pin.
pub fn App.escape(edit self) {
  match @mode {
    :browsing => if @held is none { @set_pin(none) } else { @release() }
    :typing(_) | :help => @mode = :browsing
    :confirming_export(_) => @answer_export(false)
  }
}

pub fn App.request_export(edit self) { @export_request = :unconfirmed }

pub fn App.take_export_request(edit self) -> ExportRequest? {
  claim result == old @export_request and @export_request is none

  @export_request.take()
}

pub fn App.ask_before_export(edit self, file_name: Str) {
  @mode = :confirming_export(file_name)
  @notice = Notice()
}

pub fn App.answer_export(edit self, is_yes: Bool) {
  claim if not is_yes { @export_request == old @export_request }

  @mode = :browsing
  if is_yes { @export_request = :confirmed } else { @notice = Notice("Nothing was exported.") }
}

pub fn App.start_typing(edit self, prompt: Prompt) {
  if @selected is none and prompt is not :proposal { return }
  @typed = if prompt is :rewording and @selected is some(index) {
    @map.debate.claims[index].text
  } else {
    ""
  }

  @mode = :typing(prompt)
}

// Blank text leaves the prompt open.
pub fn App.finish_typing(edit self) {
  // An objection that isn't blank is added, for as long as there are numbers left.
  spec was = old @map.debate
  claim if old @mode is :typing(:objection) and wording.tidy(old @typed) is some(text) {
    if old @selected is not none and was.next_number < Int.max_value() {
      @map.debate.size() == was.size() + 1
        and @map.debate.claims[was.size()].text == text
        and @map.debate.claims[was.size()].parent == old @selected
    }
  }

  // A new claim takes the next free number, and the others keep theirs.
  claim every index in 0..@map.debate.size() {
    @map.debate.claims[index].number
      == if index < was.size() { was.claims[index].number } else { was.next_number }
  }

  // It rescues the goal if its target had a star, and otherwise doesn't.
  claim if old @mode is :typing(:objection) and @map.debate != was {
    if old @selected is some(target) and old @stars.search is :found(shown) {
      verdicts.has_verdict(@map.rulings, shown.goal, :stands) == shown.rescue.has_star(target)
    }
  }

  :typing(prompt) = @mode else return
  text = wording.tidy(@typed) else return
  @mode = :browsing
  selected = @selected
  match prompt {
    :proposal => @change("Added.", (edit draft) => draft.add(text, none))
    :objection => {
      spec before = self
      @change("Added.", (edit draft) => draft.add(text, selected))
      proof if selected is some(target) and @map.debate != before.map.debate {
        stars.objection_follows_stars(before.stars, before.map.value, target, @map.value)
      }
    }
    :rewording => @change_selected("Reworded.", (edit draft, index) => draft.reword(index, text))
    :search => @search(text)
  }
}

fn App.search(edit self, query: Str) {
  index = @selected else return
  found = lookup.find(@map.debate, @outline.value, index, query)
  @notice = if found is none { Notice("No claim matches “{query}”.") } else { Notice() }
  if found is some(next) { @select(next) }
}

pub fn App.reorder(edit self, direction: Direction) {
  @change_selected("Reordered.", (edit draft, index) => draft.reorder(index, direction))
}

pub fn App.make_proposal(edit self) {
  @change_selected("Moved.", (edit draft, index) => draft.move(index, none))
}

pub fn App.delete(edit self) {
  index = @selected else return
  count = @outline.thread(index).size
  above = max(@outline.position(index) - 1, 0)
  @change("Deleted {count.with_noun("claim", "claims")} (u undoes).", (edit draft) => {
    draft.remove(index)
    Outline.new(draft).rows.get(above)?.index
  })
}

pub fn App.hold(edit self, purpose: Purpose) {
  @held = Held { index: @selected else return, purpose }
  @notice = Notice()
}

// Lets go of the held claim with nothing changed, and puts the cursor back on it.
fn App.release(edit self) {
  held = @held.take() else return
  @select(held.index)
  @notice = Notice()
}

// Moves, links or merges the held claim, with the one under the cursor as its target.
pub fn App.place(edit self) {
  // The map becomes the one that `preview` describes, or stays as it is if that's a refusal.
  claim if old @held is some(held) and old @selected is some(target) {
    (if held.outcome(old @map.debate, target) returns previewed { @map.debate == previewed })
      and if held.outcome(old @map.debate, target) fails _ { @map.debate == old @map.debate }
  }

  // However much it changes, it's one step for undo.
  claim if @map.debate != old @map.debate {
    @history.past.size == old @history.past.size + 1
      and @history.past[old @history.past.size].debate.value == old @map.debate
  }

  held = @held else return
  target = @selected else return
  @release()
  @change(held.report(@map.debate, target), (edit draft) => held.apply(edit draft, target))
}

// Says what the last key did, and what Enter would do with a held claim.
pub fn App.status(self) -> Notice {
  claim before Held.preview(held, map, target) {
    @held == some(held) and map == @map.value and @selected == some(target)
  }

  (some(held), some(target)) = (@held, @selected) else return @notice
  preview = held.preview(@map.value, target) else return @notice

  // Only a search can leave a notice while a claim is held, so there are no changes in it.
  if @notice.start.is_empty() { return preview }
  Notice { ..preview, start: "{@notice.start} {preview.start}" }
}

pub fn App.undo(edit self) {
  claim @history.timeline(@map.debate) == (old @history).timeline(old @map.debate)
  claim @history.past.size == max(old @history.past.size - 1, 0)

  (source, selected) = @history.undo(@map.debate, @selected) else return
  @show(source, selected, "Undone.")
}

pub fn App.redo(edit self) {
  claim @history.timeline(@map.debate) == (old @history).timeline(old @map.debate)
  claim @history.future.size == max(old @history.future.size - 1, 0)

  (source, selected) = @history.redo(@map.debate, @selected) else return
  @show(source, selected, "Redone.")
}

pub fn App.mark_saved(edit self) {
  claim not @is_unsaved and @map.debate == old @map.debate

  @is_unsaved = false
  @save_error = none
}

// Every new change to the debate goes through here. `action` returns the claim to select afterward.
fn App.change(edit self, done: Str, action: fn(edit Debate) -> Size? fails debate.Refusal) {
  // A change that does anything is one step for undo.
  claim if @map.debate == old @map.debate {
    @history == old @history
  } else {
    @history.past == old @history.past + [Version.new(old @map.debate, old @selected)]
      and @history.future.is_empty()
  }

  var draft = copy @map.debate
  selected = action(edit draft) catch refusal {
    @notice = Notice(refusal.message)
    return
  }

  if draft == @map.debate { return }
  @history.record(@map.debate, @selected)
  @show(draft, selected, done)
}

fn App.change_selected(edit self, done: Str, action: fn(edit Debate, Size) fails debate.Refusal) {
  index = @selected else return
  @change(done, (edit draft) => {
    action(edit draft, index)
    index
  })
}

fn App.show(edit self, take source: Debate, selected: Size?, done: Str) {
  claim @map.debate == old source and @is_unsaved and @history == old @history

  @outline = Frozen.of(Outline.new(source))
  before = replace(edit @map, Frozen.of(Judged.new(source)))
  @selected = selected
  @stars = Stars { pin: @stars.pin }.updated(@map.value, @outline.value, selected)
  @is_unsaved = true
  @notice = match describe_changes(before.value, @map.value) {
    [] => Notice("{done} No verdict changed.")
    changes => Notice("{done} Now ", changes)
  }
}
