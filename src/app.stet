// The state of the interface, and what the user can do to it. It knows nothing of keys or files.
import ./debate { Debate }
import ./judged { Judged }
import ./outline { Outline }
import ./verdicts
import ./wording

pub type Mode = browsing | typing(Prompt)

// What the text that's being typed is for.
pub type Prompt = proposal | objection | rewording

pub type App {
  // The state is copied at each key, so its large parts are frozen.
  pub readonly map: Frozen<Judged>,
  pub readonly outline: Frozen<Outline>,
  // The index of the claim under the cursor. It's none only if the map is empty.
  pub readonly selected: Size?,
  pub readonly mode: Mode = :browsing,
  pub typed: Text = "",
  // What the last key did.
  pub notice: Text = "",
}

pub fn App.new(take source: Debate) -> App {
  layout = Outline.new(source)
  App {
    selected: layout.rows.first()?.index,
    map: Frozen.of(Judged.new(source)),
    outline: Frozen.of(layout),
  }
}

pub fn App.select(edit self, index: Size) {
  require index < @map.debate.size()

  @selected = index
}

pub fn App.cancel(edit self) { @mode = :browsing }

pub fn App.start_typing(edit self, prompt: Prompt) {
  if @selected is none and prompt is not :proposal { return }
  @typed = if prompt is :rewording and @selected is some(index) {
    @map.debate.claims[index].text
  } else {
    ""
  }

  @mode = :typing(prompt)
}

// Blank text leaves the prompt open.
pub fn App.finish_typing(edit self) {
  :typing(prompt) = @mode else return
  text = wording.tidy(@typed) else return
  @mode = :browsing
  selected = @selected
  match prompt {
    :proposal => @change("Added.", (edit draft) => draft.add(text, none))
    :objection => @change("Added.", (edit draft) => draft.add(text, selected))
    :rewording => @change_selected("Reworded.", (edit draft, index) => draft.reword(index, text))
  }
}

// Every change to the debate goes through here. `action` returns the claim to select afterward.
fn App.change(edit self, done: Str, action: fn(edit Debate) -> Size? fails debate.Refusal) {
  var draft = copy @map.debate
  selected = action(edit draft) catch refusal {
    @notice = refusal.message
    return
  }

  if draft == @map.debate { return }
  @show(draft, selected, done)
}

fn App.change_selected(edit self, done: Str, action: fn(edit Debate, Size) fails debate.Refusal) {
  index = @selected else return
  @change(done, (edit draft) => {
    action(edit draft, index)
    index
  })
}

fn App.show(edit self, take source: Debate, selected: Size?, done: Str) {
  @outline = Frozen.of(Outline.new(source))
  before = replace(edit @map, Frozen.of(Judged.new(source)))
  @selected = selected
  @notice = "{done} {describe_changes(before.value, @map.value)}"
}

// Says which claims have a different verdict than they had, with proposals first.
fn describe_changes(before: Judged, after: Judged) -> Text {
  var earlier = Map<debate.Number, verdicts.Verdict>()
  for index, each in before.debate.claims { earlier[each.number] = before.verdict(index) }

  var changed = List<Size>()
  for index, each in after.debate.claims {
    if earlier.get(each.number) is some(was) and was != after.verdict(index) { changed.push(index) }
  }

  if changed.is_empty() { return "No verdict changes." }
  changed.sort_by(index => after.debate.claims[index].parent is not none)
  "Now {changed.map(index => after.finding(index)).join(", ")}."
}
