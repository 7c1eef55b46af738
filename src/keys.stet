// What each key does. The outline's list handles the arrows, Home, End and the page keys.
import extra/term_ui as ui
import extra/tui { Key }
import ./app { App }

pub const guide: List<(Text, Text)> = [
  ("↑ ↓ k j", "Move the cursor"),
  ("/", "Find a claim by its words or its number"),
  ("Tab", "Switch between the claims and the reasons"),
  ("n", "Enter a new proposal"),
  ("a", "Attack this claim with an objection or a reply"),
  ("e", "Reword this claim"),
  ("d", "Delete this claim and all that's under it"),
  ("m", "Move this claim under another"),
  ("p", "Make this claim a proposal"),
  ("l", "Cross-link this claim to another, or unlink it"),
  ("M", "Merge this duplicate into the claim to keep"),
  ("K J", "Move this claim up or down among its siblings"),
  ("r", "Go to the next ★, where one rebuttal would rescue,"),
  ("", "or ☆, a step in a plan that takes several"),
  ("g", "Show the ★s or ☆s that rescue this claim, until Esc"),
  ("u U", "Undo or redo"),
  ("x", "Export the summary"),
  ("q", "Quit. Changes are saved as you make them"),
]

// Where a key comes from: the screen's own events, or the second half of an Alt key.
type Input = screen | after_escape(Key)

fn Input.is_pressed(self, key: Key, help: Str = "") -> Bool {
  match self {
    :screen => ui.is_pressed(key, help: help)
    :after_escape(pressed) => pressed == key
  }
}

pub fn handle(edit state: App) { respond(edit state, :screen) }

// Outside a prompt, the Alt keys that edit one are Esc and then that key.
pub fn split_editing_keys(edit state: App) {
  ui.intercept_keys(event => {
    :key(key, :alt) = event else return false
    if state.mode is :typing(_) or key is not :char(_) | :backspace { return false }
    state.escape()
    respond(edit state, :after_escape(key))
    true
  })
}

fn respond(edit state: App, input: Input) {
  if state.held is none { browse(edit state, input) } else { choose_target(edit state, input) }
}

fn browse(edit state: App, input: Input) {
  if input.is_pressed(:char('n'), help: "new") { state.start_typing(:proposal) }
  if input.is_pressed(:char('a'), help: "attack") { state.start_typing(:objection) }
  if input.is_pressed(:char('e')) { state.start_typing(:rewording) }
  if input.is_pressed(:char('d')) { state.delete() }
  if input.is_pressed(:char('m'), help: "move") { state.hold(:move) }
  if input.is_pressed(:char('l'), help: "link") { state.hold(:link) }
  if input.is_pressed(:char('M')) { state.hold(:merge) }
  if input.is_pressed(:char('p')) { state.make_proposal() }
  if input.is_pressed(:char('K')) { state.reorder(:up) }
  if input.is_pressed(:char('J')) { state.reorder(:down) }
  if input.is_pressed(:char('r'), help: "go to ★") { state.request_jump() }
  if input.is_pressed(:char('g')) { state.pin_goal() }
  if input.is_pressed(:escape) { state.escape() }
  if input.is_pressed(:char('x'), help: "export") { state.request_export() }
  if input.is_pressed(:char('u')) { state.undo() }
  if input.is_pressed(:char('U')) { state.redo() }
  navigate(edit state, input)
}

fn choose_target(edit state: App, input: Input) {
  if input.is_pressed(:enter, help: "choose") { state.place() }
  if input.is_pressed(:escape, help: "cancel") { state.escape() }
  navigate(edit state, input)
}

fn navigate(edit state: App, input: Input) {
  if input.is_pressed(:char('k')) { state.move_cursor(-1) }
  if input.is_pressed(:char('j')) { state.move_cursor(1) }
  if input.is_pressed(:char('/')) { state.start_typing(:search) }
  if input.is_pressed(:char('?'), help: "help") { state.open_help() }
  if input.is_pressed(:char('q'), help: "quit") { ui.quit() }
}

// This takes every key and paste but Ctrl-C, so that none does its usual job as well.
pub fn confirm_export(edit state: App) {
  ui.intercept_keys(event => {
    if event is :key(:char('c'), :ctrl) { return false }
    state.answer_export(event is :key(:char('y'), :plain))
    true
  })
}
