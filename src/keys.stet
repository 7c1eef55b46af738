// What each key does. The outline's list handles the keys that move the cursor up and down.
import extra/term_ui as ui
import ./app { App }

pub fn browse(edit state: App) {
  if ui.is_pressed(:char('n'), help: "new") { state.start_typing(:proposal) }
  if ui.is_pressed(:char('a'), help: "attack") { state.start_typing(:objection) }
  if ui.is_pressed(:char('e')) { state.start_typing(:rewording) }
  if ui.is_pressed(:char('q'), help: "quit") { ui.quit() }
}
