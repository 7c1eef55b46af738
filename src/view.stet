// What the screen shows.
import extra/term_ui as ui
import extra/tui { Run, Style }
import ./app { App, Prompt }
import ./keys
import ./outline { Row }
import ./verdicts { Verdict }

// Deeper claims show their depth as a number, so that their text stays on the screen.
const max_indent_levels = 12

const muted = Style { dim: true }

table verdict_style(verdict: Verdict) -> Style {
  :stands    => Style { color: :green }
  :falls     => Style { color: :red }
  :undecided => Style { color: :yellow }
}

// This runs several times for each key, so it changes the state only inside a handler.
pub fn show(edit state: App) {
  header(state)
  outline_panel(edit state)
  ui.label(state.notice, style: Style { bold: true })
  if state.save_error is some(reason) {
    ui.text("Not saved: {reason}", style: Style { color: :red, bold: true })
  }

  if state.held is none { keys.browse(edit state) } else { keys.choose_target(edit state) }
  ui.key_help()
  if state.mode is :typing(prompt) { prompt_dialog(edit state, prompt) }
}

// The totals also serve as the legend.
fn header(state: App) {
  ui.row(gap: 3, padding: (1, 0), () => {
    ui.label("Map of Objections", style: Style { bold: true }, width: :fill)
    for verdict in Verdict.all {
      ui.label(
        "{verdict.mark} {state.map.count(verdict)} {verdict.adjective}",
        style: verdict_style(verdict),
      )
    }
  })
}

fn outline_panel(edit state: App) {
  ui.panel(outline_title(state), width: :fill, height: :fill, () => {
    selected = state.selected else return ui.text("The map is empty. Press n to enter a proposal.")
    rows = state.outline.rows
    position = ui.list(
      "claims",
      rows.size,
      state.outline.position(selected),
      at => claim_row(state, rows[at]),
    )
    state.select(rows[position].index)
  })
}

fn outline_title(state: App) -> Text {
  held = state.held else return "Claims"
  subject = state.map.debate.label(held.index)
  match held.purpose {
    :move => "Move {subject} under which claim?"
    :link => "Link {subject} to which claim? Choose a linked one to unlink it"
  }
}

fn claim_row(state: App, row: Row) {
  shown = state.map.debate.claims[row.index]
  verdict = state.map.verdict(row.index)
  var runs: List<Run> = [
    Run {
      text: shown.text,
      style: Style { bold: row.depth == 0, dim: verdict is :falls and row.depth > 0 },
    },
  ]
  if not shown.links.is_empty() {
    runs.push(Run {
      text: " → {state.map.debate.labels(shown.links)}",
      style: Style { color: :cyan },
    })
  }

  if state.held?.index == some(row.index) {
    runs.push(Run { text: " ◀ held", style: Style { color: :cyan, bold: true } })
  }

  ui.row(() => {
    ui.label(indentation(row.depth), style: muted)
    ui.label("{verdict.mark} {state.map.debate.label(row.index)} ", style: verdict_style(verdict))
    ui.styled_text(runs, width: :fill)
  })
}

fn indentation(depth: Size) -> Text {
  if depth == 0 { return "" }
  hint = if depth > max_indent_levels { "depth {depth} " } else { "" }
  "{hint.pad_start(2 * min(depth, max_indent_levels) - 2)}↳ "
}

fn prompt_dialog(edit state: App, prompt: Prompt) {
  subject = if state.selected is some(index) { state.map.debate.label(index) } else { "" }
  title = match prompt {
    :proposal => "New proposal"
    :objection => "Objection to {subject}"
    :rewording => "Reword {subject}"
  }

  ui.dialog("prompt", title, width: :percent(80), () => {
    if prompt is :objection and state.selected is some(index) {
      ui.label(state.map.debate.claims[index].text, style: muted)
    }

    if ui.text_input("text", edit state.typed, max_rows: 5) { state.finish_typing() }
    if ui.is_pressed(:escape) { state.close_dialog() }
    ui.label("Enter confirms, Esc cancels", style: muted, align: :right)
  })
}
