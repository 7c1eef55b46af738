// What the screen shows.
import unicode
import extra/term_ui as ui
import extra/tui { Run, Style }
import ./app { App, Prompt }
import ./keys
import ./notice { Notice }
import ./outline { Row }
import ./plans
import ./reasons
import ./rescue
import ./verdicts { Verdict }

// Deeper claims show their depth as a number, so that their text stays on the screen.
const max_indent_levels = 12

const side_by_side_columns = 110

const muted = Style { dim: true }
const highlight = Style { color: :magenta, bold: true }

table verdict_style(verdict: Verdict) -> Style {
  :stands    => Style { color: :green }
  :falls     => Style { color: :red }
  :undecided => Style { color: :yellow }
}

// This runs several times for each key, so it changes the state only inside a handler. If the
// screen isn't seen, it leaves out the reasons, the advice and the preview, which are slow on a
// large map.
pub fn show(edit state: App, is_seen: Bool = true) {
  // No key runs a search. That can take minutes, and closing the terminal has to be able to stop
  // it.
  claim never uses rescue.targets_of_each
  claim never uses plans.find

  keys.split_editing_keys(edit state)
  header(state)
  ui.with_size((columns, _) => {
    if columns >= side_by_side_columns {
      ui.row(height: :fill, () => {
        outline_panel(edit state)
        reasons_panel(state, is_seen, :percent(40), :fill)
      })
    } else {
      outline_panel(edit state)
      reasons_panel(state, is_seen, :fill, :percent(35))
    }
  })

  if is_seen {
    advice_line(state)
    status_line(state)
  } else {
    ui.column(height: :fixed(2), () => {})
  }

  if state.save_error is some(reason) {
    ui.text("Not saved: {reason}", style: Style { color: :red, bold: true })
  }

  keys.handle(edit state)
  ui.key_help()
  match state.mode {
    :browsing => {}
    :typing(prompt) => prompt_dialog(edit state, prompt)
    :help => help_dialog(edit state)
    :confirming_export(file_name) => export_dialog(edit state, file_name)
  }
}

// The totals also serve as the legend.
fn header(state: App) {
  ui.row(gap: 3, padding: (1, 0), () => {
    ui.label("Map of Objections", style: Style { bold: true }, width: :fill)
    for verdict in Verdict.all {
      ui.label(
        "{verdict.mark} {state.map.count(verdict)} {verdict.adjective}",
        style: verdict_style(verdict),
      )
    }
  })
}

fn outline_panel(edit state: App) {
  ui.panel(outline_title(state), width: :fill, height: :fill, () => {
    selected = state.selected else return ui.text("The map is empty. Press n to enter a proposal.")
    rows = state.outline.rows
    position = ui.list(
      "claims",
      rows.size,
      state.outline.position(selected),
      at => claim_row(state, rows[at]),
    )
    state.select(rows[position].index)
  })
}

fn outline_title(state: App) -> Text {
  held = state.held else return "Claims"
  subject = state.map.debate.label(held.index)
  match held.purpose {
    :move => "Move {subject} under which claim?"
    :link => "Link {subject} to which claim? Choose a linked one to unlink it"
    :merge => "Merge {subject} into which claim?"
  }
}

fn claim_row(state: App, row: Row) {
  shown = state.map.debate.claims[row.index]
  verdict = state.map.verdict(row.index)
  var runs: List<Run> = [
    Run {
      text: shown.text,
      style: Style { bold: row.depth == 0, dim: verdict is :falls and row.depth > 0 },
    },
  ]
  if not shown.links.is_empty() {
    runs.push(Run {
      text: " → {state.map.debate.labels(shown.links)}",
      style: Style { color: :cyan },
    })
  }

  if state.stars.search is :found(found) {
    goal = state.map.debate.label(found.goal)
    if found.rescue.has_star(row.index) {
      runs.push(Run { text: " ★ rebut to rescue {goal}", style: highlight })
    } else if found.rescue.has_step(row.index) {
      runs.push(Run { text: " ☆ a step to rescue {goal}", style: highlight })
    }
  }

  if state.held?.index == some(row.index) {
    runs.push(Run { text: " ◀ held", style: Style { color: :cyan, bold: true } })
  }

  ui.row(() => {
    ui.label(indentation(row.depth), style: muted)
    badge(state, row.index)
    ui.styled_text(runs, width: :fill)
  })
}

fn indentation(depth: Size) -> Text {
  if depth == 0 { return "" }
  hint = if depth > max_indent_levels { "depth {depth} " } else { "" }
  "{hint.pad_start(2 * min(depth, max_indent_levels) - 2)}↳ "
}

fn badge(state: App, index: Size) {
  verdict = state.map.verdict(index)
  ui.label("{verdict.mark} {state.map.debate.label(index)} ", style: verdict_style(verdict))
}

fn reasons_panel(state: App, is_seen: Bool, width: ui.Length, height: ui.Length) {
  selected = state.selected else return
  map = state.map.value
  chain = if is_seen { reasons.chain(map, selected) } else { List<Size>() }
  ui.panel("Why {map.finding(selected)}", width: width, height: height, () => {
    // The list is named after the claim, so that each claim's reasons start at the top.
    ui.scroll_list("reasons {map.debate.label(selected)}", chain.size, at => ui.row(() => {
      badge(state, chain[at])
      var runs: List<Run> = [
        Run { text: map.debate.claims[chain[at]].text },
        Run { text: " — {reasons.explain(map, chain[at])}.", style: muted },
      ]
      if at == 0 and reasons.explain_circle(map, selected) is some(circle) {
        runs.push(Run { text: " {circle}", style: verdict_style(:undecided) })
      }

      ui.styled_text(runs, width: :fill)
    }))
  })
}

// This takes a row even when it's empty, so that the panels don't jump.
fn advice_line(state: App) {
  :found(found) = state.stars.search else return ui.label("")
  pin = if state.stars.pin is none { "" } else { " (Pinned until Esc.)" }
  advice = found.rescue.advice(state.map.debate, found.goal)
  star = if found.rescue is :several(_) { "☆" } else { "★" }
  marked = Notice { ..advice, start: "{star} {advice.start}" }
  ui.with_size(height: :fixed(1), (columns, _) => {
    room = max(columns - pin.size, 0)
    ui.label(unicode.truncate(marked.line(room), room) + pin, style: highlight)
  })
}

fn status_line(state: App) {
  ui.with_size(height: :auto, (columns, _) => {
    ui.label(state.status().line(columns), style: Style { bold: true })
  })
}

fn prompt_dialog(edit state: App, prompt: Prompt) {
  subject = if state.selected is some(index) { state.map.debate.label(index) } else { "" }
  title = match prompt {
    :proposal => "New proposal"
    :objection => "Objection to {subject}"
    :rewording => "Reword {subject}"
    :search => "Find words, or a number"
  }

  ui.dialog("prompt", title, width: :percent(80), () => {
    if prompt is :objection and state.selected is some(index) {
      ui.label(state.map.debate.claims[index].text, style: muted)
    }

    if ui.text_input("text", edit state.typed, max_rows: 5) { state.finish_typing() }
    if ui.is_pressed(:escape) { state.escape() }
    ui.label("Enter confirms, Esc cancels", style: muted, align: :right)
  })
}

fn export_dialog(edit state: App, file_name: Str) {
  ui.dialog("export", "Export", width: :percent(80), () => {
    ui.text("Replace {file_name}?", style: Style { bold: true })
    ui.text("Anything that someone has written in it would be lost.")
    ui.text("Press y to replace it, or any other key to leave it alone.", style: muted)
    keys.confirm_export(edit state)
  })
}

fn help_dialog(edit state: App) {
  ui.dialog("help", "Help (Esc closes)", width: :at_most(66), () => {
    ui.text(
      "A claim stands (✓) when all its attackers have fallen, and falls (✗) when a standing claim attacks it. Otherwise it's undecided (?)."
    )
    ui.separator()
    for (key, meaning) in keys.guide {
      ui.row(() => {
        ui.label(key, style: Style { bold: true }, width: :fixed(9))
        ui.text(meaning, width: :fill)
      })
    }

    if ui.is_pressed(:escape) or ui.is_pressed(:char('?')) or ui.is_pressed(:char('q')) {
      state.escape()
    }
  })
}
