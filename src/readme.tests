// Follows the example in README.md, so that it keeps running as it's shown.
import server/scenarios { read_file, run_command }
import ./main
import ./program { press, quit, screen, start }

const readme_bytes: [u8] = embed "../README.md"

fn example() -> Text {
  page = readme_bytes.utf8_lossy()
  (_, some(below)) = page.cut_text("## Your first map") else panic("there's no example")
  below.cut_text("\n## ").0
}

// Each row of the example's table has some keys, and then a claim's words.
fn typed_keys() -> Text {
  rows = example().lines().filter(line => line.starts_with("| `")).map(row => {
    cells = row.split('|').list()
    "{cells[1].replace("`", "").replace(" ", "")}{cells[2].trim()}\r"
  })

  rows.join("")
}

// Whether the example has this text as a whole indented block.
fn shows(text: Str) -> Bool {
  block = text.lines().map(line => if line.is_empty() { "" } else { "    {line}" }).join("\n")
  example().contains("\n\n{block}\n\n")
}

test "the first map's screen, summary and file are as README.md shows them" with scenarios {
  scenarios.run(main.main, autostart: false, () => {
    process = start("launch.json")
    press(process, typed_keys() + "x", "Exported to launch.summary.md.")
    panel = screen(process).cut_text("╰").0.lines().filter_map(line => line.split_text("│").get(1))
    expect shows(panel.map(row => "{row.trim_end()}").join("\n").trim_end())
    quit(process)

    printed = run_command("launch.json --summary").stdout
    expect shows(printed) and read_file("launch.summary.md") == printed
    expect read_file("launch.json") is some(saved) and shows(saved)
  })
}
