// These tests type into the real main on a simulated machine, to see that each key is read as it's
// meant. view.tests and screen.tests have more on what the keys do.
import server/scenarios { read_file, wait, write_file }
import ./main
import ./program { press, quit, saved_outline, screen, small_map, start }

test "Alt-D edits the prompt, and isn't read as Esc and a deletion" with scenarios {
  scenarios.run(main.main, autostart: false, () => {
    process = start()
    process.type_text("nShip\raWait now\x1bb\x1bd\rq")
    expect process.wait_for_exit(1s) == 0 and saved_outline() == "Ship\n  Wait"
  })
}

test "an Esc isn't lost when the next key arrives with it" with scenarios {
  (keys, expected) = each(
    ("\x1baBudget\r", "Point 1\n  Point 2\n  Budget\nPoint 3"),
    ("e oops\x1bnHi\r", "Point 1\n  Point 2\nPoint 3\nHi"),
    ("Mj\x1bnHi\r", "Point 1\n  Point 2\nPoint 3\nHi"),
    ("none two\x1bb\x1bdthree\r", "Point 1\n  Point 2\nPoint 3\none three"),
    ("none two\x01\x1bf\x1b\x7fno\r", "Point 1\n  Point 2\nPoint 3\nno two"),
  )
  scenarios.run(main.main, autostart: false, () => {
    write_file("map.json", small_map())
    process = start()
    press(process, keys, "#4 ")
    quit(process)
    expect saved_outline() == expected
  })
}

test "Esc and d together cancel a merge, and then delete the duplicate" with scenarios {
  scenarios.run(main.main, autostart: false, () => {
    write_file("map.json", small_map())
    process = start()
    press(process, "jjMk\x1bd", "Deleted 1 claim (u undoes). No verdict changed.")
    quit(process)
    expect saved_outline() == "Point 1\n  Point 2"
  })
}

// Types each burst at once, with a pause after it. Returns the last screen and the map's file.
fn after_bursts(bursts: [Text]) -> (Text, Text?) {
  write_file("map.json", small_map())
  write_file("map.summary.md", "My notes")
  process = start()
  for burst in bursts {
    process.type_text(burst)
    wait(100ms)
  }

  shown = screen(process)
  process.type_text("\x03")
  expect process.wait_for_exit(1s) == 130
  (shown, read_file("map.json"))
}

// Every key that has a job but those that end or stop the program, and a few that have none.
const all_keys: List<Text> = "naedmlMpKJrgxyuUkj/?bf 2é\r\t\x7f\x01\x17".chars.map(key => "{key}")
  + ["\x1b[A", "\x1b[B", "\x1bOB", "\x1b[D", "\x1b[1;3D", "\x1b[F", "\x1b[3~", "\x1b[6~"]
  + ["\x1b[<0;9;4M\x1b[<0;9;4m", "\x1b[200~pasted\x1bd\x1b[201~"]

// README.md names these. In a prompt, they can't be told from Alt keys if they follow Esc at once.
const editing_keys: List<Text> = ["b", "f", "d", "\x7f"]

test "Esc and any key do the same together as apart, wherever they're pressed" with scenarios {
  set_time_limit(120s)
  run_as_written()  // The next test runs the same code with damaged input.
  (before, is_typing) =
    each(("g", false), ("jMj", false), ("?", false), ("jMj?", false), ("x", false), ("e two", true))
  key = each(all_keys)
  scenarios.run(main.main, autostart: false, () => {
    if is_typing and editing_keys.has(key) { return }
    expect after_bursts([before, "\x1b{key}", "aHi\r"])
      == after_bursts([before, "\x1b", key, "aHi\r"])
  })
}

test "any keys do the same in one burst as one at a time" (drawn: List<(Bool, u8)>) with scenarios {
  set_time_limit(120s)
  var keys = List<Text>()
  for (follows_escape, choice) in drawn.first_items(12) {
    key = all_keys[choice % all_keys.size]
    if follows_escape and not editing_keys.has(key) { keys.push("\x1b") }
    keys.push(key)
  }

  scenarios.run(main.main, autostart: false, () => {
    expect after_bursts([keys.join("")]) == after_bursts(keys)
  })
}
