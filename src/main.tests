// These tests run the real main on a simulated machine.
import server/scenarios {
  HostProcess, becomes_true, main_host, read_file, read_file_bytes, remove_file, run_command,
  start_command, wait, write_file,
}
import sockets { FakeSignals }
import system { FakeDisk, FakeEnv, FakeLog, FakeStdin, FakeStdout }
import unix { FakeTerminal }
import ./program { press, quit, saved_outline, screen, small_map, start }
import ./samples { database_json, launch }

test "keys that arrive with the end of the input are all taken, even an export" with scenarios {
  scenarios.run(main, autostart: false, () => {
    process = start()
    process.type_text("nShip\raWait\rkraNo\rx")
    process.close_input()
    expect process.wait_for_exit(1s) == 130 and saved_outline() == "Ship\n  Wait\n    No"
    expect read_file("map.summary.md")?.contains("Proposal #1 stands") == true
  })
}

test "a damaged file is refused and left alone" with scenarios {
  scenarios.run(main, autostart: false, () => {
    damaged = launch().to_json().replace(`"under": 2`, `"under": 3`)
    write_file("map.json", damaged)
    outcome = run_command("map.json")
    expect outcome.exit_code == 1 and read_file("map.json") == damaged
    expect outcome.stderr.contains("claim #3 is under a claim that isn't listed before it")
  })
}

test "it says so if there's no terminal" with scenarios {
  scenarios.run(main, autostart: false, () => {
    outcome = run_command("map.json")
    expect outcome.exit_code == 1 and outcome.stderr.contains("can't use the terminal")
    expect read_file("map.json") is none
  })
}

test "a missing map has no summary" with scenarios {
  scenarios.run(main, autostart: false, () => {
    outcome = run_command("typo.json --summary")
    expect outcome.exit_code == 1 and outcome.stderr.contains("no such file")
  })
}

expect short_name("plans/launch.json") == "launch"
expect short_name("a.summary.md") == "a.summary.md"

test "Alt-D edits the prompt, and isn't read as Esc and a deletion" with scenarios {
  scenarios.run(main, autostart: false, () => {
    process = start()
    process.type_text("nShip\raWait now\x1bb\x1bd\rq")
    expect process.wait_for_exit(1s) == 0 and saved_outline() == "Ship\n  Wait"
  })
}

test "an Esc isn't lost when the next key arrives with it" with scenarios {
  (keys, expected) = each(
    ("\x1baBudget\r", "Point 1\n  Point 2\n  Budget\nPoint 3"),
    ("e oops\x1bnHi\r", "Point 1\n  Point 2\nPoint 3\nHi"),
    ("Mj\x1bnHi\r", "Point 1\n  Point 2\nPoint 3\nHi"),
    ("none two\x1bb\x1bdthree\r", "Point 1\n  Point 2\nPoint 3\none three"),
    ("none two\x01\x1bf\x1b\x7fno\r", "Point 1\n  Point 2\nPoint 3\nno two"),
  )
  scenarios.run(main, autostart: false, () => {
    write_file("map.json", small_map())
    process = start()
    press(process, keys, "#4 ")
    quit(process)
    expect saved_outline() == expected
  })
}

// Types each burst at once, with a pause after it. Returns the last screen and the map's file.
fn after_bursts(bursts: [Text]) -> (Text, Text?) {
  write_file("map.json", small_map())
  write_file("map.summary.md", "My notes")
  process = start()
  for burst in bursts {
    process.type_text(burst)
    wait(100ms)
  }

  shown = screen(process)
  process.type_text("\x03")
  expect process.wait_for_exit(1s) == 130
  (shown, read_file("map.json"))
}

// Every key that has a job but those that end or stop the program, and a few that have none.
const all_keys: List<Text> = "naedmlMpKJrgxyuUkj/?bf 2é\r\t\x7f\x01\x17".chars.map(key => "{key}")
  + ["\x1b[A", "\x1b[B", "\x1bOB", "\x1b[D", "\x1b[1;3D", "\x1b[F", "\x1b[3~", "\x1b[6~"]
  + ["\x1b[<0;9;4M\x1b[<0;9;4m", "\x1b[200~pasted\x1bd\x1b[201~"]

// README.md names these. In a prompt, they can't be told from Alt keys if they follow Esc at once.
const editing_keys: List<Text> = ["b", "f", "d", "\x7f"]

test "Esc and any key do the same together as apart, wherever they're pressed" with scenarios {
  set_time_limit(120s)
  run_as_written()  // The next test runs the same code with damaged input.
  (before, is_typing) =
    each(("g", false), ("jMj", false), ("?", false), ("jMj?", false), ("x", false), ("e two", true))
  key = each(all_keys)
  scenarios.run(main, autostart: false, () => {
    if is_typing and editing_keys.has(key) { return }
    expect after_bursts([before, "\x1b{key}", "aHi\r"])
      == after_bursts([before, "\x1b", key, "aHi\r"])
  })
}

test "any keys do the same in one burst as one at a time" (drawn: List<(Bool, u8)>) with scenarios {
  set_time_limit(120s)
  var keys = List<Text>()
  for (follows_escape, choice) in drawn.first_items(12) {
    key = all_keys[choice % all_keys.size]
    if follows_escape and not editing_keys.has(key) { keys.push("\x1b") }
    keys.push(key)
  }

  scenarios.run(main, autostart: false, () => {
    expect after_bursts([keys.join("")]) == after_bursts(keys)
  })
}

test "the terminal is put back after q or SIGTERM"
    with Env = FakeEnv { vars: Map(), arguments: ["map.json"] },
      Fs, Disk, FileInfo, FileControl = FakeDisk.new(),
      Log = FakeLog.new(),
      Signals = FakeSignals.new(),
      Stdin = FakeStdin { input: [], stays_open: true },
      Stdout, Console = FakeStdout.new(),
      Terminal = FakeTerminal.new() {
  run_as_written()  // If the key or the signal were lost, the program would rightly keep running.
  if each(true, false) { Stdin.after(1s, "q") } else { Signals.after(1s, :term) }
  _ = main()
  expect Stdout.out.contains("Objections") and Terminal.mode is :normal
}

test "the stars and the advice follow the cursor while a claim is held" with scenarios {
  scenarios.run(main, autostart: false, () => {
    write_file("map.json", samples.parse("Point 1\n  Point 2\nPoint 3\n  Point 4").to_json())
    process = start()
    press(process, "jmj", "★ To rescue #3, rebut #4.")
    expect screen(process).contains("#2 Point 2 ◀ held")
    expect screen(process).contains("#4 Point 4 ★ rebut to rescue #3")
    expect screen(process).contains("If you press Enter, #1 stands.")
    press(process, "\x1b", "★ To rescue #1, rebut #2.")
    quit(process)
  })
}

test "a claim that stands isn't pinned" with scenarios {
  scenarios.run(main, autostart: false, () => {
    write_file("map.json", small_map())
    process = start()
    press(process, "jg", "#2 stands, so it needs no rescue.")
    expect screen(process).lines().has("★ To rescue #1, rebut #2.")
    quit(process)
  })
}

test "Esc and d together cancel a merge, and then delete the duplicate" with scenarios {
  scenarios.run(main, autostart: false, () => {
    write_file("map.json", small_map())
    process = start()
    press(process, "jjMk\x1bd", "Deleted 1 claim (u undoes). No verdict changed.")
    quit(process)
    expect saved_outline() == "Point 1\n  Point 2"
  })
}

test "it needs a file's name, and --help says so" with scenarios {
  scenarios.run(main, autostart: false, () => {
    bare = run_command("")
    expect bare.exit_code == 2 and bare.stderr.contains("too few arguments")
    help = run_command("--help")
    expect help.exit_code == 0
      and help.stdout.contains("FILE")
      and help.stdout.contains("--summary")
  })
}
