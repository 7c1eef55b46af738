// These tests run the real main on a simulated machine.
import file_details
import server/scenarios {
  HostProcess, becomes_true, main_host, read_file, read_file_bytes, remove_file, run_command,
  start_command, wait, write_file,
}
import sockets { FakeSignals }
import system { FakeDisk, FakeEnv, FakeLog, FakeStdin, FakeStdout }
import unix { FakeTerminal }
import ./debate { Debate }
import ./program { press, quit, saved_outline, screen, small_map, start }
import ./samples { database_json, launch }

test "keys that arrive with the end of the input are all taken, even an export" with scenarios {
  scenarios.run(main, autostart: false, () => {
    process = start()
    process.type_text("nShip\raWait\rkraNo\rx")
    process.close_input()
    expect process.wait_for_exit(1s) == 130 and saved_outline() == "Ship\n  Wait\n    No"
    expect read_file("map.summary.md")?.contains("Proposal #1 stands") == true
  })
}

test "a number that a summary gives is still used after a kill" with scenarios {
  keys = each("nShip\rx", "nShip\rxy", "nShip\rxu")
  scenarios.run(main, autostart: false, () => {
    if keys.ends_with("y") { write_file("map.summary.md", "Theirs") }
    first = start()
    first.type_text(keys)
    wait(100ms)
    first.signal(:kill)
    expect read_file("map.summary.md")?.contains("#1 stands: Ship") == true

    second = start()
    press(second, "nWait\r", "#2 Wait")
    quit(second)
  })
}

test "a damaged file is refused and left alone" with scenarios {
  scenarios.run(main, autostart: false, () => {
    damaged = launch().to_json().replace(`"under": 2`, `"under": 3`)
    write_file("map.json", damaged)
    outcome = run_command("map.json")
    expect outcome.exit_code == 1 and read_file("map.json") == damaged
    expect outcome.stderr.contains("claim #3 is under a claim that isn't listed before it")
  })
}

test "it says so if there's no terminal" with scenarios {
  scenarios.run(main, autostart: false, () => {
    outcome = run_command("map.json")
    expect outcome.exit_code == 1 and outcome.stderr.contains("can't use the terminal")
    expect read_file("map.json") is none
  })
}

test "x exports the summary that --summary prints, or says why it can't" with scenarios {
  scenarios.run(main, autostart: false, () => {
    write_file("map.json", launch().to_json())
    write_file("map.summary.md", "An earlier summary")
    printed = run_command("map.json --summary")
    expect printed.exit_code == 0 and printed.stdout.contains("To rescue #1, rebut #4.")

    process = start()
    press(process, "x", "Replace map.summary.md?")
    press(process, "y", "Exported to map.summary.md.")
    main_host().edit_disk(disk => disk.free_bytes = 0)
    press(process, "x", "Can't export")
    expect read_file("map.summary.md") == printed.stdout
    process.signal(:kill)
  })
}

const question = "Replace database.summary.md?"
const exported = "Exported to database.summary.md."

fn summary_file() -> Text {
  read_file("database.summary.md") else panic("there's no summary")
}

test "an export doesn't ask about this run's last one, or about the same text" with scenarios {
  scenarios.run(main, autostart: false, () => {
    write_file("database.json", database_json)
    first = start("database.json")
    press(first, "x", exported)
    press(first, "/#4\raChecksums catch drift\r", "Added.")
    press(first, "x", exported)
    expect summary_file().contains("Proposal #1 stands")
    quit(first)

    second = start("database.json")
    press(second, "x", exported)
    quit(second)
  })
}

test "an export asks before it replaces a summary that someone has edited" with scenarios {
  scenarios.run(main, autostart: false, () => {
    write_file("database.json", database_json)
    process = start("database.json")
    press(process, "x", exported)
    plain = summary_file()
    edited = plain + "Decision: go ahead in May.\n"
    write_file("database.summary.md", edited)

    press(process, "x", question)
    press(process, "d", "Nothing was exported.")
    expect summary_file() == edited and screen(process).contains("#1 Move the orders service")

    press(process, "x", question)
    press(process, "y", exported)
    expect summary_file() == plain

    press(process, "nShip\r", "Added.")
    press(process, "x", exported)
    expect summary_file().contains("13 claims")
    quit(process)
  })
}

test "an export asks about an earlier run's summary, and Ctrl-C leaves it alone" with scenarios {
  scenarios.run(main, autostart: false, () => {
    write_file("database.json", database_json)
    first = start("database.json")
    press(first, "x", exported)
    quit(first)

    second = start("database.json")
    press(second, "nShip\rx", question)
    second.type_text("\x03")
    expect second.wait_for_exit(1s) == 130 and summary_file().contains("12 claims")
    expect run_command("database.json --summary").stdout.contains("13 claims")
  })
}

test "an export asks about the summary of another map with the same name" with scenarios {
  scenarios.run(main, autostart: false, () => {
    write_file("a/database.json", database_json)
    write_file("b/database.json", launch().to_json())
    (first, second) = (start("a/database.json"), start("b/database.json"))
    press(first, "x", exported)
    press(second, "x", question)
    press(second, "n", "Nothing was exported.")
    expect summary_file().contains("12 claims")
    quit(first)
    quit(second)
  })
}

test "any key but y leaves the summary alone, and does nothing else" with scenarios {
  key = each(
    "q",
    "x",
    "j",
    "?",
    "Y",
    "é",
    "\r",
    "\t",
    "\x1b",
    "\x1b[B",
    "\x1by",
    "\x19",
    "\x1a",
    "\x1b[200~y\x1b[201~",
  )
  scenarios.run(main, autostart: false, () => {
    write_file("database.json", database_json)
    write_file("database.summary.md", "Theirs")
    process = start("database.json")
    press(process, "g", "Pinned")
    before = screen(process)
    press(process, "x{key}", "Nothing was exported.")
    expect screen(process).replace("Nothing was exported.", "") == before
    quit(process)
    expect summary_file() == "Theirs" and read_file_bytes("database.json") == copy database_json
  })
}

test "an export asks about something that it can't read" with scenarios {
  scenarios.run(main, autostart: false, () => {
    write_file("database.summary.md/notes", "Theirs")
    process = start("database.json")
    press(process, "x", question)
    press(process, "y", "Can't export")
    expect read_file("database.summary.md/notes") == "Theirs"
    quit(process)
  })
}

test "a yes is good for one export, even if that fails" with scenarios {
  scenarios.run(main, autostart: false, () => {
    write_file("database.summary.md", "Theirs")
    process = start("database.json")
    main_host().edit_disk(disk => disk.free_bytes = 0)
    press(process, "xy", "Can't export")
    main_host().edit_disk(disk => disk.free_bytes = 1_000_000)
    press(process, "x", question)
    expect summary_file() == "Theirs"
    process.signal(:kill)
  })
}

const stale = "Can't export: someone else has changed the map's file."

// The small map, with a reply that rescues #1.
fn rescued_map() -> Text {
  var rescued = Debate.from_json(small_map()) catch _ { panic("the sample is valid") }
  _ = rescued.add("Point 4", 1) catch _ { panic("a sample is small") }
  rescued.to_json()
}

test "x refuses a map that someone else has changed, until it's reopened" with scenarios {
  scenarios.run(main, autostart: false, () => {
    write_file("map.json", small_map())
    first = start()
    write_file("map.json", rescued_map())
    press(first, "x", stale)
    expect read_file("map.summary.md") is none and not screen(first).contains("Not saved")
    quit(first)
    expect read_file("map.1.unsaved.json") is none

    second = start()
    press(second, "x", "Exported")
    expect read_file("map.summary.md")?.contains("Proposal #1 stands") == true
    quit(second)
  })
}

test "y refuses a map that was changed while its question was open" with scenarios {
  scenarios.run(main, autostart: false, () => {
    write_file("map.json", small_map())
    write_file("map.summary.md", "My notes")
    process = start()
    press(process, "x", "Replace map.summary.md?")
    write_file("map.json", rescued_map())
    press(process, "y", stale)
    press(process, "j", "Why #2")
    press(process, "x", stale)
    expect read_file("map.summary.md") == "My notes"
    quit(process)
  })
}

test "of two copies that each add a #4, only the one that saved it exports" with scenarios {
  scenarios.run(main, autostart: false, () => {
    write_file("map.json", small_map())
    (ann, bob) = (start(), start())
    ann.type_text("nAnn's\rx")
    bob.type_text("nBob's\rx")
    wait(1s)
    expect screen(ann).contains(stale) != screen(bob).contains(stale)
    expect read_file("map.summary.md") == run_command("map.json --summary").stdout
    for process in [ann, bob] { process.signal(:kill) }
  })
}

test "a missing file, or a save that fails for another reason, doesn't stop an export"
    with scenarios {
  is_removed = each(true, false)
  keys = each("x", "nMine\rx")
  scenarios.run(main, autostart: false, () => {
    write_file("map.json", small_map())
    process = start()
    if is_removed {
      remove_file("map.json")
    } else {
      main_host().edit_disk(disk => disk.denied = ["map.json"])
    }

    press(process, keys, "Exported")
    expect read_file("map.summary.md")?.contains("Proposal #1 falls") == true
    process.signal(:kill)
  })
}

// The map has one claim. With few wordings, the same summary often comes up again.
type Letter = a | b | c

// What someone else does to the summary.
type Meddling = remove | empty | add_line | garble | export(Letter)

// What happens before one press of x, and the answer if it asks.
data Round { reopens: Bool, wording: Letter, meddling: Meddling?, says_yes: Bool }

fn summary_of(wording: Letter) -> List<u8> {
  summary.markdown(Judged.new(samples.parse(wording.name))).into_bytes()
}

fn meddle(meddling: Meddling) {
  name = "database.summary.md"
  match meddling {
    :remove => remove_file(name)
    :empty => write_file(name, "")
    :add_line => write_file(name, concat([read_file_bytes(name) else [], "\n"]))
    :garble => write_file(name, [0xff])
    :export(wording) => write_file(name, summary_of(wording))
  }
}

test "without a yes, an export replaces only this run's last one or the same text" (
  rounds: List<Round>,
) with scenarios {
  scenarios.run(main, autostart: false, () => {
    write_file("database.json", samples.parse("a").to_json())
    var process = start("database.json"), last_export: List<u8>? = none
    for round in rounds.first_items(8) {
      if round.reopens {
        quit(process)
        (process, last_export) = (start("database.json"), none)
      }

      if round.meddling is some(meddling) { meddle(meddling) }
      found = read_file_bytes("database.summary.md")
      page = summary_of(round.wording)
      asks = found is not none and found != last_export and found != page

      process.type_text("e\x7f{round.wording.name}\rx")
      wait(100ms)
      expect screen(process).contains(question) == asks
      if asks {
        expect read_file_bytes("database.summary.md") == found
        expect not screen(process).contains(exported)
        process.type_text(if round.says_yes { "y" } else { "n" })
      }

      if asks and not round.says_yes {
        press(process, "", "Nothing was exported.")
        expect read_file_bytes("database.summary.md") == found
      } else {
        press(process, "", exported)
        expect read_file_bytes("database.summary.md") == page
        last_export = page
      }
    }

    quit(process)
  })
}

test "an export never replaces the map, even if that's a link to the summary's name"
    with Env = FakeEnv { vars: Map(), arguments: ["map.json"] },
      Fs, Disk, FileInfo, FileControl = FakeDisk.new(),
      Log = FakeLog.new(),
      Signals = FakeSignals.new(),
      Stdin = FakeStdin { input: [], stays_open: true },
      Stdout, Console = FakeStdout.new(),
      Terminal = FakeTerminal.new() {
  run_as_written()  // If a key were lost, the program would rightly keep running.
  io.save("map.summary.md", launch().to_json())
  file_details.make_symlink("map.summary.md", "map.json")
  Stdin.after(1s, "x")
  Stdin.after(2s, "q")
  expect main() == 0 and io.read_text("map.json") == launch().to_json()

  // The output moves the cursor in place of a space.
  expect "Can't export: map.summary.md is the map itself.".words()
    .all(word => Stdout.out.contains(word))
}

test "a missing map has no summary" with scenarios {
  scenarios.run(main, autostart: false, () => {
    outcome = run_command("typo.json --summary")
    expect outcome.exit_code == 1 and outcome.stderr.contains("no such file")
  })
}

expect short_name("plans/launch.json") == "launch"
expect short_name("a.summary.md") == "a.summary.md"

test "Alt-D edits the prompt, and isn't read as Esc and a deletion" with scenarios {
  scenarios.run(main, autostart: false, () => {
    process = start()
    process.type_text("nShip\raWait now\x1bb\x1bd\rq")
    expect process.wait_for_exit(1s) == 0 and saved_outline() == "Ship\n  Wait"
  })
}

test "an Esc isn't lost when the next key arrives with it" with scenarios {
  (keys, expected) = each(
    ("\x1baBudget\r", "Point 1\n  Point 2\n  Budget\nPoint 3"),
    ("e oops\x1bnHi\r", "Point 1\n  Point 2\nPoint 3\nHi"),
    ("Mj\x1bnHi\r", "Point 1\n  Point 2\nPoint 3\nHi"),
    ("none two\x1bb\x1bdthree\r", "Point 1\n  Point 2\nPoint 3\none three"),
    ("none two\x01\x1bf\x1b\x7fno\r", "Point 1\n  Point 2\nPoint 3\nno two"),
  )
  scenarios.run(main, autostart: false, () => {
    write_file("map.json", small_map())
    process = start()
    press(process, keys, "#4 ")
    quit(process)
    expect saved_outline() == expected
  })
}

// Types each burst at once, with a pause after it. Returns the last screen and the map's file.
fn after_bursts(bursts: [Text]) -> (Text, Text?) {
  write_file("map.json", small_map())
  write_file("map.summary.md", "My notes")
  process = start()
  for burst in bursts {
    process.type_text(burst)
    wait(100ms)
  }

  shown = screen(process)
  process.type_text("\x03")
  expect process.wait_for_exit(1s) == 130
  (shown, read_file("map.json"))
}

// Every key that has a job but those that end or stop the program, and a few that have none.
const all_keys: List<Text> = "naedmlMpKJrgxyuUkj/?bf 2é\r\t\x7f\x01\x17".chars.map(key => "{key}")
  + ["\x1b[A", "\x1b[B", "\x1bOB", "\x1b[D", "\x1b[1;3D", "\x1b[F", "\x1b[3~", "\x1b[6~"]
  + ["\x1b[<0;9;4M\x1b[<0;9;4m", "\x1b[200~pasted\x1bd\x1b[201~"]

// README.md names these. In a prompt, they can't be told from Alt keys if they follow Esc at once.
const editing_keys: List<Text> = ["b", "f", "d", "\x7f"]

test "Esc and any key do the same together as apart, wherever they're pressed" with scenarios {
  set_time_limit(120s)
  run_as_written()  // The next test runs the same code with damaged input.
  (before, is_typing) =
    each(("g", false), ("jMj", false), ("?", false), ("jMj?", false), ("x", false), ("e two", true))
  key = each(all_keys)
  scenarios.run(main, autostart: false, () => {
    if is_typing and editing_keys.has(key) { return }
    expect after_bursts([before, "\x1b{key}", "aHi\r"])
      == after_bursts([before, "\x1b", key, "aHi\r"])
  })
}

test "any keys do the same in one burst as one at a time" (drawn: List<(Bool, u8)>) with scenarios {
  set_time_limit(120s)
  var keys = List<Text>()
  for (follows_escape, choice) in drawn.first_items(12) {
    key = all_keys[choice % all_keys.size]
    if follows_escape and not editing_keys.has(key) { keys.push("\x1b") }
    keys.push(key)
  }

  scenarios.run(main, autostart: false, () => {
    expect after_bursts([keys.join("")]) == after_bursts(keys)
  })
}

test "the terminal is put back after q or SIGTERM"
    with Env = FakeEnv { vars: Map(), arguments: ["map.json"] },
      Fs, Disk, FileInfo, FileControl = FakeDisk.new(),
      Log = FakeLog.new(),
      Signals = FakeSignals.new(),
      Stdin = FakeStdin { input: [], stays_open: true },
      Stdout, Console = FakeStdout.new(),
      Terminal = FakeTerminal.new() {
  run_as_written()  // If the key or the signal were lost, the program would rightly keep running.
  if each(true, false) { Stdin.after(1s, "q") } else { Signals.after(1s, :term) }
  _ = main()
  expect Stdout.out.contains("Objections") and Terminal.mode is :normal
}

test "the stars and the advice follow the cursor while a claim is held" with scenarios {
  scenarios.run(main, autostart: false, () => {
    write_file("map.json", samples.parse("Point 1\n  Point 2\nPoint 3\n  Point 4").to_json())
    process = start()
    press(process, "jmj", "★ To rescue #3, rebut #4.")
    expect screen(process).contains("#2 Point 2 ◀ held")
    expect screen(process).contains("#4 Point 4 ★ rebut to rescue #3")
    expect screen(process).contains("If you press Enter, #1 stands.")
    press(process, "\x1b", "★ To rescue #1, rebut #2.")
    quit(process)
  })
}

test "a claim that stands isn't pinned" with scenarios {
  scenarios.run(main, autostart: false, () => {
    write_file("map.json", small_map())
    process = start()
    press(process, "jg", "#2 stands, so it needs no rescue.")
    expect screen(process).lines().has("★ To rescue #1, rebut #2.")
    quit(process)
  })
}

test "Esc and d together cancel a merge, and then delete the duplicate" with scenarios {
  scenarios.run(main, autostart: false, () => {
    write_file("map.json", small_map())
    process = start()
    press(process, "jjMk\x1bd", "Deleted 1 claim (u undoes). No verdict changed.")
    quit(process)
    expect saved_outline() == "Point 1\n  Point 2"
  })
}

test "saving and exporting work again once someone's change is taken back" with scenarios {
  scenarios.run(main, autostart: false, () => {
    write_file("map.json", small_map())
    process = start()
    write_file("map.json", small_map() + "\n")
    press(process, "nMine\r", "Not saved")
    press(process, "x", stale)
    write_file("map.json", small_map())
    expect becomes_true(1s, () => not screen(process).contains("Not saved"))
    press(process, "x", "Exported to map.summary.md.")
    quit(process)
    expect read_file("map.json") == samples.parse("Point 1\n  Point 2\nPoint 3\nMine").to_json()
    expect read_file("map.1.unsaved.json") is none
  })
}

test "y replaces what was written while its question was open" with scenarios {
  scenarios.run(main, autostart: false, () => {
    write_file("map.json", small_map())
    write_file("map.summary.md", "My notes")
    printed = run_command("map.json --summary").stdout
    expect printed.contains("Proposal #1 falls") and read_file("map.summary.md") == "My notes"

    process = start()
    press(process, "x", "Replace map.summary.md?")
    write_file("map.summary.md", "Later")
    press(process, "y", "Exported to map.summary.md.")
    expect read_file("map.summary.md") == printed
    quit(process)
  })
}

test "exporting a map that doesn't exist yet doesn't create it" with scenarios {
  scenarios.run(main, autostart: false, () => {
    process = start("m.json")
    process.type_text("xq")
    expect process.wait_for_exit(1s) == 0 and read_file("m.json") is none
    expect read_file("m.summary.md")
      == "# Map of Objections\n\n0 claims: 0 standing, 0 fallen, 0 undecided.\n"
  })
}

test "it needs a file's name, and --help says so" with scenarios {
  scenarios.run(main, autostart: false, () => {
    bare = run_command("")
    expect bare.exit_code == 2 and bare.stderr.contains("too few arguments")
    help = run_command("--help")
    expect help.exit_code == 0
      and help.stdout.contains("FILE")
      and help.stdout.contains("--summary")
  })
}
