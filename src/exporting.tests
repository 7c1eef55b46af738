// These tests run the real main on a simulated machine.
import file_details
import server/scenarios {
  becomes_true, main_host, read_file, read_file_bytes, remove_file, run_command, wait, write_file,
}
import sockets { FakeSignals }
import system { FakeDisk, FakeEnv, FakeLog, FakeStdin, FakeStdout }
import unix { FakeTerminal }
import ./debate { Debate }
import ./main
import ./program { press, quit, screen, small_map, start }
import ./samples

const summary_name = "map.summary.md"
const question = "Replace map.summary.md?"
const exported = "Exported to map.summary.md."
const stale = "Can't export: someone else has changed the map's file."

fn summary_text() -> Text { read_file(summary_name) else panic("there's no summary") }

// The small map, with a reply that rescues #1.
fn rescued_map() -> Text {
  var rescued = Debate.from_json(small_map()) catch _ { panic("the sample is valid") }
  _ = rescued.add("Point 4", 1) catch _ { panic("a sample is small") }
  rescued.to_json()
}

// What's exported.

test "x exports the summary that --summary prints, or says why it can't" with scenarios {
  scenarios.run(main.main, autostart: false, () => {
    write_file("map.json", small_map())
    write_file(summary_name, "An earlier summary")
    printed = run_command("map.json --summary")
    expect printed.exit_code == 0 and printed.stdout.contains("To rescue #1, rebut #2.")

    process = start()
    press(process, "x", question)
    press(process, "y", exported)
    main_host().edit_disk(disk => disk.free_bytes = 0)
    press(process, "x", "Can't export")
    expect summary_text() == printed.stdout
    process.signal(:kill)
  })
}

test "exporting a map that doesn't exist yet doesn't create it" with scenarios {
  scenarios.run(main.main, autostart: false, () => {
    process = start("m.json")
    process.type_text("xq")
    expect process.wait_for_exit(1s) == 0 and read_file("m.json") is none
    expect read_file("m.summary.md")
      == "# Map of Objections\n\n0 claims: 0 standing, 0 fallen, 0 undecided.\n"
  })
}

test "a number that a summary gives is still used after a kill" with scenarios {
  keys = each("nShip\rx", "nShip\rxy", "nShip\rxu")
  scenarios.run(main.main, autostart: false, () => {
    if keys.ends_with("y") { write_file(summary_name, "Theirs") }
    first = start()
    first.type_text(keys)
    wait(100ms)
    first.signal(:kill)
    expect summary_text().contains("#1 stands: Ship")

    second = start()
    press(second, "nWait\r", "#2 Wait")
    quit(second)
  })
}

test "an export never replaces the map, even if that's a link to the summary's name"
    with Env = FakeEnv { vars: Map(), arguments: ["map.json"] },
      Fs, Disk, FileInfo, FileControl = FakeDisk.new(),
      Log = FakeLog.new(),
      Signals = FakeSignals.new(),
      Stdin = FakeStdin { input: [], stays_open: true },
      Stdout, Console = FakeStdout.new(),
      Terminal = FakeTerminal.new() {
  run_as_written()  // If a key were lost, the program would rightly keep running.
  io.save(summary_name, small_map())
  file_details.make_symlink(summary_name, "map.json")
  Stdin.after(1s, "x")
  Stdin.after(2s, "q")
  expect main.main() == 0 and io.read_text("map.json") == small_map()

  // The output moves the cursor in place of a space.
  expect "Can't export: map.summary.md is the map itself.".words()
    .all(word => Stdout.out.contains(word))
}

// When an export asks.

test "an export doesn't ask about this run's last one, or about the same text" with scenarios {
  scenarios.run(main.main, autostart: false, () => {
    write_file("map.json", small_map())
    first = start()
    press(first, "x", exported)
    press(first, "/#2\raPoint 4\r", "Added.")
    press(first, "x", exported)
    expect summary_text().contains("Proposal #1 stands")
    quit(first)

    second = start()
    press(second, "x", exported)
    quit(second)
  })
}

test "an export asks before it replaces a summary that someone has edited" with scenarios {
  scenarios.run(main.main, autostart: false, () => {
    write_file("map.json", small_map())
    process = start()
    press(process, "x", exported)
    plain = summary_text()
    edited = plain + "Decision: go ahead in May.\n"
    write_file(summary_name, edited)

    press(process, "x", question)
    press(process, "d", "Nothing was exported.")
    expect summary_text() == edited and screen(process).contains("#1 Point 1")

    press(process, "x", question)
    press(process, "y", exported)
    expect summary_text() == plain

    press(process, "nShip\r", "Added.")
    press(process, "x", exported)
    expect summary_text().contains("4 claims")
    quit(process)
  })
}

test "an export asks about an earlier run's summary, and Ctrl-C leaves it alone" with scenarios {
  scenarios.run(main.main, autostart: false, () => {
    write_file("map.json", small_map())
    first = start()
    press(first, "x", exported)
    quit(first)

    second = start()
    press(second, "nShip\rx", question)
    second.type_text("\x03")
    expect second.wait_for_exit(1s) == 130 and summary_text().contains("3 claims")
    expect run_command("map.json --summary").stdout.contains("4 claims")
  })
}

test "an export asks about the summary of another map with the same name" with scenarios {
  scenarios.run(main.main, autostart: false, () => {
    write_file("a/map.json", small_map())
    write_file("b/map.json", rescued_map())
    (first, second) = (start("a/map.json"), start("b/map.json"))
    press(first, "x", exported)
    press(second, "x", question)
    press(second, "n", "Nothing was exported.")
    expect summary_text().contains("3 claims")
    quit(first)
    quit(second)
  })
}

test "an export asks about something that it can't read" with scenarios {
  scenarios.run(main.main, autostart: false, () => {
    write_file("{summary_name}/notes", "Theirs")
    process = start()
    press(process, "x", question)
    press(process, "y", "Can't export")
    expect read_file("{summary_name}/notes") == "Theirs"
    quit(process)
  })
}

test "any key but y leaves the summary alone, and does nothing else" with scenarios {
  key = each(
    "q",
    "x",
    "j",
    "?",
    "Y",
    "é",
    "\r",
    "\t",
    "\x1b",
    "\x1b[B",
    "\x1by",
    "\x19",
    "\x1a",
    "\x1b[200~y\x1b[201~",
  )
  scenarios.run(main.main, autostart: false, () => {
    write_file("map.json", small_map())
    write_file(summary_name, "Theirs")
    process = start()
    press(process, "g", "Pinned")
    before = screen(process)
    press(process, "x{key}", "Nothing was exported.")
    expect screen(process).replace("Nothing was exported.", "") == before
    quit(process)
    expect summary_text() == "Theirs" and read_file("map.json") == small_map()
  })
}

test "y replaces what was written while its question was open" with scenarios {
  scenarios.run(main.main, autostart: false, () => {
    write_file("map.json", small_map())
    write_file(summary_name, "My notes")
    printed = run_command("map.json --summary").stdout
    expect printed.contains("Proposal #1 falls") and summary_text() == "My notes"

    process = start()
    press(process, "x", question)
    write_file(summary_name, "Later")
    press(process, "y", exported)
    expect summary_text() == printed
    quit(process)
  })
}

test "a yes is good for one export, even if that fails" with scenarios {
  scenarios.run(main.main, autostart: false, () => {
    write_file(summary_name, "Theirs")
    process = start()
    main_host().edit_disk(disk => disk.free_bytes = 0)
    press(process, "xy", "Can't export")
    main_host().edit_disk(disk => disk.free_bytes = 1_000_000)
    press(process, "x", question)
    expect summary_text() == "Theirs"
    process.signal(:kill)
  })
}

// The map has one claim. With few wordings, the same summary often comes up again.
type Letter = a | b | c

// What someone else does to the summary.
type Meddling = remove | empty | add_line | garble | export(Letter)

// What happens before one press of x, and the answer if it asks.
data Round { reopens: Bool, wording: Letter, meddling: Meddling?, says_yes: Bool }

fn summary_of(wording: Letter) -> List<u8> {
  summary.markdown(Judged.new(samples.parse(wording.name))).into_bytes()
}

fn meddle(meddling: Meddling) {
  match meddling {
    :remove => remove_file(summary_name)
    :empty => write_file(summary_name, "")
    :add_line => write_file(summary_name, concat([read_file_bytes(summary_name) else [], "\n"]))
    :garble => write_file(summary_name, [0xff])
    :export(wording) => write_file(summary_name, summary_of(wording))
  }
}

test "without a yes, an export replaces only this run's last one or the same text" (
  rounds: List<Round>,
) with scenarios {
  scenarios.run(main.main, autostart: false, () => {
    write_file("map.json", samples.parse("a").to_json())
    var process = start(), last_export: List<u8>? = none
    for round in rounds.first_items(8) {
      if round.reopens {
        quit(process)
        (process, last_export) = (start(), none)
      }

      if round.meddling is some(meddling) { meddle(meddling) }
      found = read_file_bytes(summary_name)
      page = summary_of(round.wording)
      asks = found is not none and found != last_export and found != page

      process.type_text("e\x7f{round.wording.name}\rx")
      wait(100ms)
      expect screen(process).contains(question) == asks
      if asks {
        expect read_file_bytes(summary_name) == found
        expect not screen(process).contains(exported)
        process.type_text(if round.says_yes { "y" } else { "n" })
      }

      if asks and not round.says_yes {
        press(process, "", "Nothing was exported.")
        expect read_file_bytes(summary_name) == found
      } else {
        press(process, "", exported)
        expect read_file_bytes(summary_name) == page
        last_export = page
      }
    }

    quit(process)
  })
}

// A map that someone else has changed.

test "x refuses a map that someone else has changed, until it's reopened" with scenarios {
  scenarios.run(main.main, autostart: false, () => {
    write_file("map.json", small_map())
    first = start()
    write_file("map.json", rescued_map())
    press(first, "x", stale)
    expect read_file(summary_name) is none and not screen(first).contains("Not saved")
    quit(first)
    expect read_file("map.1.unsaved.json") is none

    second = start()
    press(second, "x", exported)
    expect summary_text().contains("Proposal #1 stands")
    quit(second)
  })
}

test "y refuses a map that was changed while its question was open" with scenarios {
  scenarios.run(main.main, autostart: false, () => {
    write_file("map.json", small_map())
    write_file(summary_name, "My notes")
    process = start()
    press(process, "x", question)
    write_file("map.json", rescued_map())
    press(process, "y", stale)
    press(process, "j", "Why #2")
    press(process, "x", stale)
    expect summary_text() == "My notes"
    quit(process)
  })
}

test "of two copies that each add a #4, only the one that saved it exports" with scenarios {
  scenarios.run(main.main, autostart: false, () => {
    write_file("map.json", small_map())
    (ann, bob) = (start(), start())
    ann.type_text("nAnn's\rx")
    bob.type_text("nBob's\rx")
    wait(1s)
    expect screen(ann).contains(stale) != screen(bob).contains(stale)
    expect summary_text() == run_command("map.json --summary").stdout
    for process in [ann, bob] { process.signal(:kill) }
  })
}

test "saving and exporting work again once someone's change is taken back" with scenarios {
  scenarios.run(main.main, autostart: false, () => {
    write_file("map.json", small_map())
    process = start()
    write_file("map.json", small_map() + "\n")
    press(process, "nMine\r", "Not saved")
    press(process, "x", stale)
    write_file("map.json", small_map())
    expect becomes_true(1s, () => not screen(process).contains("Not saved"))
    press(process, "x", exported)
    quit(process)
    expect read_file("map.json") == samples.parse("Point 1\n  Point 2\nPoint 3\nMine").to_json()
    expect read_file("map.1.unsaved.json") is none
  })
}

test "a missing file, or a save that fails for another reason, doesn't stop an export"
    with scenarios {
  is_removed = each(true, false)
  keys = each("x", "nMine\rx")
  scenarios.run(main.main, autostart: false, () => {
    write_file("map.json", small_map())
    process = start()
    if is_removed {
      remove_file("map.json")
    } else {
      main_host().edit_disk(disk => disk.denied = ["map.json"])
    }

    press(process, keys, exported)
    expect summary_text().contains("Proposal #1 falls")
    process.signal(:kill)
  })
}
