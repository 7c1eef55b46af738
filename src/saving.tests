// These tests run the real main on a simulated machine.
import server/scenarios {
  becomes_true, main_host, read_file, run_command, start_command, write_file,
}
import unix
import ./main
import ./program { press, quit, saved_outline, screen, start }
import ./samples { database, launch }

// What's saved, and when.

test "a change is saved as it's made, and the map reopens after a kill" with scenarios {
  scenarios.run(main.main, autostart: false, () => {
    first = start()
    press(first, "nShip\raWait\r", "✗ #1 Ship")
    expect becomes_true(1s, () => saved_outline() == "Ship\n  Wait")
    first.signal(:kill)

    second = start()
    press(second, "", "✗ #1 Ship")
    second.type_text("q")
    expect second.wait_for_exit(1s) == 0
  })
}

test "a merge is saved, and the map reopens that way" with scenarios {
  scenarios.run(main.main, autostart: false, () => {
    write_file("map.json", samples.parse("Buy\n  Dear\nRent\n  Costly\n    No").to_json())
    first = start()
    press(first, "/costly\rM/dear\r\r", "Merged #4 into #2. Now #1 stands, #2 falls.")
    quit(first)
    expect saved_outline() == "Buy\n  Dear >3\n    No\nRent"

    second = start()
    press(second, "", "✗ #2 Dear → #3")
    quit(second)
  })
}

test "an undo and a redo are saved like any other change" with scenarios {
  scenarios.run(main.main, autostart: false, () => {
    process = start()
    for (keys, expected) in [
      ("nShip\raWait\r", "Ship\n  Wait"),
      ("u", "Ship"),
      ("U", "Ship\n  Wait"),
    ] {
      process.type_text(keys)
      expect becomes_true(1s, () => saved_outline() == expected)
    }

    process.signal(:kill)
  })
}

test "looking around neither creates a file nor rewrites one" with scenarios {
  contents: Text? = each(none, some(launch().to_json().replace("\n", "")))
  scenarios.run(main.main, autostart: false, () => {
    if contents is some(text) { write_file("map.json", text) }
    process = start()
    process.type_text("Kpgrjkuq")
    expect process.wait_for_exit(1s) == 0 and read_file("map.json") == contents
  })
}

test "the last change is saved at q or Ctrl-C" with scenarios {
  (key, exit_code) = each(("q", 0), ("\x03", 130))
  scenarios.run(main.main, autostart: false, () => {
    process = start()
    process.type_text("nShip\r{key}")
    expect process.wait_for_exit(1s) == exit_code and saved_outline() == "Ship"
  })
}

test "the last change is saved at SIGTERM" with scenarios {
  scenarios.run(main.main, autostart: false, () => {
    process = start()
    press(process, "nShip\r", "#1 Ship")
    process.signal(:term)
    expect process.wait_for_exit(1s) == 143 and saved_outline() == "Ship"
  })
}

test "numbers that were undone are still used when the map is reopened" with scenarios {
  scenarios.run(main.main, autostart: false, () => {
    write_file("database.json", database().to_json())
    original = run_command("database.json --summary").stdout
    first = start("database.json")
    press(first, "nOne\rnTwo\r", "#14 Two")
    press(first, "uu", "Undone.")
    quit(first)
    expect original.contains("12 claims")
      and run_command("database.json --summary").stdout == original

    second = start("database.json")
    press(second, "nThree\r", "#15 Three")
    quit(second)
  })
}

test "a new map's first number stays used, though undo has left it empty" with scenarios {
  scenarios.run(main.main, autostart: false, () => {
    first = start()
    first.type_text("nShip\ru")
    quit(first)

    second = start()
    press(second, "", "The map is empty")
    press(second, "nWait\r", "#2 Wait")
    quit(second)
  })
}

// Other people's changes to the file.

test "of two copies that edit at once, one saves and the other prints its work" with scenarios {
  scenarios.run(main.main, autostart: false, () => {
    (ann, bob) = (start(), start())
    ann.type_text("nAnn's\rq")
    bob.type_text("nBob's\rq")
    endings = [(ann, "Ann's"), (bob, "Bob's")].map(
      ((process, text)) => (process.wait_for_exit(1s), process.stdout(), text)
    )
    expect endings.any(((code, _, text)) => code == 0 and saved_outline() == text)
    expect endings.any(
      ((code, output, text)) => code == 1 and output.contains("\"text\": \"{text}\"")
    )
  })
}

test "a file that someone edits while it's open is left as they wrote it" with scenarios {
  theirs = each(samples.parse("Theirs").to_json(), "damaged", "")
  has_saved = each(true, false)
  scenarios.run(main.main, autostart: false, () => {
    write_file("map.json", samples.parse("Ship").to_json())
    process = start()
    if has_saved {
      process.type_text("aWait\r")
      expect becomes_true(1s, () => saved_outline() == "Ship\n  Wait")
    }

    write_file("map.json", theirs)
    press(process, "nMine\r", "Not saved")
    process.type_text("nAlso mine\rq")
    expect process.wait_for_exit(1s) == 1 and read_file("map.json") == theirs
    expect process.stdout().contains(`"text": "Also mine"`)
  })
}

test "an earlier version that someone puts back counts as their change" with scenarios {
  scenarios.run(main.main, autostart: false, () => {
    original = samples.parse("Ship").to_json()
    write_file("map.json", original)
    process = start()
    process.type_text("aWait\r")
    expect becomes_true(1s, () => saved_outline() == "Ship\n  Wait")
    write_file("map.json", original)
    process.type_text("nMine\rq")
    expect process.wait_for_exit(1s) == 1 and read_file("map.json") == original
  })
}

test "a file that's removed while it's open is written again at the next change" with scenarios {
  scenarios.run(main.main, autostart: false, () => {
    write_file("map.json", samples.parse("Ship").to_json())
    process = start()
    main_host().edit_disk(disk => disk.files.retain((name, _) => not name.ends_with("map.json")))
    expect read_file("map.json") is none
    process.type_text("aWait\rq")
    expect process.wait_for_exit(1s) == 0 and saved_outline() == "Ship\n  Wait"
  })
}

// Saves that fail.

test "a full disk is reported until a save works" with scenarios {
  scenarios.run(main.main, autostart: false, () => {
    process = start()
    main_host().edit_disk(disk => disk.free_bytes = 0)
    press(process, "nShip\r", "Not saved")
    main_host().edit_disk(disk => disk.free_bytes = 1_000_000)
    expect becomes_true(1s, () => not screen(process).contains("Not saved"))
    expect saved_outline() == "Ship"
    process.signal(:kill)
  })
}

test "a save that fails halfway isn't mistaken for someone else's change" with scenarios {
  scenarios.run(main.main, autostart: false, () => {
    process = start()
    main_host().edit_disk(disk => disk.syncs_before_failure = 1)
    press(process, "nShip\r", "Not saved")
    main_host().edit_disk(disk => disk.syncs_before_failure = none)
    process.type_text("aWait\rq")
    expect process.wait_for_exit(1s) == 0 and saved_outline() == "Ship\n  Wait"
  })
}

test "a save that fails halfway is still known as ours after the next one fails" with scenarios {
  scenarios.run(main.main, autostart: false, () => {
    process = start()
    main_host().edit_disk(disk => disk.syncs_before_failure = 1)
    press(process, "nShip\r", "Not saved")
    main_host().edit_disk(disk => {
      disk.syncs_before_failure = none
      disk.free_bytes = 0
    })

    press(process, "aWait\r", "#2 Wait")
    expect not becomes_true(1s, () => saved_outline() != "Ship")
    main_host().edit_disk(disk => disk.free_bytes = 1_000_000)
    process.type_text("q")
    expect process.wait_for_exit(1s) == 0 and saved_outline() == "Ship\n  Wait"
  })
}

test "a crash or a failing disk leaves the old map or the new one" with scenarios {
  scenarios.run(main.main, autostart: false, () => {
    write_file("map.json", samples.parse("Ship").to_json())
    exit_code = simulate(() => {
      process = start_command("map.json", has_terminal: true)
      _ = becomes_true(2s, () => screen(process).contains("#1 Ship"))
      process.type_text("aWait\rq")
      process.wait_for_exit(1m)
    })

    expect saved_outline() == "Ship\n  Wait" or (exit_code != 0 and saved_outline() == "Ship")
  })
}

// The copy of a map that can't be saved at exit.

type Obstacle = changed_file | forbidden_file | missing_folder

test "however a save fails and the program ends, the work is in a new file" with scenarios {
  obstacle = each(Obstacle.all)
  ending = each("q", "Ctrl-C", "end of input", "SIGTERM", "SIGHUP")
  scenarios.run(main.main, autostart: false, () => {
    write_file("map.1.unsaved.json", "An earlier copy")
    name = if obstacle is :missing_folder { "gone/map.json" } else { "map.json" }
    process = start_command(name, has_terminal: true)
    press(process, "", "Map of Objections")
    if obstacle is :changed_file { write_file(name, "Theirs") }
    if obstacle is :forbidden_file { main_host().edit_disk(disk => disk.denied = ["map.json"]) }
    press(process, "nShip\raWait\r", "Not saved")
    match ending {
      "q" => process.type_text("q")
      "Ctrl-C" => process.type_text("\x03")
      "end of input" => process.close_input()
      "SIGTERM" => process.signal(:term)
      else => process.signal(:hup)
    }

    expect process.wait_for_exit(1s) == match ending {
      "SIGTERM" => 143
      "SIGHUP" => 129
      else => 1
    }

    expect read_file("map.2.unsaved.json") == samples.parse("Ship\n  Wait").to_json()
    expect read_file("map.1.unsaved.json") == "An earlier copy"
    expect process.stderr().contains("map.2.unsaved.json")
  })
}

test "work that can't be saved outlives a terminal that's closed" with scenarios {
  scenarios.run(main.main, autostart: false, () => {
    process = start()
    write_file("map.json", samples.parse("Theirs").to_json())
    press(process, "nMine\r", "Not saved")
    process.close_output()
    process.signal(:hup)
    expect process.wait_for_exit(1s) == 129
    expect read_file("map.1.unsaved.json") == samples.parse("Mine").to_json()
  })
}

test "the copy of a map that can't be saved is named after that map" with scenarios {
  scenarios.run(main.main, autostart: false, () => {
    write_file("plans/launch.json", samples.parse("Ship").to_json())
    process = start("plans/launch.json")
    theirs = samples.parse("Theirs").to_json()
    write_file("plans/launch.json", theirs)
    process.type_text("nMine\rq")
    expect process.wait_for_exit(1s) == 1 and read_file("plans/launch.json") == theirs
    expect read_file("launch.1.unsaved.json") == samples.parse("Ship\nMine").to_json()
    expect process.stderr().contains("a copy of the map is in launch.1.unsaved.json")
  })
}

test "a map that can't be written anywhere is still printed" with scenarios {
  scenarios.run(main.main, autostart: false, () => {
    process = start()
    main_host().edit_disk(disk => disk.free_bytes = 0)
    process.type_text("nShip\rq")
    expect process.wait_for_exit(1s) == 1 and process.stdout().contains(`"text": "Ship"`)
  })
}

test "a save that works in the end leaves no copy, however the program ends" with scenarios {
  ending = each(unix.SignalKind.term, unix.SignalKind.hup)
  scenarios.run(main.main, autostart: false, () => {
    process = start()
    main_host().edit_disk(disk => disk.denied = ["map.json"])
    press(process, "nShip\raWait\r", "Not saved")
    main_host().edit_disk(disk => disk.denied = [])
    process.signal(ending)
    expect process.wait_for_exit(1s) == ending.exit_code() and saved_outline() == "Ship\n  Wait"
    expect read_file("map.1.unsaved.json") is none
  })
}
