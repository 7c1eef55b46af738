// These tests run the real main on a simulated terminal. test/closing.py closes a busy one.
import sockets { FakeSignals }
import system { FakeDisk, FakeEnv, FakeLog, FakeStdin, FakeStdout }
import unix { FakeTerminal }
import server/scenarios { read_file, run_command }
import ./main
import ./program { saved_outline, start }

test "it says so if there's no terminal" with scenarios {
  scenarios.run(main.main, autostart: false, () => {
    outcome = run_command("map.json")
    expect outcome.exit_code == 1 and outcome.stderr.contains("can't use the terminal")
    expect read_file("map.json") is none
  })
}

test "keys that arrive with the end of the input are all taken, even an export" with scenarios {
  scenarios.run(main.main, autostart: false, () => {
    process = start()
    process.type_text("nShip\raWait\rkraNo\rx")
    process.close_input()
    expect process.wait_for_exit(1s) == 130 and saved_outline() == "Ship\n  Wait\n    No"
    expect read_file("map.summary.md")?.contains("Proposal #1 stands") == true
  })
}

test "the terminal is put back after q or SIGTERM"
    with Env = FakeEnv { vars: Map(), arguments: ["map.json"] },
      Fs, Disk, FileInfo, FileControl = FakeDisk.new(),
      Log = FakeLog.new(),
      Signals = FakeSignals.new(),
      Stdin = FakeStdin { input: [], stays_open: true },
      Stdout, Console = FakeStdout.new(),
      Terminal = FakeTerminal.new() {
  run_as_written()  // If the key or the signal were lost, the program would rightly keep running.
  if each(true, false) { Stdin.after(1s, "q") } else { Signals.after(1s, :term) }
  _ = main.main()
  expect Stdout.out.contains("Objections") and Terminal.mode is :normal
}
