// These tests run the real main on a simulated machine, to try its command line.
import server/scenarios { read_file, run_command, write_file }
import ./samples { launch }

test "it needs a file's name, and --help says so" with scenarios {
  scenarios.run(main, autostart: false, () => {
    bare = run_command("")
    expect bare.exit_code == 2 and bare.stderr.contains("too few arguments")
    help = run_command("--help")
    expect help.exit_code == 0
      and help.stdout.contains("FILE")
      and help.stdout.contains("--summary")
  })
}

test "a missing map has no summary" with scenarios {
  scenarios.run(main, autostart: false, () => {
    outcome = run_command("typo.json --summary")
    expect outcome.exit_code == 1 and outcome.stderr.contains("no such file")
  })
}

test "a damaged file is refused and left alone" with scenarios {
  scenarios.run(main, autostart: false, () => {
    damaged = launch().to_json().replace(`"under": 2`, `"under": 3`)
    write_file("map.json", damaged)
    outcome = run_command("map.json")
    expect outcome.exit_code == 1 and read_file("map.json") == damaged
    expect outcome.stderr.contains("claim #3 is under a claim that isn't listed before it")
  })
}

expect short_name("plans/launch.json") == "launch"
expect short_name("a.summary.md") == "a.summary.md"
