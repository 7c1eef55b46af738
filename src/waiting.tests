// These tests run the real main on a simulated machine, to see that its screen has the stars.
import server/scenarios { write_file }
import ./main
import ./program { press, quit, screen, small_map, start }
import ./samples

test "the stars and the advice follow the cursor while a claim is held" with scenarios {
  scenarios.run(main.main, autostart: false, () => {
    write_file("map.json", samples.parse("Point 1\n  Point 2\nPoint 3\n  Point 4").to_json())
    process = start()
    press(process, "jmj", "★ To rescue #3, rebut #4.")
    expect screen(process).contains("#2 Point 2 ◀ held")
    expect screen(process).contains("#4 Point 4 ★ rebut to rescue #3")
    expect screen(process).contains("If you press Enter, #1 stands.")
    press(process, "\x1b", "★ To rescue #1, rebut #2.")
    quit(process)
  })
}

test "a claim that stands isn't pinned" with scenarios {
  scenarios.run(main.main, autostart: false, () => {
    write_file("map.json", small_map())
    process = start()
    press(process, "jg", "#2 stands, so it needs no rescue.")
    expect screen(process).lines().has("★ To rescue #1, rebut #2.")
    quit(process)
  })
}
