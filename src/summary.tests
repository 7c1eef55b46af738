import ./samples { launch, parse }

test "a summary gives each proposal's chain and rescue, and then every verdict" {
  expect markdown(Judged.new(launch())) == """
    # Map of Objections

    4 claims: 2 standing, 2 fallen, 0 undecided.

    ## Proposal #1 falls: Ship on Friday

    - ✗ #1 “Ship on Friday” falls because #4 attacks it and stands.
    - ✓ #4 “Nobody is on call” stands because nobody has challenged it.

    To rescue #1, rebut #4.

    ## Every claim

    Each settled verdict follows from those above it. Undecided claims come last.

    - ✓ #3 “We fixed them” stands because nobody has challenged it.
    - ✗ #2 “The tests are flaky” falls because #3 attacks it and stands.
    - ✓ #4 “Nobody is on call” stands because nobody has challenged it.
    - ✗ #1 “Ship on Friday” falls because #4 attacks it and stands.

    """
}

test "an undecided proposal's circle is named" {
  page = markdown(Judged.new(parse("Tabs >2\nSpaces >1")))
  expect page.contains("## Proposal #2 is undecided: Spaces")
  expect page.contains("Nothing outside settles the circle #2 → #1 → #2.")
}

test "undecided claims are listed after every settled one" {
  expect markdown(Judged.new(parse("a >1\nb\n  c"))).ends_with("""
    Undecided claims come last.

    - ✓ #3 “c” stands because nobody has challenged it.
    - ✗ #2 “b” falls because #3 attacks it and stands.
    - ? #1 “a” is undecided because no attacker stands, but #1 is undecided.

    """)
}

test "a claim can't add markup" {
  expect markdown(Judged.new(parse("*a* [b](c) <!--"))).contains(`\*a\* \[b\](c) \<!--`)
}

test "an empty map has only its totals" {
  expect markdown(Judged.new(parse(""))).ends_with("0 claims: 0 standing, 0 fallen, 0 undecided.\n")
}
