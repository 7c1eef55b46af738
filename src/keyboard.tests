// Returns the events that the screen gets, if the terminal sends these pieces and then pauses.
fn events(pieces: [[u8]]) -> List<tui.Event> {
  var keys = Keyboard.new(), parser = tui.InputParser.new(1000), found = List<tui.Event>()
  for piece in pieces { parser.push(keys.push(piece)) }
  parser.push(keys.flush())
  while parser.next() is some(event) { found.push(event) }

  found
}

const esc = tui.Event.key(:escape, :plain)

test "Esc and any other ASCII key are two keys, unless they edit a prompt" {
  byte = u8(each(0..128))
  expect events([[0x1b, byte]]) == match byte {
    'b' | 'f' | 'd' => [tui.Event.key(:char(Char(byte)), :alt)]
    0x08 | 0x7f => [tui.Event.key(:backspace, :alt)]
    else => [esc] + events([[byte]])
  }
}

test "keys and pastes are the same wherever the reads split them" {
  sent = "\x1b\x1b[B\x1b[1;3D\x1b\x1bb\x1bé\x1b\x1b[200~\x1bd\x1ba\x1b[201~\x1b".bytes
  at = each(0..sent.size)
  expected: List<tui.Event> = [
    esc,
    :key(:down, :plain),
    :key(:left, :alt),
    esc,
    :key(:char('b'), :alt),
    esc,
    :key(:char('é'), :plain),
    esc,
    :paste("\x1bd\x1ba"),
    esc,
  ]
  expect events([sent[..at], sent[at..]]) == expected
}
