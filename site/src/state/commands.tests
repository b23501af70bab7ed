const signs = `!"#$%&'()*+,-./:;<=>?@[\]^_{|}~0123456789`

fn command_for(sign: Char, shift: Bool) -> Command? {
  keys = try shortcuts.keys_of(KeyEvent { key: "{sign}", shift })
  with_keys().first_where(command => command.keys == keys)?.id
}

// Keyboards differ in which signs and digits they need Shift for.
test "a sign or a digit runs the same command with Shift as without" {
  for sign in signs.chars {
    expect (sign, command_for(sign, true)) == (sign, command_for(sign, false))
  }

  expect command_for('-', false) == :zoom_out
}
