test "a backslash makes the next character ordinary" {
  expect scan(`a\~\\`) == [:typed('a'), :literal('~'), :literal('\\')]
  expect plain_text(scan(`\[a\] \< b`)) == "[a] < b"
  expect scan(`a\`) fails :trailing_backslash
}

test "a swung dash is a tilde, and two make a double tilde" {
  expect scan("~⁓ ⁓") == [:double_tilde, :typed(' '), :tilde]
  expect scan("~~~") fails :too_many_tildes
}

test "spaces are tidied" {
  expect plain_text(trim(scan(" \ta \t b\u{a0}"))) == "a b"
  expect trim(scan("  ")).is_empty()
}

test "control characters and leftover notation are refused" {
  expect scan("a\u{1b}[0m") fails :control_character
  expect plain_text(scan("a ] b")) fails :stray_mark(']')
  expect plain_text(scan("~")) fails :stray_mark('~')
}
