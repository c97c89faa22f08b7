test "a key reads back, in either case and with any line ending" (key: SigningKey) {
  for digits in [codec.hex(key), codec.hex(key).upper_ascii()] {
    for ending in ["", "\n", "\r\n"] { expect parse("{digits}{ending}") == key }
  }
}

test "a key is never padded, cut or guessed at" {
  for count in 0..70 { expect (parse("a".repeat(count)) is none) == (count != 32) }
  expect parse("{"a".repeat(31)}g") is none
  expect parse("0x{"a".repeat(30)}") is none
  expect parse("{"a".repeat(32)}\n\n") is none
}
