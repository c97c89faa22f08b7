test "a lone CR, U+2028 or U+2029 makes its line bad, wherever it is" {
  text = "# a\r\n\nmin-counter 7 # b\n\tflash 0x60\r\nkernel required max 4K#c\n# d"
  stray_break = each("\r", "\u{2028}", "\u{2029}")
  for at in 0..=text.size {
    (before, after) = (text[..at], text[at..])
    if stray_break == "\r" and after.starts_with("\n") and not before.ends_with("\r") { continue }
    expect parse_text("{before}{stray_break}{after}") fails :bad_line(number, _)
      and number == before.count("\n") + 1
  }
}

// These are the bytes of U+2028 and U+2029, so that near misses are drawn too.
type CommentByte = cr | e2 | x80 | a8 | a9 | other(u8)

test "a comment may hold any bytes but a line break" (drawn: List<CommentByte>) {
  comment: List<u8> = drawn
    .map(byte => match byte {
      :cr => '\r'
      :e2 => 0xe2
      :x80 => 0x80
      :a8 => 0xa8
      :a9 => 0xa9
      :other(value) => value
    })
    .filter(byte => byte != '\n')

  text = concat(["min-counter 7 #", comment, "\nflash 9"])
  shown = text.utf8_lossy().replace("\r\n", "\n")
  if shown.chars.any(char => char is '\r' | '\u{2028}' | '\u{2029}') {
    expect parse_text(text) fails :bad_line(1, :bad_ending)
  } else {
    expect parse_text(text) == Device { min_counter: 7, flash: 9, slots: [none; 4] }
  }
}
