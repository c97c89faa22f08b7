part of device_file

// Whether the bytes hold a CR that no LF follows, or U+2028 or U+2029.
spec fn has_other_break(text: [u8]) -> Bool {
  any at in 0..text.size {
    (text[at] == '\r' and text.get(at + 1) != '\n') or is_separator_at(text, at)
  }
}

// Whether no editor would break this line, which has lost its own ending.
spec fn is_one_line(line: [u8]) -> Bool {
  every at in 0..line.size { line[at] != '\r' and not is_separator_at(line, at) }
}

spec fn is_separator_at(text: [u8], at: Int) -> Bool {
  text.get(at) == 0xe2
    and text.get(at + 1) == 0x80
    and (text.get(at + 2) == 0xa8 or text.get(at + 2) == 0xa9)
}

fn has_break_in_comment(line: [u8]) -> Bool {
  claim result == (line.cut('#').1 is some(comment) and not is_one_line(comment))

  (_, some(comment)) = line.cut('#') else return false
  comment.has('\r') or comment.contains("\u{2028}") or comment.contains("\u{2029}")
}

// Splitting a file into lines takes out no break but LF and CRLF.
proof fn lines_keep_other_breaks(text: [u8]) {
  decreases text.size
  claim if has_other_break(text) {
    any line in text.line_list() { not is_one_line(line) }
  }

  end = text.find_or_end('\n')
  if end < text.size { lines_keep_other_breaks(text[end + 1..]) }
}

// If a line's words are good, any break in it is in its comment.
proof fn words_hold_no_break(line: [u8]) {
  claim if words_in(line).size == 0 or any entry: Entry { spells(words_in(line), entry) } {
    is_one_line(line) == if line.cut('#').1 is some(comment) { is_one_line(comment) }
  }

  words = words_in(line)
  words_keep_every_byte(line.cut('#').0)
  if words.size == 0 or any entry: Entry { spells(words, entry) } {
    prove every entry: Entry {
      if spells(words, entry) {
        every word in words { is_printable(word) }
      }
    } by {
      entry_is_printable(words, entry)
    }

    prove is_printable(words.flat_map(word => word))
  }
}

proof fn entry_is_printable(words: [[u8]], entry: Entry) {
  claim if spells(words, entry) {
    every word in words { is_printable(word) }
  }
}

spec fn is_printable(word: [u8]) -> Bool {
  every byte in word { ' ' <= byte <= '~' }
}
