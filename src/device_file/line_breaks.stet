// A device file is never used if it has a stray break, which is a line break other than LF or CRLF.
// An editor may start a new line at one, and so show a limit that the parser took for a comment.
//
// The parser looks for them only in comments, and the lemmas below show that this is enough:
// 1. A stray break in the file is still in one of its lines once it has been split.
// 2. Good words are printable ASCII, so one that comes before a comment makes its line bad anyway.
part of device_file

// Whether the whole file holds a CR that no LF follows, or U+2028 or U+2029.
spec fn has_stray_break(text: [u8]) -> Bool {
  any at in 0..text.size {
    (text[at] == '\r' and text.get(at + 1) != '\n') or is_unicode_break_at(text, at)
  }
}

// Whether a line has no stray break. It has lost its own ending, so any CR that's left is stray.
spec fn is_one_line(line: [u8]) -> Bool {
  every at in 0..line.size { line[at] != '\r' and not is_unicode_break_at(line, at) }
}

// Whether the UTF-8 of U+2028 or U+2029 starts here.
spec fn is_unicode_break_at(text: [u8], at: Int) -> Bool {
  text.get(at) == 0xe2
    and text.get(at + 1) == 0x80
    and (text.get(at + 2) == 0xa8 or text.get(at + 2) == 0xa9)
}

// This is the parser's check, and the only code here that runs.
fn comment_has_stray_break(line: [u8]) -> Bool {
  claim result == (line.cut('#').1 is some(comment) and not is_one_line(comment))

  (_, some(comment)) = line.cut('#') else return false
  comment.has('\r') or comment.contains("\u{2028}") or comment.contains("\u{2029}")
}

// Step 1: splitting a file into lines takes out only LF and CRLF.
proof fn lines_keep_stray_breaks(text: [u8]) {
  decreases text.size
  claim if has_stray_break(text) {
    any line in text.line_list() { not is_one_line(line) }
  }

  end = text.find_or_end('\n')
  if end < text.size { lines_keep_stray_breaks(text[end + 1..]) }
}

// Step 2: if a line's words are good, any stray break in it is in its comment.
proof fn good_words_have_no_stray_break(line: [u8]) {
  claim if words_in(line).size == 0 or any entry: Entry { spells(words_in(line), entry) } {
    is_one_line(line) == if line.cut('#').1 is some(comment) { is_one_line(comment) }
  }

  words = words_in(line)
  words_keep_every_byte(line.cut('#').0)
  if words.size == 0 or any entry: Entry { spells(words, entry) } {
    prove every entry: Entry {
      if spells(words, entry) {
        every word in words { is_printable(word) }
      }
    } by {
      entry_is_printable(words, entry)
    }

    prove is_printable(words.flat_map(word => word))
  }
}

proof fn entry_is_printable(words: [[u8]], entry: Entry) {
  claim if spells(words, entry) {
    every word in words { is_printable(word) }
  }
}

spec fn is_printable(word: [u8]) -> Bool {
  every byte in word { ' ' <= byte <= '~' }
}
