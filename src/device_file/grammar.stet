// The grammar that the parser's claims hold it to, from the whole file down to a number. None of
// this runs, and it's kept apart from the parser so that one slip can't change both.
part of device_file

// Whether all of the lines are good, and the device has what they say and nothing else.
spec fn describes(lines: [[u8]], board: Device) -> Bool {
  are_good(lines, lines.size)
    and Draft { min_counter: board.min_counter, flash: board.flash, slots: board.slots }.is_from(
      lines, lines.size,
    )
}

// Whether the reason is true of the lines, and no line before the one that it names is bad.
spec fn is_first_fault(lines: [[u8]], reason: BadDevice) -> Bool {
  match reason {
    :bad_line(number, _) =>
      1 <= number <= lines.size and are_good(lines, number - 1) and not is_good(lines, number - 1)
    :no_counter => are_good(lines, lines.size)
      and every counter: u32 { not says(lines, lines.size, :min_counter(counter)) }
    :unreadable(_) | :too_large => false
  }
}

// Whether the draft has what the first `count` lines say, and nothing else.
spec fn Draft.is_from(self, lines: [[u8]], count: Int) -> Bool {
  every entry: Entry { @has(entry) == says(lines, count, entry) }
}

spec fn Draft.has(self, entry: Entry) -> Bool {
  match entry {
    :min_counter(counter) => @min_counter == counter
    :flash(limit) => @flash == limit
    :slot(kind, slot) => @slots[Int(kind)] == slot
  }
}

spec fn are_good(lines: [[u8]], count: Int) -> Bool {
  count <= lines.size and every index in 0..count { is_good(lines, index) }
}

// Whether the line has no stray break (see line_breaks.stet), and either has no words, or else
// spells an entry and starts unlike every earlier line.
spec fn is_good(lines: [[u8]], index: Int) -> Bool {
  words = words_in(lines[index])
  is_one_line(lines[index])
    and (words.size == 0
      or ((any entry: Entry { spells(words, entry) }) and every earlier in 0..index {
        words_in(lines[earlier]).size == 0 or words_in(lines[earlier])[0] != words[0]
      }))
}

// Whether one of the first `count` lines spells the entry.
spec fn says(lines: [[u8]], count: Int, entry: Entry) -> Bool {
  count <= lines.size and any index in 0..count { spells(words_in(lines[index]), entry) }
}

spec fn words_in(line: [u8]) -> [[u8]] {
  line.cut('#').0.split_where(byte => byte is ' ' | '\t').filter(word => word.size > 0)
}

// Of a line with no comment, only spaces and tabs are left out of its words.
pub proof fn words_keep_every_byte(line: [u8]) {
  require not line.has('#')
  decreases line.size

  claim words_in(line).flat_map(word => word) == line.filter(byte => byte != ' ' and byte != '\t')

  if line.find_where(byte => byte is ' ' | '\t') is some(end) {
    words_keep_every_byte(line[end + 1..])
    prove words_in(line) == (if end == 0 { [] } else { [line[..end]] }) + words_in(line[end + 1..])
    prove line[..end].filter(byte => byte != ' ' and byte != '\t') == line[..end]
  }
}

// Whether the entry is what these words say. Every word has a part in it.
spec fn spells(words: [[u8]], entry: Entry) -> Bool {
  words.size > 0 and words[0] == first_word(entry) and match entry {
    :min_counter(counter) => words.size == 2 and spells_number(words[1], counter)
    :flash(limit) => words.size == 2 and spells_number(words[1], limit)
    :slot(_, slot) => spells_slot(words, slot)
  }
}

spec fn first_word(entry: Entry) -> [u8] {
  match entry {
    :min_counter(_) => "min-counter".bytes
    :flash(_) => "flash".bytes
    :slot(kind, _) => kind.name.bytes
  }
}

spec fn spells_slot(words: [[u8]], slot: Slot) -> Bool {
  words.size >= 2
    and words.size % 2 == 0
    and words[1] == (if slot.is_required { "required".bytes } else { "optional".bytes })
    and spells_limits(words, words.size / 2, slot)
    and (slot.at is none or slot.align is none)
}

// Whether the words start with this many pairs, and those after the first give each of the slot's
// limits once, and nothing else.
spec fn spells_limits(words: [[u8]], pairs: Int, slot: Slot) -> Bool {
  2 * pairs <= words.size
    and (every pair in 1..pairs { spells_limit(words[2 * pair], words[2 * pair + 1], slot) })
    and (every later in 1..pairs {
      every earlier in 1..later { words[2 * earlier] != words[2 * later] }
    })
    and (slot.max is none or any pair in 1..pairs { words[2 * pair] == "max".bytes })
    and (slot.at is none or any pair in 1..pairs { words[2 * pair] == "at".bytes })
    and (slot.align is none or any pair in 1..pairs { words[2 * pair] == "align".bytes })
}

spec fn spells_limit(name: [u8], number: [u8], slot: Slot) -> Bool {
  (name == "max".bytes and slot.max is some(limit) and spells_number(number, limit))
    or (name == "at".bytes and slot.at is some(at) and spells_number(number, at))
    or (name == "align".bytes
      and slot.align is some(align)
      and spells_number(number, align)
      and align.is_power_of_two())
}

spec fn spells_number(word: [u8], number: Int) -> Bool {
  number < 1 << 63
    and (word.parse_digits(10) == number
      or (word.starts_with("0x") and word[2..].parse_digits(16) == number)
      or (word.ends_with("K")
        and word[..word.size - 1].parse_digits(10) is some(count)
        and count * 1024 == number)
      or (word.ends_with("M")
        and word[..word.size - 1].parse_digits(10) is some(count)
        and count * 1_048_576 == number))
}
