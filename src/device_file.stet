// Reads a device file, whose lines look like these:
//
//   min-counter 7
//   flash 64M
//   loader required at 0x40 max 64K  # a comment
import io
import system { FsError }
import ./device { Device, Limit, Slot, fills }
import ./sections { Kind, Section }

const max_file_size = 64 * 1024

// This holds neither the file's name nor any of its text, since either may be a misplaced key.
pub type BadDevice = unreadable(FsError) | too_large | bad_line(number: Int, Problem) | no_counter

pub table Problem  | message: Str {
  bad_ending       | "only LF or CRLF may end a line"
  unknown_start    | "it has to start with min-counter, flash or a kind of section"
  repeated_start   | "it starts with the same word as an earlier one"
  not_one_number   | "its first word takes one number and nothing else"
  missing_presence | "a kind of section has to be followed by required or optional"
  bad_limit        | "a limit has to be max, at or align, and then a number"
  repeated_limit   | "it gives the same limit twice"
  at_with_align    | "at and align can't be given together"
  bad_number       | "a number has to be below 2^63, in hex after 0x or in decimal with an optional K or M"
  large_counter    | "the counter has to be below 2^32"
  bad_alignment    | "an alignment has to be a power of two"
}

pub BadDevice is Shown {
  fn text(self) -> Text {
    match self {
      :unreadable(reason) => "can't read the device file: {reason}"
      :too_large => "the device file is over 64 KiB"
      :bad_line(number, problem) => "line {number} of the device file is bad: {problem.message}"
      :no_counter => "the device file has to give a min-counter"
    }
  }
}

pub fn load(path: Path) -> Device fails BadDevice {
  claim never uses files except [files.read]
  claim before io.read(file, limit) { file == path and limit == 65_536 }
  claim if succeeds {
    any io.read(_, _) returned contents { describes(contents.line_list(), result) }
  }

  // An editor may break a line where this doesn't, and show a limit that was never read.
  claim if succeeds {
    any io.read(_, _) returned contents { not has_other_break(contents) }
  }

  claim if fails reason {
    match reason {
      :unreadable(cause) => any io.read(_, _) failed e { e.reason == cause }
      :too_large => any io.read(_, _) failed e { e.reason is :too_large }
      else => any io.read(_, _) returned contents { is_first_fault(contents.line_list(), reason) }
    }
  }

  contents = io.read(path, max_file_size) catch e {
    fail if e.reason is :too_large { :too_large } else { :unreadable(e.reason) }
  }

  proof lines_keep_other_breaks(contents)
  parse(contents.lines())
}

// What one line says.
type Entry = min_counter(u32) | flash(Limit) | slot(Kind, Slot)

// What the lines so far have said.
data Draft { min_counter: u32? = none, flash: Limit? = none, slots: [Slot?; 4] = [none; 4] }

fn parse(lines: [[u8]]) -> Device fails BadDevice {
  claim if succeeds { describes(lines, result) }
  claim if fails reason { is_first_fault(lines, reason) }

  var draft = Draft {}
  for index, line in lines {
    invariant are_good(lines, index)
    invariant draft.is_from(lines, index)

    // Before a comment, such a break is part of a word, which makes that word bad.
    if has_break_in_comment(line) { fail :bad_line(index + 1, :bad_ending) }

    proof words_hold_no_break(line)
    words = words_of(line)
    if words.is_empty() { continue }
    draft.add(parse_entry(words)) catch problem { fail :bad_line(index + 1, problem) }
  }

  min_counter = draft.min_counter else fail :no_counter
  Device { min_counter, flash: draft.flash, slots: draft.slots }
}

fn Draft.add(edit self, entry: Entry) fails Problem {
  claim fails == any other: Entry {
    (old self).has(other) and first_word(other) == first_word(entry)
  }

  claim if succeeds {
    every other: Entry { @has(other) == (other == entry or (old self).has(other)) }
  }

  // These are the entries that a new one could repeat.
  prove if @min_counter is some(counter) { @has(:min_counter(counter)) }
  prove if @flash is some(limit) { @has(:flash(limit)) }
  prove if entry is :slot(kind, _) and @slots[Int(kind)] is some(slot) { @has(:slot(kind, slot)) }

  match entry {
    :min_counter(counter) if @min_counter is none => @min_counter = counter
    :flash(limit) if @flash is none => @flash = limit
    :slot(kind, slot) if @slots[Int(kind)] is none => @slots[Int(kind)] = slot
    else => fail :repeated_start
  }
}

fn has_break_in_comment(line: [u8]) -> Bool {
  claim result == (line.cut('#').1 is some(comment) and not is_one_line(comment))

  (_, some(comment)) = line.cut('#') else return false
  comment.has('\r') or comment.contains("\u{2028}") or comment.contains("\u{2029}")
}

// The library's `words` would also split at a form feed or a lone CR.
fn words_of(line: [u8]) -> List<[u8]> {
  claim result == words_in(line)

  (before_comment, _) = line.cut('#')
  before_comment.split_where(byte => byte is ' ' | '\t').filter(word => not word.is_empty())
}

fn parse_entry(words: [[u8]]) -> Entry fails Problem {
  require words.size > 0
  claim if succeeds { spells(words, result) }

  // A good line is never turned down, and can't be read in two ways.
  claim every entry: Entry {
    if spells(words, entry) { succeeds and result == entry }
  }

  if words[0] == "min-counter".bytes {
    return :min_counter(u32.of(parse_only_number(words)) else fail :large_counter)
  }

  if words[0] == "flash".bytes { return :flash(parse_only_number(words)) }
  kind = Kind.all.first_where(each => each.name.bytes == words[0]) else fail :unknown_start
  :slot(kind, parse_slot(words))
}

fn parse_only_number(words: [[u8]]) -> Limit fails Problem {
  [_, word] = words else fail :not_one_number
  parse_number(word) else fail :bad_number
}

// Reads what follows the kind on its line.
fn parse_slot(words: [[u8]]) -> Slot fails Problem {
  claim if succeeds { spells_slot(words, result) }
  claim every slot: Slot {
    if spells_slot(words, slot) { succeeds and result == slot }
  }

  presence = words.get(1) else fail :missing_presence
  is_required = presence == "required".bytes
  if not is_required and presence != "optional".bytes { fail :missing_presence }

  var slot = Slot { is_required }
  for pair in 1..words.size / 2 {
    invariant spells_limits(words, pair, slot)

    add_limit(edit slot, words[2 * pair], words[2 * pair + 1])
  }

  if words.size % 2 == 1 { fail :bad_limit }
  if slot.at is not none and slot.align is not none { fail :at_with_align }
  slot
}

type LimitName = max | at | align

fn add_limit(edit slot: Slot, word: [u8], number: [u8]) fails Problem {
  name = LimitName.all.first_where(each => each.name.bytes == word) else fail :bad_limit
  limit = parse_number(number) else fail :bad_number
  match name {
    :max if slot.max is none => slot.max = limit
    :at if slot.at is none => slot.at = limit
    :align if slot.align is none => {
      if not limit.is_power_of_two() { fail :bad_alignment }
      slot.align = limit
    }
    else => fail :repeated_limit
  }
}

fn parse_number(word: [u8]) -> Limit? {
  claim every number: Int { (result == number) == spells_number(word, number) }

  if word.strip_prefix("0x") is some(digits) { return digits.parse_digits(16) }
  if word.strip_suffix("K") is some(digits) {
    return (try digits.parse_digits(10)).checked_mul(1024)
  }

  if word.strip_suffix("M") is some(digits) {
    return (try digits.parse_digits(10)).checked_mul(1024 * 1024)
  }

  word.parse_digits(10)
}

// Of a line with no comment, only spaces and tabs are left out of its words.
pub proof fn words_keep_every_byte(line: [u8]) {
  require not line.has('#')
  decreases line.size

  claim words_in(line).flat_map(word => word) == line.filter(byte => byte != ' ' and byte != '\t')

  if line.find_where(byte => byte is ' ' | '\t') is some(end) {
    words_keep_every_byte(line[end + 1..])
    prove words_in(line) == (if end == 0 { [] } else { [line[..end]] }) + words_in(line[end + 1..])
    prove line[..end].filter(byte => byte != ' ' and byte != '\t') == line[..end]
  }
}

// If a line's words are good, any break in it is in its comment.
proof fn words_hold_no_break(line: [u8]) {
  claim if words_in(line).size == 0 or any entry: Entry { spells(words_in(line), entry) } {
    is_one_line(line) == if line.cut('#').1 is some(comment) { is_one_line(comment) }
  }

  words = words_in(line)
  words_keep_every_byte(line.cut('#').0)
  if words.size == 0 or any entry: Entry { spells(words, entry) } {
    prove every entry: Entry {
      if spells(words, entry) {
        every word in words { is_printable(word) }
      }
    } by {
      entry_is_printable(words, entry)
    }

    prove is_printable(words.flat_map(word => word))
  }
}

proof fn entry_is_printable(words: [[u8]], entry: Entry) {
  claim if spells(words, entry) {
    every word in words { is_printable(word) }
  }
}

spec fn is_printable(word: [u8]) -> Bool {
  every byte in word { ' ' <= byte <= '~' }
}

// Splitting a file into lines takes out no break but LF and CRLF.
proof fn lines_keep_other_breaks(text: [u8]) {
  decreases text.size
  claim if has_other_break(text) {
    any line in text.line_list() { not is_one_line(line) }
  }

  end = text.find_or_end('\n')
  if end < text.size { lines_keep_other_breaks(text[end + 1..]) }
}

// An image passes the device's minimum and fits it exactly when it meets every line of the file.
pub proof fn fitting_meets_every_line(
  lines: [[u8]],
  board: Device,
  counter: u32,
  found: [Section],
  image_size: Size,
) {
  require describes(lines, board)

  claim (counter >= board.min_counter and board.fits(found, image_size))
    == meets_every_line(lines, counter, found, image_size)
}

spec fn meets_every_line(lines: [[u8]], counter: u32, found: [Section], image_size: Int) -> Bool {
  (every minimum: u32 {
    if says(lines, lines.size, :min_counter(minimum)) { counter >= minimum }
  })
    and (every flash: Limit {
      if says(lines, lines.size, :flash(flash)) { image_size <= flash }
    })
    and (every kind: Kind {
      every slot: Slot {
        if says(lines, lines.size, :slot(kind, slot)) { fills(slot, kind, found) }
      }
    })
    and every section in found {
      any slot: Slot { says(lines, lines.size, :slot(section.kind, slot)) }
    }
}

// Whether all of the lines are good, and the device has what they say and nothing else.
spec fn describes(lines: [[u8]], board: Device) -> Bool {
  are_good(lines, lines.size)
    and Draft { min_counter: board.min_counter, flash: board.flash, slots: board.slots }.is_from(
      lines, lines.size,
    )
}

// Whether the draft has what the first `count` lines say, and nothing else.
spec fn Draft.is_from(self, lines: [[u8]], count: Int) -> Bool {
  every entry: Entry { @has(entry) == says(lines, count, entry) }
}

spec fn Draft.has(self, entry: Entry) -> Bool {
  match entry {
    :min_counter(counter) => @min_counter == counter
    :flash(limit) => @flash == limit
    :slot(kind, slot) => @slots[Int(kind)] == slot
  }
}

// Whether the reason is true of the lines, and no line before the one that it names is bad.
spec fn is_first_fault(lines: [[u8]], reason: BadDevice) -> Bool {
  match reason {
    :bad_line(number, _) =>
      1 <= number <= lines.size and are_good(lines, number - 1) and not is_good(lines, number - 1)
    :no_counter => are_good(lines, lines.size)
      and every counter: u32 { not says(lines, lines.size, :min_counter(counter)) }
    :unreadable(_) | :too_large => false
  }
}

spec fn are_good(lines: [[u8]], count: Int) -> Bool {
  count <= lines.size and every index in 0..count { is_good(lines, index) }
}

// Whether the bytes hold a CR that no LF follows, or U+2028 or U+2029.
spec fn has_other_break(text: [u8]) -> Bool {
  any at in 0..text.size {
    (text[at] == '\r' and text.get(at + 1) != '\n') or is_separator_at(text, at)
  }
}

// Whether no editor would break this line, which has lost its own ending.
spec fn is_one_line(line: [u8]) -> Bool {
  every at in 0..line.size { line[at] != '\r' and not is_separator_at(line, at) }
}

spec fn is_separator_at(text: [u8], at: Int) -> Bool {
  text.get(at) == 0xe2
    and text.get(at + 1) == 0x80
    and (text.get(at + 2) == 0xa8 or text.get(at + 2) == 0xa9)
}

// Whether the line holds no break, and either has no words, or else spells an entry and starts
// unlike every earlier line.
spec fn is_good(lines: [[u8]], index: Int) -> Bool {
  words = words_in(lines[index])
  is_one_line(lines[index])
    and (words.size == 0
      or ((any entry: Entry { spells(words, entry) }) and every earlier in 0..index {
        words_in(lines[earlier]).size == 0 or words_in(lines[earlier])[0] != words[0]
      }))
}

// Whether one of the first `count` lines spells the entry.
spec fn says(lines: [[u8]], count: Int, entry: Entry) -> Bool {
  count <= lines.size and any index in 0..count { spells(words_in(lines[index]), entry) }
}

spec fn words_in(line: [u8]) -> [[u8]] {
  line.cut('#').0.split_where(byte => byte is ' ' | '\t').filter(word => word.size > 0)
}

// Whether the entry is what these words say. Every word has a part in it.
spec fn spells(words: [[u8]], entry: Entry) -> Bool {
  words.size > 0 and words[0] == first_word(entry) and match entry {
    :min_counter(counter) => words.size == 2 and spells_number(words[1], counter)
    :flash(limit) => words.size == 2 and spells_number(words[1], limit)
    :slot(_, slot) => spells_slot(words, slot)
  }
}

spec fn first_word(entry: Entry) -> [u8] {
  match entry {
    :min_counter(_) => "min-counter".bytes
    :flash(_) => "flash".bytes
    :slot(kind, _) => kind.name.bytes
  }
}

spec fn spells_slot(words: [[u8]], slot: Slot) -> Bool {
  words.size >= 2
    and words.size % 2 == 0
    and words[1] == (if slot.is_required { "required".bytes } else { "optional".bytes })
    and spells_limits(words, words.size / 2, slot)
    and (slot.at is none or slot.align is none)
}

// Whether the words start with this many pairs, and those after the first give each of the slot's
// limits once, and nothing else.
spec fn spells_limits(words: [[u8]], pairs: Int, slot: Slot) -> Bool {
  2 * pairs <= words.size
    and (every pair in 1..pairs { spells_limit(words[2 * pair], words[2 * pair + 1], slot) })
    and (every later in 1..pairs {
      every earlier in 1..later { words[2 * earlier] != words[2 * later] }
    })
    and (slot.max is none or any pair in 1..pairs { words[2 * pair] == "max".bytes })
    and (slot.at is none or any pair in 1..pairs { words[2 * pair] == "at".bytes })
    and (slot.align is none or any pair in 1..pairs { words[2 * pair] == "align".bytes })
}

spec fn spells_limit(name: [u8], number: [u8], slot: Slot) -> Bool {
  (name == "max".bytes and slot.max is some(limit) and spells_number(number, limit))
    or (name == "at".bytes and slot.at is some(at) and spells_number(number, at))
    or (name == "align".bytes
      and slot.align is some(align)
      and spells_number(number, align)
      and align.is_power_of_two())
}

spec fn spells_number(word: [u8], number: Int) -> Bool {
  number < 1 << 63
    and (word.parse_digits(10) == number
      or (word.starts_with("0x") and word[2..].parse_digits(16) == number)
      or (word.ends_with("K")
        and word[..word.size - 1].parse_digits(10) is some(count)
        and count * 1024 == number)
      or (word.ends_with("M")
        and word[..word.size - 1].parse_digits(10) is some(count)
        and count * 1_048_576 == number))
}
