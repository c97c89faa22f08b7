// Reads a device file, whose lines look like these:
//
//   min-counter 7
//   flash 64M
//   loader required at 0x40 max 64K  # a comment
//
// This is the parser. Its parts hold the grammar that its claims name, the rule about line breaks,
// and the proof that an image fits the device exactly when it meets every line.
part device_file/grammar, device_file/line_breaks, device_file/fitting

import io
import system { FsError }
import ./device { Device, Limit, Slot }
import ./sections { Kind }

const max_file_size = 64 * 1024

// This holds neither the file's name nor any of its text, since either may be a misplaced key.
pub type BadDevice = unreadable(FsError) | too_large | bad_line(number: Int, Problem) | no_counter

pub table Problem  | message: Str {
  bad_ending       | "only LF or CRLF may end a line"
  unknown_start    | "it has to start with min-counter, flash or a kind of section"
  repeated_start   | "it starts with the same word as an earlier one"
  not_one_number   | "its first word takes one number and nothing else"
  missing_presence | "a kind of section has to be followed by required or optional"
  bad_limit        | "a limit has to be max, at or align, and then a number"
  repeated_limit   | "it gives the same limit twice"
  at_with_align    | "at and align can't be given together"
  bad_number       | "a number has to be below 2^63, in hex after 0x or in decimal with an optional K or M"
  large_counter    | "the counter has to be below 2^32"
  bad_alignment    | "an alignment has to be a power of two"
}

pub BadDevice is Shown {
  fn text(self) -> Text {
    match self {
      :unreadable(reason) => "can't read the device file: {reason}"
      :too_large => "the device file is over 64 KiB"
      :bad_line(number, problem) => "line {number} of the device file is bad: {problem.message}"
      :no_counter => "the device file has to give a min-counter"
    }
  }
}

pub fn load(path: Path) -> Device fails BadDevice {
  claim never uses files except [files.read]
  claim before io.read(file, limit) { file == path and limit == 65_536 }
  claim if succeeds {
    any io.read(_, _) returned contents { describes(contents.line_list(), result) }
  }

  // An editor may break a line where this doesn't, and show a limit that was never read.
  claim if succeeds {
    any io.read(_, _) returned contents { not has_stray_break(contents) }
  }

  claim if fails reason {
    match reason {
      :unreadable(cause) => any io.read(_, _) failed e { e.reason == cause }
      :too_large => any io.read(_, _) failed e { e.reason is :too_large }
      else => any io.read(_, _) returned contents { is_first_fault(contents.line_list(), reason) }
    }
  }

  contents = io.read(path, max_file_size) catch e {
    fail if e.reason is :too_large { :too_large } else { :unreadable(e.reason) }
  }

  proof lines_keep_stray_breaks(contents)
  parse(contents.lines())
}

// What one line says.
type Entry = min_counter(u32) | flash(Limit) | slot(Kind, Slot)

// What the lines so far have said.
data Draft { min_counter: u32? = none, flash: Limit? = none, slots: [Slot?; 4] = [none; 4] }

fn parse(lines: [[u8]]) -> Device fails BadDevice {
  claim if succeeds { describes(lines, result) }
  claim if fails reason { is_first_fault(lines, reason) }

  var draft = Draft {}
  for index, line in lines {
    invariant are_good(lines, index)
    invariant draft.is_from(lines, index)

    // Before a comment, a stray break is part of a word, which makes that word bad.
    if comment_has_stray_break(line) { fail :bad_line(index + 1, :bad_ending) }

    proof good_words_have_no_stray_break(line)
    words = words_of(line)
    if words.is_empty() { continue }
    draft.add(parse_entry(words)) catch problem { fail :bad_line(index + 1, problem) }
  }

  min_counter = draft.min_counter else fail :no_counter
  Device { min_counter, flash: draft.flash, slots: draft.slots }
}

fn Draft.add(edit self, entry: Entry) fails Problem {
  claim fails == any other: Entry {
    (old self).has(other) and first_word(other) == first_word(entry)
  }

  claim if succeeds {
    every other: Entry { @has(other) == (other == entry or (old self).has(other)) }
  }

  // These are the entries that a new one could repeat.
  prove if @min_counter is some(counter) { @has(:min_counter(counter)) }
  prove if @flash is some(limit) { @has(:flash(limit)) }
  prove if entry is :slot(kind, _) and @slots[Int(kind)] is some(slot) { @has(:slot(kind, slot)) }

  match entry {
    :min_counter(counter) if @min_counter is none => @min_counter = counter
    :flash(limit) if @flash is none => @flash = limit
    :slot(kind, slot) if @slots[Int(kind)] is none => @slots[Int(kind)] = slot
    else => fail :repeated_start
  }
}

// The library's `words` would also split at a form feed or a lone CR.
fn words_of(line: [u8]) -> List<[u8]> {
  claim result == words_in(line)

  (before_comment, _) = line.cut('#')
  before_comment.split_where(byte => byte is ' ' | '\t').filter(word => not word.is_empty())
}

fn parse_entry(words: [[u8]]) -> Entry fails Problem {
  require words.size > 0
  claim if succeeds { spells(words, result) }

  // A good line is never turned down, and can't be read in two ways.
  claim every entry: Entry {
    if spells(words, entry) { succeeds and result == entry }
  }

  if words[0] == "min-counter".bytes {
    return :min_counter(u32.of(parse_only_number(words)) else fail :large_counter)
  }

  if words[0] == "flash".bytes { return :flash(parse_only_number(words)) }
  kind = Kind.all.first_where(each => each.name.bytes == words[0]) else fail :unknown_start
  :slot(kind, parse_slot(words))
}

fn parse_only_number(words: [[u8]]) -> Limit fails Problem {
  [_, word] = words else fail :not_one_number
  parse_number(word) else fail :bad_number
}

// Reads what follows the kind on its line.
fn parse_slot(words: [[u8]]) -> Slot fails Problem {
  claim if succeeds { spells_slot(words, result) }
  claim every slot: Slot {
    if spells_slot(words, slot) { succeeds and result == slot }
  }

  presence = words.get(1) else fail :missing_presence
  is_required = presence == "required".bytes
  if not is_required and presence != "optional".bytes { fail :missing_presence }

  var slot = Slot { is_required }
  for pair in 1..words.size / 2 {
    invariant spells_limits(words, pair, slot)

    add_limit(edit slot, words[2 * pair], words[2 * pair + 1])
  }

  if words.size % 2 == 1 { fail :bad_limit }
  if slot.at is not none and slot.align is not none { fail :at_with_align }
  slot
}

type LimitName = max | at | align

fn add_limit(edit slot: Slot, word: [u8], number: [u8]) fails Problem {
  name = LimitName.all.first_where(each => each.name.bytes == word) else fail :bad_limit
  limit = parse_number(number) else fail :bad_number
  match name {
    :max if slot.max is none => slot.max = limit
    :at if slot.at is none => slot.at = limit
    :align if slot.align is none => {
      if not limit.is_power_of_two() { fail :bad_alignment }
      slot.align = limit
    }
    else => fail :repeated_limit
  }
}

fn parse_number(word: [u8]) -> Limit? {
  claim every number: Int { (result == number) == spells_number(word, number) }

  if word.strip_prefix("0x") is some(digits) { return digits.parse_digits(16) }
  if word.strip_suffix("K") is some(digits) {
    return (try digits.parse_digits(10)).checked_mul(1024)
  }

  if word.strip_suffix("M") is some(digits) {
    return (try digits.parse_digits(10)).checked_mul(1024 * 1024)
  }

  word.parse_digits(10)
}
