// Reads a device file, whose lines look like these:
//
//   min-counter 7
//   flash 64M
//   loader required at 0x40 max 64K  # a comment
import io
import system { FsError }
import ./device { Device, Limit, Slot }
import ./sections { Kind }

const max_file_size = 64 * 1024

// This holds neither the file's name nor any of its text, since either may be a misplaced key.
pub type BadDevice = unreadable(FsError) | too_large | bad_line(number: Int, Problem) | no_counter

pub table Problem  | message: Str {
  unknown_start    | "it has to start with min-counter, flash or a kind of section"
  repeated_start   | "it starts with the same word as an earlier one"
  not_one_number   | "its first word takes one number and nothing else"
  missing_presence | "a kind of section has to be followed by required or optional"
  bad_limit        | "a limit has to be max, at or align, and then a number"
  repeated_limit   | "it gives the same limit twice"
  at_with_align    | "at and align can't be given together"
  bad_number       | "a number has to be below 2^63, in hex after 0x or in decimal with an optional K or M"
  large_counter    | "the counter has to be below 2^32"
  bad_alignment    | "an alignment has to be a power of two"
}

pub BadDevice is Shown {
  fn text(self) -> Text {
    match self {
      :unreadable(reason) => "can't read the device file: {reason}"
      :too_large => "the device file is over 64 KiB"
      :bad_line(number, problem) => "line {number} of the device file is bad: {problem.message}"
      :no_counter => "the device file has to give a min-counter"
    }
  }
}

pub fn load(path: Path) -> Device fails BadDevice {
  contents = io.read(path, max_file_size) catch e {
    fail if e.reason is :too_large { :too_large } else { :unreadable(e.reason) }
  }

  parse(contents.lines())
}

// What one line says.
type Entry = min_counter(u32) | flash(Limit) | slot(Kind, Slot)

// What the lines so far have said.
data Draft { min_counter: u32? = none, flash: Limit? = none, slots: [Slot?; 4] = [none; 4] }

fn parse(lines: [[u8]]) -> Device fails BadDevice {
  var draft = Draft {}
  for index, line in lines {
    words = words_of(line)
    if words.is_empty() { continue }
    draft.add(parse_entry(words)) catch problem { fail :bad_line(index + 1, problem) }
  }

  min_counter = draft.min_counter else fail :no_counter
  Device { min_counter, flash: draft.flash, slots: draft.slots }
}

fn Draft.add(edit self, entry: Entry) fails Problem {
  match entry {
    :min_counter(counter) if @min_counter is none => @min_counter = counter
    :flash(limit) if @flash is none => @flash = limit
    :slot(kind, slot) if @slots[Int(kind)] is none => @slots[Int(kind)] = slot
    else => fail :repeated_start
  }
}

// The library's `words` would also split at a form feed or a lone CR.
fn words_of(line: [u8]) -> List<[u8]> {
  (before_comment, _) = line.cut('#')
  before_comment.split_where(byte => byte is ' ' | '\t').filter(word => not word.is_empty())
}

fn parse_entry(words: [[u8]]) -> Entry fails Problem {
  require words.size > 0

  if words[0] == "min-counter".bytes {
    return :min_counter(u32.of(parse_only_number(words)) else fail :large_counter)
  }

  if words[0] == "flash".bytes { return :flash(parse_only_number(words)) }
  kind = Kind.all.first_where(each => each.name.bytes == words[0]) else fail :unknown_start
  :slot(kind, parse_slot(words))
}

fn parse_only_number(words: [[u8]]) -> Limit fails Problem {
  [_, word] = words else fail :not_one_number
  parse_number(word) else fail :bad_number
}

// Reads what follows the kind on its line.
fn parse_slot(words: [[u8]]) -> Slot fails Problem {
  presence = words.get(1) else fail :missing_presence
  is_required = presence == "required".bytes
  if not is_required and presence != "optional".bytes { fail :missing_presence }

  var slot = Slot { is_required }
  for position in 2..words.size by 2 {
    number = words.get(position + 1) else fail :bad_limit
    add_limit(edit slot, words[position], number)
  }

  if slot.at is not none and slot.align is not none { fail :at_with_align }
  slot
}

type LimitName = max | at | align

fn add_limit(edit slot: Slot, word: [u8], number: [u8]) fails Problem {
  name = LimitName.all.first_where(each => each.name.bytes == word) else fail :bad_limit
  limit = parse_number(number) else fail :bad_number
  match name {
    :max if slot.max is none => slot.max = limit
    :at if slot.at is none => slot.at = limit
    :align if slot.align is none => {
      if not limit.is_power_of_two() { fail :bad_alignment }
      slot.align = limit
    }
    else => fail :repeated_limit
  }
}

fn parse_number(word: [u8]) -> Limit? {
  if word.strip_prefix("0x") is some(digits) { return digits.parse_digits(16) }
  if word.strip_suffix("K") is some(digits) {
    return (try digits.parse_digits(10)).checked_mul(1024)
  }

  if word.strip_suffix("M") is some(digits) {
    return (try digits.parse_digits(10)).checked_mul(1024 * 1024)
  }

  word.parse_digits(10)
}
