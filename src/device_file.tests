import random
import sim

fn parse_text(text: [u8]) -> Device fails BadDevice { parse(text.lines()) }

test "the lines of README.md's device file are read" {
  text = """
    # Board C
    min-counter 7
    flash 64M
    loader required at 0x40 max 64K
    kernel required max 32M align 4K
    config optional
    """
  expect parse_text(text) == Device {
    min_counter: 7,
    flash: 67_108_864,
    slots: [
      Slot { is_required: true, at: 64, max: 65_536 },
      Slot { is_required: true, max: 33_554_432, align: 4096 },
      Slot { is_required: false },
      none,
    ],
  }
}

test parse_number {
  "0"                       => 0
  "010"                     => 10
  "0x0"                     => 0
  "0xaB"                    => 171
  "0K"                      => 0
  "3K"                      => 3072
  "3M"                      => 3_145_728
  "0x000000000000000000001" => 1
  "9223372036854775807"     => 0x7fff_ffff_ffff_ffff
  "0x7fffffffffffffff"      => 0x7fff_ffff_ffff_ffff
  "9007199254740991K"       => 0x7fff_ffff_ffff_fc00
  "8796093022207M"          => 0x7fff_ffff_fff0_0000
}

test "a number is never wrapped, cut or guessed at" {
  too_large = ["9223372036854775808", "0x8000000000000000", "9007199254740992K", "8796093022208M"]
  wrapping = ["18446744073709551616", "0x10000000000000000", "17592186044416M"]
  misspelled = ["K", "0x", "0X1", "0x1K", "1k", "1m", "1G", "1KB", "1KK", "1MK", "ff", "0x0x1"]
  punctuated = ["-1", "+1", "-0", "0x-1", "1.5M", "1_000", "1,000", "1e3"]
  for word in too_large[..] + wrapping + misspelled + punctuated {
    expect parse_number(word) is none
  }
}

test "the counter has to be there, and be below 2^32" {
  expect parse_text(each("", "# min-counter 7", "flash 1\nkernel required\n")) fails :no_counter
  expect parse_text("min-counter 0xffffffff").min_counter == 0xffff_ffff
  expect parse_text("min-counter 1K").min_counter == 1024
  expect parse_text(each("min-counter 4294967296", "min-counter 4096M")) fails :bad_line(
    1,
    :large_counter,
  )
}

// The problem with this line, in a file that's otherwise good.
fn problem_with(line: Str) -> Problem? {
  _ = parse_text("config optional\n{line}\nmin-counter 7\n") catch failure {
    :bad_line(2, problem) = failure else panic("the wrong line was blamed")
    return problem
  }

  none
}

test problem_with {
  "kernal required"                          => :unknown_start
  "Kernel required"                          => :unknown_start
  "max 4"                                    => :unknown_start
  "\u{feff}# a comment"                      => :unknown_start
  "config optional"                          => :repeated_start
  "config required"                          => :repeated_start
  "flash"                                    => :not_one_number
  "flash 64 M"                               => :not_one_number
  "min-counter 7 8"                          => :not_one_number
  "flash 1\rkernel required"                 => :not_one_number
  "flash 1 # a\r\r"                          => :bad_ending
  "flash big # a\u{2029}"                    => :bad_ending
  "# \u{85}\u{b}\u{c}\u{2027}\u{202a}\r"     => none
  "flash big"                                => :bad_number
  "flash 1\u{c}"                             => :bad_number
  "kernel"                                   => :missing_presence
  "kernel max 4 required"                    => :missing_presence
  "kernel required optional"                 => :bad_limit
  "kernel required max"                      => :bad_limit
  "kernel required max # 4"                  => :bad_limit
  "kernel required max 32 M"                 => :bad_limit
  "kernel required min 4"                    => :bad_limit
  "kernel required max at"                   => :bad_number
  "kernel required max 4 max 4"              => :repeated_limit
  "kernel required at 0 max 4 at 0"          => :repeated_limit
  "kernel required align 2 align 2"          => :repeated_limit
  "kernel required at 64 align 4"            => :at_with_align
  "kernel required align 1 at 0"             => :at_with_align
  "kernel required align 0"                  => :bad_alignment
  "kernel required align 3K"                 => :bad_alignment
  "kernel required align 1"                  => none
  "kernel required max 0#no space"           => none
  "kernel optional align 0x4000000000000000" => none
}

test "the first bad line is the one that's named, counting blank lines and comments" {
  expect parse_text("# a\r\n\r\n \t\nflash 1\nflash 1\nbad\n") fails :bad_line(5, :repeated_start)
  expect parse_text("min-counter 1\nmin-counter 1") fails :bad_line(2, :repeated_start)
  expect parse_text("bad\nflash 1\nflash 1") fails :bad_line(1, :unknown_start)
}

// Writes a number in any of the forms that can spell it.
fn spell(number: Int) -> Text {
  var forms: List<Text> = ["{number}", "0{number}", "0x{number.hex(1)}"]
  if number % 1024 == 0 { forms.push("{number / 1024}K") }
  if number % 1_048_576 == 0 { forms.push("{number / 1_048_576}M") }
  sim.one_of(forms)
}

type Placement = anywhere | at(Limit) | align(Power)
type Power = Int where 0 <= it <= 62
type Wanted { is_required: Bool, max: Limit?, placement: Placement }

test "a device reads back in any order and spacing, but not with a word added to any line" (
  min_counter: u32,
  flash: Limit?,
  wanted: [Wanted?; 4],
  seed: u64,
) {
  var rng = random.new(seed), expected = Device { min_counter, flash, slots: [none; 4] }
  var lines: List<List<Text>> = [["min-counter", spell(min_counter)], []]
  if flash is some(limit) { lines.push(["flash", spell(limit)]) }
  for position, name in ["loader", "kernel", "config", "recovery"] {
    Wanted { is_required, max, placement } = wanted[position] else continue
    var slot = Slot { is_required, max }, limits = List<List<Text>>()
    if placement is :at(offset) { slot.at = offset }
    if placement is :align(power) { slot.align = 1 << power }
    if slot.max is some(limit) { limits.push(["max", spell(limit)]) }
    if slot.at is some(limit) { limits.push(["at", spell(limit)]) }
    if slot.align is some(limit) { limits.push(["align", spell(limit)]) }

    rng.shuffle(edit limits)
    limits.insert(0, [name, if is_required { "required" } else { "optional" }])
    lines.push(limits.flat_map(words => words))
    expected.slots[position] = slot
  }

  rng.shuffle(edit lines)
  expect parse_text(write_lines(lines)) == expected

  changed = Sim.below(lines.size)
  extra = sim.one_of(["max", "4", "K", "required", "kernel", "flash", "x"])
  lines[changed].insert(Sim.below(lines[changed].size + 1), extra)
  expect parse_text(write_lines(lines)) fails :bad_line(number, _) and number == changed + 1
}

fn write_lines(lines: [List<Text>]) -> Text {
  var text = ""
  for words in lines {
    text.add(sim.one_of(["", " ", "\t"]))
    text.add(words.join(sim.one_of([" ", "\t", " \t "])))
    text.add(sim.one_of(["\n", "\r\n", " \r\n", "#max 1\n", " # flash 1\r\n"]))
  }

  text
}
