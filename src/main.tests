import codec
import server/scenarios { CommandResult, run_command, start_command, write_file }
import ./manifest { SigningKey }
import ./samples { flip_bit, section, signed_image }
import ./sections { Kind }

// The simulated machine's log is its standard error. The scripts in test/ try the real provider.
type ToLog {}

ToLog is StandardError {
  fn take_over(self) -> Messages fails FsError { :log }
}

with StandardError = ToLog {}

// Runs the scene on a machine that has the files `key` and `boot.img`, which is `sample_image`.
fn with_tool(scene: fn()) {
  image = sample_image()
  files: [(Str, [u8])] = [("key", "000102030405060708090a0b0c0d0e0f\r\n"), ("boot.img", image)]
  scenarios.run(main, autostart: false, files: files, scene)
}

// Checks the image with `--device` if a device file's text is given, and with `--min-counter` if a
// minimum is. With both, it also expects that their order makes no difference.
fn scan(image: [u8], device: [u8]? = none, minimum: u32? = none) -> CommandResult {
  write_file("other.img", image)
  var options = List<Text>()
  if device is some(text) {
    write_file("board", text)
    options.push("--device board")
  }

  if minimum is some(counter) { options.push("--min-counter {counter}") }
  outcome = run_command("other.img --key key {options.join(" ")}")
  if options.size == 2 {
    expect run_command("other.img --key key {options.reversed().join(" ")}") == outcome
  }

  outcome
}

fn sample_image() -> List<u8> {
  signed_image(7, concat([
    section("<LOADER>", "boot"),
    "............",
    section("<KERNEL>", section("<CONFIG>", "decoy")),
    section("<CONFIG>", ""),
    section("<RECOVR>", "r".repeat(1000)),
  ]))
}

fn counter_image(counter: u32) -> List<u8> { signed_image(counter, section("<KERNEL>", "")) }

// This has 134 bytes, with payloads at 0x40, 0x52 and 0x86.
fn backward_image() -> List<u8> {
  signed_image(7, concat([
    section("<RECOVR>", "rescue"),
    section("<KERNEL>", "k".repeat(40)),
    section("<LOADER>", ""),
  ]))
}

// This has 152 bytes, with payloads at 0x40, 0x60 and 0x94.
fn board_image() -> List<u8> {
  signed_image(7, concat([
    section("<LOADER>", "jump to <RECOVR>"),
    "....",
    section("<KERNEL>", "k".repeat(40)),
    section("<CONFIG>", ""),
    "....",
  ]))
}

// The outcome when `board_image` fits a device file. `free` has a cell for each section.
fn board_table(minimum: u32, free: [Str] = ["-", "-", "-"], flash: Int? = none) -> CommandResult {
  table_text = """
    accepted: tag matches, counter 7, device minimum {minimum}
    section   marker at  payload at  size  free
    loader   0x00000034  0x00000040    16  {free[0].pad_start(4)}
    kernel   0x00000054  0x00000060    40  {free[1].pad_start(4)}
    config   0x00000088  0x00000094     0  {free[2].pad_start(4)}
    absent: recovery

    """
  flash_line = if flash is some(size) { "flash: 152 of {size} bytes used\n" } else { "" }
  CommandResult { stdout: table_text + flash_line }
}

fn refused(reason: Str) -> CommandResult {
  CommandResult { exit_code: 1, stderr: "bootscan: refused: {reason}\n" }
}

fn refused_for(reasons: [Str]) -> CommandResult {
  CommandResult { exit_code: 1, stderr: reasons.map(reason => refused(reason).stderr).join("") }
}

fn rolled_back(counter: u32, minimum: u32) -> CommandResult {
  refused("the anti-rollback counter is {counter}, below the device's minimum of {minimum}")
}

fn wrong_tag() -> CommandResult {
  refused("the manifest's tag doesn't match, so it was changed or signed with another key")
}

fn body_changed() -> CommandResult {
  refused("the bytes after the manifest don't match the digest that it was signed with")
}

fn trouble(reason: Str) -> CommandResult {
  CommandResult { exit_code: 2, stderr: "bootscan: {reason}\n" }
}

fn bad_key() -> CommandResult {
  trouble("the key file has to hold 32 hex digits on one line")
}

test "an accepted image's sections are printed" with scenarios {
  table_text = """
    accepted: tag matches, counter 7, device minimum 5
    section    marker at  payload at  size
    loader    0x00000034  0x00000040     4
    kernel    0x00000050  0x0000005c    17
    config    0x0000006d  0x00000079     0
    recovery  0x00000079  0x00000085  1000

    """
  with_tool(() => {
    expect run_command("boot.img --key key --min-counter 5") == CommandResult { stdout: table_text }
  })
}

// Sizes are near powers of two, as those of pages, of real payloads and of the reader's chunks are.
type Part { kind: Kind, padding: u8, power: Power, extra: Extra }
type Power = Int where 0 <= it <= 16
type Extra = Int where -1 <= it <= 1

const written_kinds: List<(Text, Text)> = [
  ("loader", "<LOADER>"),
  ("kernel", "<KERNEL>"),
  ("config", "<CONFIG>"),
  ("recovery", "<RECOVR>"),
]

test "the table lists the sections that were written, and nothing else" (
  first: Part,
  others: List<Part>,
  counters: (u32, u32),
  key: SigningKey,
) with scenarios {
  (minimum, counter) = (min(counters.0, counters.1), max(counters.0, counters.1))
  var body = List<u8>(), absent = written_kinds.map(((name, _)) => name)
  var expected: List<Text> = [
    "accepted: tag matches, counter {counter}, device minimum {minimum}",
    "section marker at payload at size",
  ]

  for part in [first] + others {
    (name, marker) = written_kinds[Int(part.kind)]
    _ = absent.remove(absent.find(name) else continue)
    body.grow_by(part.padding, 0xff)
    (start, size) = (52 + body.size, (1 << part.power) + part.extra)
    body.extend(section(marker, "p".repeat(size)))
    expected.push("{name} 0x{start.hex(8)} 0x{(start + 12).hex(8)} {size}")
  }

  if not absent.is_empty() { expected.push("absent: {absent.join(", ")}") }
  with_tool(() => {
    write_file("key", codec.hex(key))
    write_file("boot.img", signed_image(counter, body, key))
    outcome = run_command("boot.img --key key --min-counter {minimum}")
    expect outcome.exit_code == 0 and outcome.stderr == ""
    expect outcome.stdout.lines().map(line => line.words().list().join(" ")) == expected
  })
}

test "the command accepts a counter that equals the minimum, and refuses the one below it" (
  counter: u32,
) with scenarios {
  with_tool(() => {
    write_file("boot.img", counter_image(counter))
    expect run_command("boot.img --key key --min-counter {counter}").exit_code == 0
    if counter.checked_add(1) is some(higher) {
      expect run_command("boot.img --key key --min-counter {higher}")
        == rolled_back(counter, higher)
    }
  })
}

test "an untrusted manifest is refused with its reason, and no table" with scenarios {
  with_tool(() => {
    expect scan("", minimum: 7) == refused("the image ends after 0 of the manifest's 52 bytes")
    expect scan("x".repeat(52), minimum: 7)
      == refused("it isn't a boot image, since it doesn't start with BOOTIMG1")
    expect scan(signed_image(7, section("<LOADER>", ""), key: [9; 16]), minimum: 7) == wrong_tag()
    expect run_command("boot.img --key key --min-counter 8") == rolled_back(7, 8)
  })
}

test "an unsound body is refused with its reason, and no table" with scenarios {
  with_tool(() => {
    var image = sample_image()
    expect scan(image[..52], minimum: 7) == refused("the image has no sections")
    expect scan(image[..0x5b], minimum: 7)
      == refused("the image ends inside the length of the kernel section at 0x00000050")
    expect scan(image[..0x60], minimum: 7) == refused(
      "the kernel section at 0x00000050 has a length of 17, but the image ends after 4 of those bytes"
    )
    expect scan(signed_image(7, section("<CONFIG>", "").repeat(2)), minimum: 7)
      == refused("the config section appears at 0x00000034 and again at 0x00000040")

    flip_bit(edit image, 0x100 * 8)
    expect scan(image, minimum: 7) == body_changed()
  })
}

test "standard input is read as the image only if it's named" with scenarios {
  with_tool(() => {
    accepted = scan(sample_image(), minimum: 7)
    options = "--key key --min-counter 7"
    expect run_command("/proc/thread-self/fd/0 {options}", input: sample_image()) == accepted
    expect run_command("/proc/thread-self/fd/00 {options}", input: sample_image())
      == trouble("can't read the image: no such file or folder")
  })
}

test "a missing file or a bad key isn't a verdict on the image" with scenarios {
  with_tool(() => {
    expect run_command("x --key key --min-counter 0")
      == trouble("can't read the image: no such file or folder")
    expect run_command("boot.img --key y --min-counter 0")
      == trouble("can't read the key file: no such file or folder")
    for contents in ["", "0001020304", "0".repeat(64)] {
      write_file("key", contents)
      expect run_command("boot.img --key key --min-counter 0") == bad_key()
    }
  })
}

test "a read or a write that fails isn't a verdict on the image" with scenarios {
  with_tool(() => {
    // This takes the reader several chunks.
    write_file("boot.img", signed_image(7, section("<KERNEL>", "k".repeat(20_000))))
    accepted = run_command("boot.img --key key --min-counter 7")
    expect accepted.exit_code == 0

    simulate(only: [:error], () => {
      outcome = run_command("boot.img --key key --min-counter 7")
      steps = ["read the key file", "read the image", "write the table"]
      expect outcome == accepted
        or steps.any(step => outcome == trouble("can't {step}: the system reported an error"))
    })
  })
}

test "a key that's typed in place of a file or an option isn't shown" with scenarios {
  digits = "000102030405060708090a0b0c0d0e0f"
  with_tool(() => {
    expect run_command("boot.img --key {digits} --min-counter 0")
      == trouble("can't read the key file: no such file or folder")
    expect run_command("{digits} --key key --min-counter 0")
      == trouble("can't read the image: no such file or folder")
    expect run_command("boot.img --key{digits} --min-counter 0")
      == trouble("argument 2 is an unknown option (see --help)")
  })
}

// The two keys differ in every digit. They start with the same kind of character, since the parser
// takes `-8` for a number and `-d` for a letter.
test "wherever a key is put on the command line, another would get the same message"
    with scenarios {
  keys = each(
    ["8f3a61c2d4e5079b1a2b3c4d5e6f7081", "307c95be13fa4628e9d7c0b5a1f83246"],
    ["af3a61c2d4e5079b1a2b3c4d5e6f7081", "d07c95be13fa4628e9d7c0b5a1f83246"],
  )
  prefix = each("", "-", "--", "-k", "-key", "--key", "--key=", "--key:", "--key ", "--help=", "0x")
  is_inserted = each(false, true)
  with_tool(() => {
    for at in 0..(if is_inserted { 6 } else { 5 }) {
      outcomes = keys.map(key => {
        var words: List<Text> = ["boot.img", "--key", "key", "--min-counter", "0"]
        if not is_inserted { _ = words.remove(at) }
        words.insert(at, "'{prefix}{key}'")
        run_command(words.join(" "))
      })

      expect outcomes[0] == outcomes[1]
      expect outcomes[0].exit_code == 2 and outcomes[0].stdout == ""
    }
  })
}

test "a mistyped or wrong key isn't shown, and nor is a key file that's given as the image" (
  key: SigningKey,
) with scenarios {
  with_tool(() => {
    digits = codec.hex(key)
    for mistyped in [digits[1..], "{digits}0", "g{digits[1..]}", "key={digits}"] {
      write_file("key", mistyped)
      expect scan(sample_image(), minimum: 7) == bad_key()
    }

    write_file("key", digits)
    expect scan(digits, minimum: 7) == refused("the image ends after 32 of the manifest's 52 bytes")

    var other = key
    flip_bit(edit other, 0)
    expect scan(signed_image(7, section("<LOADER>", ""), other), minimum: 7) == wrong_tag()
  })
}

test "the minimum has to be given once, and fit in 32 bits" with scenarios {
  option =
    each("", "--min-counter -1", "--min-counter 4294967296", "--min-counter 9 --min-counter 0")
  with_tool(() => {
    outcome = run_command("boot.img --key key {option}".trim())
    expect outcome.exit_code == 2 and outcome.stdout == ""
    expect outcome.stderr.lines()[0].contains("--min-counter")
  })
}

test "help exits with 0 only if nothing else was asked for" with scenarios {
  help = each("-h", "--help")
  with_tool(() => {
    alone = run_command(help)
    expect alone.exit_code == 0 and alone.stderr == ""
    expect alone.stdout.starts_with("usage: bootscan [options] IMAGE\n")
    expect alone.stdout.contains("Give --device, --min-counter or both.")

    // In the first of these, a script has passed on the name of an image.
    for others in [
      "{help} --key key --min-counter 8",
      "boot.img --key key --min-counter 8 {help}",
    ] {
      expect run_command(others)
        == trouble("--help can't be given with other arguments (see --help)")
    }
  })
}

test "a table that can't be written isn't a success" with scenarios {
  with_tool(() => {
    process = start_command("boot.img --key key --min-counter 0")
    process.close_output()
    expect process.wait_for_exit(1m) == 2
  })
}

test "an image that's one byte too large for its device is refused" with scenarios {
  board =
    "min-counter 7\nflash 151\nloader required\nkernel required max 39\nconfig optional align 8\n"
  with_tool(() => {
    expect scan(board_image(), device: board) == refused_for([
      "the kernel section's size is 40, which is 1 over its limit of 39",
      "the config payload is at 0x00000094, which isn't a multiple of 8",
      "the image's size is 152, which is 1 over the flash's 151",
    ])
  })
}

test "a required kernel whose marker is misspelled is absent" with scenarios {
  image = signed_image(7, concat([
    section("<LOADER>", "jump to <KERNEL>"),
    section("<KERNAL>", "vmlinuz"),
  ]))
  with_tool(() => {
    expect scan(image, device: "min-counter 7\nloader required\nkernel required\n")
      == refused("the kernel section is required, but absent")
  })
}

test "required and at guard against a broken section that passes for padding" with scenarios {
  // The recovery section's marker is misspelled, or loses its first byte to the loader.
  inner = section("<KERNEL>", "k")
  misspelled = concat([section("<LOADER>", "a"), section("<RECOVX>", inner)])
  clipped = concat(["<LOADER>", u32(2).le_bytes(), "a", section("<RECOVR>", inner)])
  image = signed_image(7, each(misspelled, clipped))
  start = "min-counter 7\nloader required\n"
  with_tool(() => {
    expect scan(image, device: "{start}kernel required\nrecovery optional\n").exit_code == 0
    expect scan(image, device: "{start}kernel required\nrecovery required\n")
      == refused("the recovery section is required, but absent")
    expect scan(image, device: "{start}kernel required at 0x4d\nrecovery optional\n")
      == refused("the kernel payload is at 0x00000059, but must be at 0x0000004d")
  })
}

test "every misfit gets a line of its own, in order" with scenarios {
  board = """
    flash 128
    config required
    kernel required align 16 max 32
    loader required at 0x40
    min-counter 0
    """
  with_tool(() => {
    expect scan(backward_image(), device: board) == refused_for([
      "the loader section is required, but empty",
      "the loader payload is at 0x00000086, but must be at 0x00000040",
      "the kernel section's size is 40, which is 8 over its limit of 32",
      "the kernel payload is at 0x00000052, which isn't a multiple of 16",
      "the config section is required, but absent",
      "the device has no place for the recovery section",
      "the image's size is 134, which is 6 over the flash's 128",
    ])
  })
}

test "an unsound image is refused for that alone, however badly it fits" with scenarios {
  with_tool(() => {
    expect scan(backward_image(), device: "min-counter 8\nloader required\n") == rolled_back(7, 8)
    expect scan(backward_image()[..52], device: "min-counter 7\nflash 1\n")
      == refused("the image has no sections")
    expect scan(concat([backward_image(), "."]), device: "min-counter 7\nflash 1\n")
      == body_changed()
  })
}

test "a bad device file is reported after the key is read, and before the image is" with scenarios {
  with_tool(() => {
    write_file(
      "board",
      "# Board D\nmin-counter 7\n\nkernel required max 32 M\nloader required align 3\n",
    )
    expect run_command("x --key y --device board")
      == trouble("can't read the key file: no such file or folder")
    expect run_command("x --key key --device board") == trouble(
      "line 4 of the device file is bad: a limit has to be max, at or align, and then a number"
    )
    expect scan("", device: "kernel required\n")
      == trouble("the device file has to give a min-counter")
  })
}

fn bad_ending(line_number: Int) -> CommandResult {
  trouble("line {line_number} of the device file is bad: only LF or CRLF may end a line")
}

test "a comment can't hide what an editor shows as the next line" with scenarios {
  with_tool(() => {
    start = "min-counter 7\nloader required\nkernel required\nconfig optional\n"
    expect scan(board_image(), device: "{start}# limit\rflash 96\n") == bad_ending(5)
    expect scan(board_image(), device: "{start}\n# the end\r") == bad_ending(6)

    board = "min-counter 7\r\nloader required # limit\u{2028}flash 96\r\nkernel required\r\nconfig maybe\r\n"
    expect scan(board_image(), device: board) == bad_ending(2)
  })
}

test "a comment may hold other characters that aren't ASCII, and end in CRLF" with scenarios {
  board = "# Board C — révision 2…\r\nloader required # fine\r\nkernel required # fine\r\n"
    + "config optional # fine\r\nflash 152\nmin-counter 7"
  with_tool(() => {
    expect scan(board_image(), device: board) == board_table(7, flash: 152)
  })
}

test "a device file may have 64 KiB, and no more" with scenarios {
  largest = "\nmin-counter 8".pad_start(65_536, '#')
  with_tool(() => {
    expect scan(board_image(), device: largest) == rolled_back(7, 8)
    expect scan(board_image(), device: "{largest}\n") == trouble("the device file is over 64 KiB")
  })
}

test "a key that's given as the device file, or as its name, isn't shown" (key: SigningKey)
    with scenarios {
  with_tool(() => {
    expect run_command("boot.img --key key --device {codec.hex(key)}")
      == trouble("can't read the device file: no such file or folder")
    expect scan(board_image(), device: codec.hex(key)) == trouble(
      "line 1 of the device file is bad: it has to start with min-counter, flash or a kind of section"
    )
  })
}

test "at least one of a device file and a minimum has to be given, and neither twice"
    with scenarios {
  with_tool(() => {
    write_file("board", "min-counter 7\nloader required\nkernel required\nconfig optional\n")
    write_file("boot.img", board_image())
    expect run_command("boot.img --key key --device board").exit_code == 0
    expect run_command("boot.img --key key --device board --device board")
      == trouble("--device was given twice (see --help)")
    expect run_command("boot.img --key key --device board --min-counter 7 --device board")
      == trouble("--device was given twice (see --help)")
    expect run_command("boot.img --key key --device board --min-counter 7 --min-counter 7")
      == trouble("--min-counter was given twice (see --help)")
    expect run_command("boot.img --key key")
      == trouble("at least one of --device and --min-counter is needed (see --help)")
  })
}

test "an image that fits is shown with the room that's left" with scenarios {
  board = """
    # Board C
    min-counter 5
    flash 1M

    loader required at 0x40 max 1K  # the boot ROM jumps here
    kernel required max 0x100 align 32
    config optional

    """
  with_tool(() => {
    expect scan(board_image(), device: board)
      == board_table(5, free: ["1008", "216", "-"], flash: 1_048_576)
  })
}

test "an image that meets every limit exactly is accepted" with scenarios {
  board = "recovery optional at 0x1000\r\nconfig\toptional\tmax 0 align 4\r\n"
    + "  kernel required at 96 max 40\r\nflash 152\r\nloader optional max 16\r\nmin-counter 0x7"
  with_tool(() => {
    expect scan(board_image(), device: board) == board_table(7, free: ["0", "0", "0"], flash: 152)
  })
}

test "a device file that fails to be read is never taken for a shorter one" with scenarios {
  with_tool(() => {
    // Only the last line refuses the image.
    slots = "loader optional\nkernel optional\nconfig optional\n"
    write_file("board", "min-counter 7\n{slots}{"\n".repeat(20_000)}flash 151\n")
    write_file("boot.img", board_image())
    simulate(only: [:error], () => {
      outcome = run_command("boot.img --key key --device board")
      steps = ["read the key file", "read the device file", "read the image"]
      expect outcome == refused("the image's size is 152, which is 1 over the flash's 151")
        or steps.any(step => outcome == trouble("can't {step}: the system reported an error"))
    })
  })
}

test "with both options, the higher minimum counts, and is in the heading or the refusal"
    with scenarios {
  plain = "loader required\nkernel required\nconfig optional\n"
  limited = """
    # Board C
    flash 1K
    loader required at 0x40 max 64
    kernel required max 0x100 align 32
    config optional

    """
  (lines, free, flash) =
    each<(Str, [Str; 3], Int?)>((plain, ["-", "-", "-"], none), (limited, ["48", "216", "-"], 1024))

  // Each row has the device file's minimum, the unit's, and the one that counts.
  met: [(u32, u32, u32)] = [(5, 4, 5), (5, 5, 5), (5, 6, 6), (5, 7, 7), (6, 5, 6), (7, 7, 7)]
  missed: [(u32, u32, u32)] = [(5, 8, 8), (9, 0, 9), (9, 7, 9), (9, 8, 9), (10, 8, 10), (8, 10, 10)]
  with_tool(() => {
    for (factory, unit, higher) in met {
      expect scan(board_image(), device: "min-counter {factory}\n{lines}", minimum: unit)
        == board_table(higher, free, flash)
    }

    for (factory, unit, higher) in missed {
      expect scan(board_image(), device: "min-counter {factory}\n{lines}", minimum: unit)
        == rolled_back(7, higher)
    }
  })
}

test "the minimum that's shown is the lowest counter that passes" (
  counter: u32,
  unit: u32,
  factory: u32,
) with scenarios {
  board = "min-counter {factory}\nkernel optional\n"
  (has_device, has_minimum) = each((false, true), (true, false), (true, true))
  device: [u8]? = if has_device { board.bytes } else { none }
  minimum: u32? = if has_minimum { unit } else { none }
  with_tool(() => {
    outcome = scan(counter_image(counter), device, minimum)

    // It's the last word of both the heading and the refusal.
    line = (outcome.stdout + outcome.stderr).lines()[0]
    shown = u32(line.words().last()?.to_int() else panic("no minimum was shown"))
    expect scan(counter_image(shown), device, minimum).exit_code == 0
    if shown > 0 {
      expect scan(counter_image(shown - 1), device, minimum) == rolled_back(shown - 1, shown)
    }
  })
}

test "a unit's minimum is checked after the tag, and before the sections and the fit"
    with scenarios {
  board = "min-counter 0\nflash 128\nloader required\nkernel required max 32\n"
  with_tool(() => {
    expect scan(signed_image(7, section("<LOADER>", ""), key: [9; 16]), device: board, minimum: 8)
      == wrong_tag()
    expect scan(backward_image()[..52], device: board, minimum: 8) == rolled_back(7, 8)
    expect scan(backward_image(), device: board, minimum: 0xffff_ffff)
      == rolled_back(7, 0xffff_ffff)
    expect scan(backward_image(), device: board, minimum: 7) == refused_for([
      "the loader section is required, but empty",
      "the kernel section's size is 40, which is 8 over its limit of 32",
      "the device has no place for the recovery section",
      "the image's size is 134, which is 6 over the flash's 128",
    ])
  })
}

test "a unit's minimum doesn't excuse a bad device file" with scenarios {
  no_counter = "loader required\nkernel required\nconfig optional\n"
  with_tool(() => {
    expect scan(board_image(), device: no_counter, minimum: 7)
      == trouble("the device file has to give a min-counter")
    expect scan(board_image(), device: "min-counter 0x100000000\n", minimum: 7)
      == trouble("line 1 of the device file is bad: the counter has to be below 2^32")
  })
}
