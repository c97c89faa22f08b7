// The table that's printed for an accepted image.
import codec
import server/scenarios { CommandResult, run_command, write_file }
import ../main { board_image, board_table, scan, with_tool }
import ../manifest { SigningKey }
import ../samples { section, signed_image }
import ../sections { Kind }

test "an accepted image's sections are printed" with scenarios {
  table_text = """
    accepted: tag matches, counter 7, device minimum 5
    section    marker at  payload at  size
    loader    0x00000034  0x00000040     4
    kernel    0x00000050  0x0000005c    17
    config    0x0000006d  0x00000079     0
    recovery  0x00000079  0x00000085  1000

    """
  with_tool(() => {
    expect run_command("boot.img --key key --min-counter 5") == CommandResult { stdout: table_text }
  })
}

// Sizes are near powers of two, as those of pages, of real payloads and of the reader's chunks are.
type Part { kind: Kind, padding: u8, power: Power, extra: Extra }
type Power = Int where 0 <= it <= 16
type Extra = Int where -1 <= it <= 1

const written_kinds: List<(Text, Text)> = [
  ("loader", "<LOADER>"),
  ("kernel", "<KERNEL>"),
  ("config", "<CONFIG>"),
  ("recovery", "<RECOVR>"),
]

test "the table lists the sections that were written, and nothing else" (
  first: Part,
  others: List<Part>,
  counters: (u32, u32),
  key: SigningKey,
) with scenarios {
  (minimum, counter) = (min(counters.0, counters.1), max(counters.0, counters.1))
  var body = List<u8>(), absent = written_kinds.map(((name, _)) => name)
  var expected: List<Text> = [
    "accepted: tag matches, counter {counter}, device minimum {minimum}",
    "section marker at payload at size",
  ]

  for part in [first] + others {
    (name, marker) = written_kinds[Int(part.kind)]
    _ = absent.remove(absent.find(name) else continue)
    body.grow_by(part.padding, 0xff)
    (start, size) = (52 + body.size, (1 << part.power) + part.extra)
    body.extend(section(marker, "p".repeat(size)))
    expected.push("{name} 0x{start.hex(8)} 0x{(start + 12).hex(8)} {size}")
  }

  if not absent.is_empty() { expected.push("absent: {absent.join(", ")}") }
  with_tool(() => {
    write_file("key", codec.hex(key))
    write_file("boot.img", signed_image(counter, body, key))
    outcome = run_command("boot.img --key key --min-counter {minimum}")
    expect outcome.exit_code == 0 and outcome.stderr == ""
    expect outcome.stdout.lines().map(line => line.words().list().join(" ")) == expected
  })
}

test "an image that fits is shown with the room that's left" with scenarios {
  board = """
    # Board C
    min-counter 5
    flash 1M

    loader required at 0x40 max 1K  # the boot ROM jumps here
    kernel required max 0x100 align 32
    config optional

    """
  with_tool(() => {
    expect scan(board_image(), device: board)
      == board_table(5, free: ["1008", "216", "-"], flash: 1_048_576)
  })
}

test "an image that meets every limit exactly is accepted" with scenarios {
  board = "recovery optional at 0x1000\r\nconfig\toptional\tmax 0 align 4\r\n"
    + "  kernel required at 96 max 40\r\nflash 152\r\nloader optional max 16\r\nmin-counter 0x7"
  with_tool(() => {
    expect scan(board_image(), device: board) == board_table(7, free: ["0", "0", "0"], flash: 152)
  })
}
