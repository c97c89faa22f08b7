// Which minimum the counter is checked against, and which one is shown.
import server/scenarios { run_command, write_file }
import ../main {
  backward_image, board_image, board_table, counter_image, refused_for, rolled_back, scan,
  with_tool, wrong_tag,
}
import ../samples { section, signed_image }

test "the command accepts a counter that equals the minimum, and refuses the one below it" (
  counter: u32,
) with scenarios {
  with_tool(() => {
    write_file("boot.img", counter_image(counter))
    expect run_command("boot.img --key key --min-counter {counter}").exit_code == 0
    if counter.checked_add(1) is some(higher) {
      expect run_command("boot.img --key key --min-counter {higher}")
        == rolled_back(counter, higher)
    }
  })
}

test "with both options, the higher minimum counts, and is in the heading or the refusal"
    with scenarios {
  plain = "loader required\nkernel required\nconfig optional\n"
  limited = """
    # Board C
    flash 1K
    loader required at 0x40 max 64
    kernel required max 0x100 align 32
    config optional

    """
  (lines, free, flash) =
    each<(Str, [Str; 3], Int?)>((plain, ["-", "-", "-"], none), (limited, ["48", "216", "-"], 1024))

  // Each row has the device file's minimum, the unit's, and the one that counts.
  met: [(u32, u32, u32)] = [(5, 4, 5), (5, 5, 5), (5, 6, 6), (5, 7, 7), (6, 5, 6), (7, 7, 7)]
  missed: [(u32, u32, u32)] = [(5, 8, 8), (9, 0, 9), (9, 7, 9), (9, 8, 9), (10, 8, 10), (8, 10, 10)]
  with_tool(() => {
    for (factory, unit, higher) in met {
      expect scan(board_image(), device: "min-counter {factory}\n{lines}", minimum: unit)
        == board_table(higher, free, flash)
    }

    for (factory, unit, higher) in missed {
      expect scan(board_image(), device: "min-counter {factory}\n{lines}", minimum: unit)
        == rolled_back(7, higher)
    }
  })
}

test "the minimum that's shown is the lowest counter that passes" (
  counter: u32,
  unit: u32,
  factory: u32,
) with scenarios {
  board = "min-counter {factory}\nkernel optional\n"
  (has_device, has_minimum) = each((false, true), (true, false), (true, true))
  device: [u8]? = if has_device { board.bytes } else { none }
  minimum: u32? = if has_minimum { unit } else { none }
  with_tool(() => {
    outcome = scan(counter_image(counter), device, minimum)

    // It's the last word of both the heading and the refusal.
    line = (outcome.stdout + outcome.stderr).lines()[0]
    shown = u32(line.words().last()?.to_int() else panic("no minimum was shown"))
    expect scan(counter_image(shown), device, minimum).exit_code == 0
    if shown > 0 {
      expect scan(counter_image(shown - 1), device, minimum) == rolled_back(shown - 1, shown)
    }
  })
}

test "a unit's minimum is checked after the tag, and before the sections and the fit"
    with scenarios {
  board = "min-counter 0\nflash 128\nloader required\nkernel required max 32\n"
  with_tool(() => {
    expect scan(signed_image(7, section("<LOADER>", ""), key: [9; 16]), device: board, minimum: 8)
      == wrong_tag()
    expect scan(backward_image()[..52], device: board, minimum: 8) == rolled_back(7, 8)
    expect scan(backward_image(), device: board, minimum: 0xffff_ffff)
      == rolled_back(7, 0xffff_ffff)
    expect scan(backward_image(), device: board, minimum: 7) == refused_for([
      "the loader section is required, but empty",
      "the kernel section's size is 40, which is 8 over its limit of 32",
      "the device has no place for the recovery section",
      "the image's size is 134, which is 6 over the flash's 128",
    ])
  })
}
