// The refusal of a sound image that doesn't fit its device.
import server/scenarios
import ../main { backward_image, board_image, refused, refused_for, scan, with_tool }
import ../samples { section, signed_image }

test "an image that's one byte too large for its device is refused" with scenarios {
  board =
    "min-counter 7\nflash 151\nloader required\nkernel required max 39\nconfig optional align 8\n"
  with_tool(() => {
    expect scan(board_image(), device: board) == refused_for([
      "the kernel section's size is 40, which is 1 over its limit of 39",
      "the config payload is at 0x00000094, which isn't a multiple of 8",
      "the image's size is 152, which is 1 over the flash's 151",
    ])
  })
}

test "every misfit gets a line of its own, in order" with scenarios {
  board = """
    flash 128
    config required
    kernel required align 16 max 32
    loader required at 0x40
    min-counter 0
    """
  with_tool(() => {
    expect scan(backward_image(), device: board) == refused_for([
      "the loader section is required, but empty",
      "the loader payload is at 0x00000086, but must be at 0x00000040",
      "the kernel section's size is 40, which is 8 over its limit of 32",
      "the kernel payload is at 0x00000052, which isn't a multiple of 16",
      "the config section is required, but absent",
      "the device has no place for the recovery section",
      "the image's size is 134, which is 6 over the flash's 128",
    ])
  })
}

test "a required kernel whose marker is misspelled is absent" with scenarios {
  image = signed_image(7, concat([
    section("<LOADER>", "jump to <KERNEL>"),
    section("<KERNAL>", "vmlinuz"),
  ]))
  with_tool(() => {
    expect scan(image, device: "min-counter 7\nloader required\nkernel required\n")
      == refused("the kernel section is required, but absent")
  })
}

test "required and at guard against a broken section that passes for padding" with scenarios {
  // The recovery section's marker is misspelled, or loses its first byte to the loader.
  inner = section("<KERNEL>", "k")
  misspelled = concat([section("<LOADER>", "a"), section("<RECOVX>", inner)])
  clipped = concat(["<LOADER>", u32(2).le_bytes(), "a", section("<RECOVR>", inner)])
  image = signed_image(7, each(misspelled, clipped))
  start = "min-counter 7\nloader required\n"
  with_tool(() => {
    expect scan(image, device: "{start}kernel required\nrecovery optional\n").exit_code == 0
    expect scan(image, device: "{start}kernel required\nrecovery required\n")
      == refused("the recovery section is required, but absent")
    expect scan(image, device: "{start}kernel required at 0x4d\nrecovery optional\n")
      == refused("the kernel payload is at 0x00000059, but must be at 0x0000004d")
  })
}
