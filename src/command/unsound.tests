// The refusal of an image that isn't sound.
import server/scenarios { run_command, write_file }
import ../main {
  backward_image, board_image, body_changed, refused, rolled_back, sample_image, scan, with_tool,
  wrong_tag,
}
import ../samples { flip_bit, section, signed_image }

test "an untrusted manifest is refused with its reason, and no table" with scenarios {
  with_tool(() => {
    expect scan("", minimum: 7) == refused("the image ends after 0 of the manifest's 52 bytes")
    expect scan("x".repeat(52), minimum: 7)
      == refused("it isn't a boot image, since it doesn't start with BOOTIMG1")
    expect scan(signed_image(7, section("<LOADER>", ""), key: [9; 16]), minimum: 7) == wrong_tag()
    expect run_command("boot.img --key key --min-counter 8") == rolled_back(7, 8)
  })
}

test "an unsound body is refused with its reason, and no table" with scenarios {
  with_tool(() => {
    var image = sample_image()
    expect scan(image[..52], minimum: 7) == refused("the image has no sections")
    expect scan(image[..0x5b], minimum: 7)
      == refused("the image ends inside the length of the kernel section at 0x00000050")
    expect scan(image[..0x60], minimum: 7) == refused(
      "the kernel section at 0x00000050 has a length of 17, but the image ends after 4 of those bytes"
    )
    expect scan(signed_image(7, section("<CONFIG>", "").repeat(2)), minimum: 7)
      == refused("the config section appears at 0x00000034 and again at 0x00000040")

    flip_bit(edit image, 0x100 * 8)
    expect scan(image, minimum: 7) == body_changed()
  })
}

test "an image that's one byte short, or has a section added, is refused with the place"
    with scenarios {
  image = board_image()
  with_tool(() => {
    expect scan(image[..51], minimum: 7)
      == refused("the image ends after 51 of the manifest's 52 bytes")
    expect scan(image[..0x60 + 39], minimum: 7) == refused(
      "the kernel section at 0x00000054 has a length of 40, but the image ends after 39 of those bytes"
    )
    expect scan(concat([image, section("<KERNEL>", "")]), minimum: 7)
      == refused("the kernel section appears at 0x00000054 and again at 0x00000098")
  })
}

test "with the wrong key, a low counter isn't the reason" with scenarios {
  with_tool(() => {
    write_file("key", "ee038bf704a2237513cb3219f3661588\n")
    expect scan(board_image(), minimum: 8) == wrong_tag()
  })
}

test "an unsound image is refused for that alone, however badly it fits" with scenarios {
  with_tool(() => {
    expect scan(backward_image(), device: "min-counter 8\nloader required\n") == rolled_back(7, 8)
    expect scan(backward_image()[..52], device: "min-counter 7\nflash 1\n")
      == refused("the image has no sections")
    expect scan(concat([backward_image(), "."]), device: "min-counter 7\nflash 1\n")
      == body_changed()

    var changed = board_image()
    flip_bit(edit changed, 0x6b * 8)  // This is in the kernel's payload.
    expect scan(changed, device: "min-counter 7\nflash 100\nloader required\n") == body_changed()
  })
}
