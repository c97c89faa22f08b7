// The refusal of an image that isn't sound.
import server/scenarios { run_command }
import ../main {
  backward_image, body_changed, refused, rolled_back, sample_image, scan, with_tool, wrong_tag,
}
import ../samples { flip_bit, section, signed_image }

test "an untrusted manifest is refused with its reason, and no table" with scenarios {
  with_tool(() => {
    expect scan("", minimum: 7) == refused("the image ends after 0 of the manifest's 52 bytes")
    expect scan("x".repeat(52), minimum: 7)
      == refused("it isn't a boot image, since it doesn't start with BOOTIMG1")
    expect scan(signed_image(7, section("<LOADER>", ""), key: [9; 16]), minimum: 7) == wrong_tag()
    expect run_command("boot.img --key key --min-counter 8") == rolled_back(7, 8)
  })
}

test "an unsound body is refused with its reason, and no table" with scenarios {
  with_tool(() => {
    var image = sample_image()
    expect scan(image[..52], minimum: 7) == refused("the image has no sections")
    expect scan(image[..0x5b], minimum: 7)
      == refused("the image ends inside the length of the kernel section at 0x00000050")
    expect scan(image[..0x60], minimum: 7) == refused(
      "the kernel section at 0x00000050 has a length of 17, but the image ends after 4 of those bytes"
    )
    expect scan(signed_image(7, section("<CONFIG>", "").repeat(2)), minimum: 7)
      == refused("the config section appears at 0x00000034 and again at 0x00000040")

    flip_bit(edit image, 0x100 * 8)
    expect scan(image, minimum: 7) == body_changed()
  })
}

test "an unsound image is refused for that alone, however badly it fits" with scenarios {
  with_tool(() => {
    expect scan(backward_image(), device: "min-counter 8\nloader required\n") == rolled_back(7, 8)
    expect scan(backward_image()[..52], device: "min-counter 7\nflash 1\n")
      == refused("the image has no sections")
    expect scan(concat([backward_image(), "."]), device: "min-counter 7\nflash 1\n")
      == body_changed()
  })
}
