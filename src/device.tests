const optional = Slot { is_required: false }
const required = Slot { is_required: true }

// The misfits of an image whose only section is a kernel, with its payload at 0x5c.
fn kernel_misfits(slot: Slot?, size: u32?) -> List<Text> {
  device = Device { min_counter: 0, flash: none, slots: [none, slot, none, none] }
  var found = List<Section>()
  if size is some(bytes) {
    found.push(Section { kind: :kernel, start: 0x50, size: bytes })
  }

  device.misfits(found, 200).map(misfit => "{misfit}")
}

test "a kind with no slot has no place, even if it's empty" {
  expect kernel_misfits(none, none) == []
  expect kernel_misfits(none, each(u32(0), 1)) == ["the device has no place for the kernel section"]
}

test "a required section has to be present and not empty" {
  expect kernel_misfits(required, none) == ["the kernel section is required, but absent"]
  expect kernel_misfits(required, 0) == ["the kernel section is required, but empty"]
  expect kernel_misfits(required, 1) == []
  expect kernel_misfits(optional, none) == []
  expect kernel_misfits(optional, 0) == []
}

test "a payload may be as large as its limit, and no larger" {
  expect kernel_misfits(Slot { ..optional, max: 32 }, 32) == []
  expect kernel_misfits(Slot { ..optional, max: 32 }, 40)
    == ["the kernel section's size is 40, which is 8 over its limit of 32"]
  expect kernel_misfits(Slot { ..optional, max: 0 }, 1)
    == ["the kernel section's size is 1, which is 1 over its limit of 0"]
  expect kernel_misfits(Slot { ..optional, max: 1 << 32 }, u32.max_value()) == []
}

test "it's the payload that has to be in place, and not the marker" {
  expect kernel_misfits(Slot { ..optional, at: 0x5c }, 1) == []
  expect kernel_misfits(Slot { ..optional, align: 4 }, 1) == []
  expect kernel_misfits(Slot { ..optional, at: 0x50 }, 1)
    == ["the kernel payload is at 0x0000005c, but must be at 0x00000050"]
  expect kernel_misfits(Slot { ..optional, at: Int.max_value() }, 1)
    == ["the kernel payload is at 0x0000005c, but must be at 0x7fffffffffffffff"]
  expect kernel_misfits(Slot { ..optional, align: 16 }, 1)
    == ["the kernel payload is at 0x0000005c, which isn't a multiple of 16"]
}

test "limits apply to an empty section, but not to an absent one" {
  expect kernel_misfits(Slot { ..optional, at: 0x60 }, none) == []
  expect kernel_misfits(Slot { ..required, at: 0x60 }, none)
    == ["the kernel section is required, but absent"]
  expect kernel_misfits(Slot { ..required, at: 0x60 }, 0) == [
    "the kernel section is required, but empty",
    "the kernel payload is at 0x0000005c, but must be at 0x00000060",
  ]
}

test "an image may fill the flash, and no more" {
  device = Device { min_counter: 0, flash: 96, slots: [optional; 4] }
  found = [Section { kind: :loader, start: 52, size: 1 }]
  expect device.misfits(found, 96) == []
  expect device.misfits(found, 99).map(misfit => "{misfit}")
    == ["the image's size is 99, which is 3 over the flash's 96"]
}

test "misfits go by kind and not by offset, with the flash last" {
  kernel = Slot { ..required, max: 1, align: 16 }
  device = Device { min_counter: 0, flash: 0, slots: [required, kernel, required, none] }
  found = [
    Section { kind: :recovery, start: 52, size: 0 },
    Section { kind: :kernel, start: 64, size: 2 },
    Section { kind: :loader, start: 78, size: 0 },
  ]

  expect device.misfits(found, 90) == [
    :empty(:loader),
    :too_large(:kernel, 2, 1),
    :misaligned(:kernel, 76, 16),
    :absent(:config),
    :no_place(:recovery),
    :over_flash(90, 0),
  ]
}
