import ./sections { Section }

test "the columns widen for the largest size, and for offsets past 4 GiB" {
  accepted = Accepted {
    counter: 0xffff_ffff,
    sections: [
      Section { kind: :recovery, start: 52, size: 0xffff_ffff },
      Section { kind: :loader, start: 0x1_0000_003f, size: 0 },
    ],
  }

  expect render(accepted, 0x1_0000_004b, Target { minimum: 0 }) == """
    accepted: tag matches, counter 4294967295, device minimum 0
    section     marker at   payload at        size
    recovery   0x00000034   0x00000040  4294967295
    loader    0x10000003f  0x10000004b           0
    absent: kernel, config

    """
}

test "the free column widens for the largest limit, and there's no flash line without a flash" {
  accepted = Accepted {
    counter: 1,
    sections: [
      Section { kind: :config, start: 52, size: 0 },
      Section { kind: :loader, start: 64, size: 7 },
    ],
  }

  slots: [Slot?; 4] = [
    Slot { is_required: true, max: Int.max_value() },
    none,
    Slot { is_required: false },
    none,
  ]
  device = Device { min_counter: 0, flash: none, slots }
  expect render(accepted, 83, Target { minimum: 0, device }) == """
    accepted: tag matches, counter 1, device minimum 0
    section   marker at  payload at  size                 free
    config   0x00000034  0x00000040     0                    -
    loader   0x00000040  0x0000004c     7  9223372036854775800
    absent: kernel, recovery

    """
}
