import ./sections { Section }

test "the columns widen for the largest size, and for offsets past 4 GiB" {
  accepted = Accepted {
    counter: 0xffff_ffff,
    sections: [
      Section { kind: :recovery, start: 52, size: 0xffff_ffff },
      Section { kind: :loader, start: 0x1_0000_003f, size: 0 },
    ],
  }

  expect render(accepted, 0) == """
    accepted: tag matches, counter 4294967295, device minimum 0
    section     marker at   payload at        size
    recovery   0x00000034   0x00000040  4294967295
    loader    0x10000003f  0x10000004b           0
    absent: kernel, config

    """
}
