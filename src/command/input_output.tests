// Where the files are read from, in what order, and what happens when a read or a write fails.
import server/scenarios { run_command, start_command, write_file }
import ../main { bad_key, board_image, refused, sample_image, scan, trouble, with_tool }
import ../samples { section, signed_image }

test "standard input is read as the image only if it's named" with scenarios {
  with_tool(() => {
    accepted = scan(sample_image(), minimum: 7)
    options = "--key key --min-counter 7"
    expect run_command("/proc/thread-self/fd/0 {options}", input: sample_image()) == accepted
    expect run_command("/proc/thread-self/fd/00 {options}", input: sample_image())
      == trouble("can't read the image: no such file or folder")
  })
}

test "a missing file or a bad key isn't a verdict on the image" with scenarios {
  with_tool(() => {
    expect run_command("x --key key --min-counter 0")
      == trouble("can't read the image: no such file or folder")
    expect run_command("boot.img --key y --min-counter 0")
      == trouble("can't read the key file: no such file or folder")
    for contents in ["", "0001020304", "0".repeat(64)] {
      write_file("key", contents)
      expect run_command("boot.img --key key --min-counter 0") == bad_key()
    }
  })
}

test "a bad device file is reported after the key is read, and before the image is" with scenarios {
  with_tool(() => {
    write_file(
      "board",
      "# Board D\nmin-counter 7\n\nkernel required max 32 M\nloader required align 3\n",
    )
    expect run_command("x --key y --device board")
      == trouble("can't read the key file: no such file or folder")
    expect run_command("x --key key --device board") == trouble(
      "line 4 of the device file is bad: a limit has to be max, at or align, and then a number"
    )
    expect scan("", device: "kernel required\n")
      == trouble("the device file has to give a min-counter")

    write_file("key", "ee038bf704a2237513cb3219f366158\n")
    write_file("board", "kernel maybe\n")
    expect run_command("missing.img --key key --device board") == bad_key()
  })
}

test "a read or a write that fails isn't a verdict on the image" with scenarios {
  with_tool(() => {
    // This takes the reader several chunks.
    write_file("boot.img", signed_image(7, section("<KERNEL>", "k".repeat(20_000))))
    accepted = run_command("boot.img --key key --min-counter 7")
    expect accepted.exit_code == 0

    simulate(only: [:error], () => {
      outcome = run_command("boot.img --key key --min-counter 7")
      steps = ["read the key file", "read the image", "write the table"]
      expect outcome == accepted
        or steps.any(step => outcome == trouble("can't {step}: the system reported an error"))
    })
  })
}

test "a device file that fails to be read is never taken for a shorter one" with scenarios {
  with_tool(() => {
    // Only the last line refuses the image.
    slots = "loader optional\nkernel optional\nconfig optional\n"
    write_file("board", "min-counter 7\n{slots}{"\n".repeat(20_000)}flash 151\n")
    write_file("boot.img", board_image())
    simulate(only: [:error], () => {
      outcome = run_command("boot.img --key key --device board")
      steps = ["read the key file", "read the device file", "read the image"]
      expect outcome == refused("the image's size is 152, which is 1 over the flash's 151")
        or steps.any(step => outcome == trouble("can't {step}: the system reported an error"))
    })
  })
}

test "a table that can't be written isn't a success" with scenarios {
  with_tool(() => {
    process = start_command("boot.img --key key --min-counter 0")
    process.close_output()
    expect process.wait_for_exit(1m) == 2
  })
}
