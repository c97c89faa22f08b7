// The options that are needed or can't be repeated, and the help.
import server/scenarios { run_command, write_file }
import ../main { board_image, trouble, with_tool }

test "at least one of a device file and a minimum has to be given, and neither twice"
    with scenarios {
  with_tool(() => {
    write_file("board", "min-counter 7\nloader required\nkernel required\nconfig optional\n")
    write_file("boot.img", board_image())
    expect run_command("boot.img --key key --device board").exit_code == 0
    expect run_command("boot.img --key key --device board --device board")
      == trouble("--device was given twice (see --help)")
    expect run_command("boot.img --key key --device board --min-counter 7 --device board")
      == trouble("--device was given twice (see --help)")
    expect run_command("boot.img --key key --device board --min-counter 7 --min-counter 7")
      == trouble("--min-counter was given twice (see --help)")
    expect run_command("boot.img --key key")
      == trouble("at least one of --device and --min-counter is needed (see --help)")
  })
}

test "the minimum has to be given once, and fit in 32 bits" with scenarios {
  option =
    each("", "--min-counter -1", "--min-counter 4294967296", "--min-counter 9 --min-counter 0")
  with_tool(() => {
    outcome = run_command("boot.img --key key {option}".trim())
    expect outcome.exit_code == 2 and outcome.stdout == ""
    expect outcome.stderr.lines()[0].contains("--min-counter")
  })
}

test "help exits with 0 only if nothing else was asked for" with scenarios {
  help = each("-h", "--help")
  with_tool(() => {
    alone = run_command(help)
    expect alone.exit_code == 0 and alone.stderr == ""
    expect alone.stdout.starts_with("usage: bootscan [options] IMAGE\n")
    expect alone.stdout.contains("Give --device, --min-counter or both.")

    // In the first of these, a script has passed on the name of an image. In the last, the image
    // would have been accepted.
    for others in [
      "{help} --key key --min-counter 8",
      "boot.img --key key --min-counter 8 {help}",
      "boot.img --key key --min-counter 7 {help}",
    ] {
      expect run_command(others)
        == trouble("--help can't be given with other arguments (see --help)")
    }
  })
}
