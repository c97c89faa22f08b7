// Which device files are used, and which are turned down.
import server/scenarios { CommandResult }
import ../main { board_image, board_table, rolled_back, scan, trouble, with_tool }

fn bad_ending(line_number: Int) -> CommandResult {
  trouble("line {line_number} of the device file is bad: only LF or CRLF may end a line")
}

test "a comment can't hide what an editor shows as the next line" with scenarios {
  with_tool(() => {
    start = "min-counter 7\nloader required\nkernel required\nconfig optional\n"
    expect scan(board_image(), device: "{start}# limit\rflash 96\n") == bad_ending(5)
    expect scan(board_image(), device: "{start}\n# the end\r") == bad_ending(6)

    board = "min-counter 7\r\nloader required # limit\u{2028}flash 96\r\nkernel required\r\nconfig maybe\r\n"
    expect scan(board_image(), device: board) == bad_ending(2)
  })
}

test "a comment may hold other characters that aren't ASCII, and end in CRLF" with scenarios {
  board = "# Board C — révision 2…\r\nloader required # fine\r\nkernel required # fine\r\n"
    + "config optional # fine\r\nflash 152\nmin-counter 7"
  with_tool(() => {
    expect scan(board_image(), device: board) == board_table(7, flash: 152)
  })
}

test "a device file may have 64 KiB, and no more" with scenarios {
  largest = "\nmin-counter 8".pad_start(65_536, '#')
  with_tool(() => {
    expect scan(board_image(), device: largest) == rolled_back(7, 8)
    expect scan(board_image(), device: "{largest}\n") == trouble("the device file is over 64 KiB")
  })
}

test "a unit's minimum doesn't excuse a bad device file" with scenarios {
  no_counter = "loader required\nkernel required\nconfig optional\n"
  with_tool(() => {
    expect scan(board_image(), device: no_counter, minimum: 7)
      == trouble("the device file has to give a min-counter")
    expect scan(board_image(), device: "min-counter 0x100000000\n", minimum: 7)
      == trouble("line 1 of the device file is bad: the counter has to be below 2^32")
  })
}
