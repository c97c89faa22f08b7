// Writes the program's messages. Each `report_` function returns the exit code that goes with its
// message.
//
// Messages leave by three routes, because main takes over standard error partway through the run
// (see standard_error.stet):
// - Before that, `report_usage` has the cli library write the help, or log a command line's error.
// - If it fails, `report_no_stream` says so in the log, which still leads to standard error.
// - After it, the log leads to /dev/null, so `report_failure` writes to the stream that was kept.
import cli
import io
import system { FsError }
import ./failure { Failure }
import ./standard_error { Messages }

const exit_refused: u8 = 1
const exit_trouble: u8 = 2

pub fn report_usage(e: cli.Error) -> u8 {
  match e.reason {
    // Help exits with 0, which a script that meant to check an image would take for acceptance.
    :help if Env.args().size > 1 => report_invalid("--help can't be given with other arguments")

    // The library would repeat the option, which may be `--key` and the key run together.
    :unknown_option => {
      position = e.position else panic("an unknown option has a position")
      report_invalid("argument {position + 1} is an unknown option")
    }
    else => cli.report(e)
  }
}

fn report_invalid(message: LogLine) -> u8 { cli.report(cli.invalid("bootscan", message)) }

pub fn report_no_stream(reason: FsError) -> u8 {
  io.report(exit_trouble, "bootscan: can't open standard error: {reason}")
}

pub fn report_failure(messages: Messages, failure: Failure) -> u8 {
  claim Messages.write called  // No failure is silent.

  // Each of the failure's lines is written once, in order.
  claim Messages.write.calls.size == failure.lines().size
  claim before Messages.write(_, message) {
    Messages.write.calls.size < failure.lines().size
      and message == message_of(failure.lines()[Messages.write.calls.size])
  }

  for line in failure.lines() { messages.write(message_of(line)) }
  if failure is :refused(_) | :does_not_fit(_) { exit_refused } else { exit_trouble }
}

fn message_of(line: Str) -> Text { "bootscan: {line}" }
