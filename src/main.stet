// bootscan IMAGE --key FILE [--device FILE] [--min-counter N]
part main_spec

import cli
import io
import ./boot_image
import ./device_file
import ./failure { Failure }
import ./image_file
import ./key_file
import ./manifest { Untrusted }
import ./messages { report_failure, report_no_stream, report_usage }
import ./options { Options }
import ./report
import ./standard_error { StandardError }
import ./target { is_lowest_counter, load_target }

// Only these three write messages. `report_failure` is listed for the sake of the tests' log.
claim never uses Log except [report_usage, report_no_stream, report_failure]

// No other program is run. Taking over standard error counts as `programs` only because it's the
// Exec port that opens a standard stream. Writing a message to that stream doesn't count.
claim never uses programs except [StandardError.take_over]

// These two are given only a failure that really happened, and never the key that was read.
claim before report_usage(e) { cli.read<Options> failed e }
claim before report_failure(_, failure) { run failed failure }

// Only the three loaders read anything, and only `run` leads to them, so no message's writer can.
claim never uses files except [key_file.load, device_file.load, image_file.load]
claim never uses Stdin except [image_file.load]
claim never uses key_file.load except [run]
claim never uses device_file.load except [run]
claim never uses image_file.load except [run]

// No file is opened while the runtime could still repeat its name.
claim before run(_) { StandardError.take_over returned _ }

fn run(options: Options) fails Failure {
  claim if succeeds { has_accepted(options) }
  claim if fails failure { is_real(failure, options) }

  // Neither minimum can be used to get an old image past the other.
  claim if succeeds {
    every image_file.load(_, _, _) returned image {
      (if options.min_counter is some(given) { image.load_le32(8) >= given })
        and every device_file.load(_) returned board { image.load_le32(8) >= board.min_counter }
    }
  }

  // Whoever rebuilds an image with the minimum that they were shown gets past the counter's check.
  claim before report.render(_, _, target) { is_lowest_counter(target.minimum, options) }
  claim if fails :refused(:untrusted(:rolled_back(_, shown))) { is_lowest_counter(shown, options) }

  // Nothing is printed until the image that was read has passed, with the user's key and minimum.
  claim never uses Stdout except [io.write_stdout]
  claim before io.write_stdout(text) { is_table_for(text, options) }

  // A bad key is reported before a bad device file, and that before the image is opened.
  claim before device_file.load(_) { key_file.load returned _ }
  claim before image_file.load(_, _, _) { options.device is none or device_file.load returned _ }

  key = key_file.load(options.key.path()) catch reason { fail :bad_key(reason) }
  target = load_target(options) catch reason { fail :bad_device(reason) }
  minimum = target.minimum
  image = image_file.load(options.image.path(), key, minimum) catch failure {
    fail match failure {
      Untrusted(reason) => :refused(:untrusted(reason))
      io.Error(e) => :unreadable_image(e.reason)
    }
  }

  accepted = boot_image.inspect(image, key, minimum) catch reason { fail :refused(reason) }
  if target.device is some(board) {
    misfits = board.misfits(accepted.sections, image.size)
    if not misfits.is_empty() { fail :does_not_fit(misfits) }
  }

  io.write_stdout(report.render(accepted, image.size, target)) catch e {
    fail :unwritten_table(e.reason)
  }
}

fn main() -> u8 {
  // A flashing script looks only at the exit code.
  claim if result == 0 {
    was_only_asked_for_help() or any cli.read<Options> returned options { has_accepted(options) }
  }

  claim if result == 1 {
    any run failed failure { failure is :refused(_) | :does_not_fit(_) }
  }

  claim Exit.quit never called

  // A crash would leave the image with no verdict, and its message could show the key.
  claim never panics except [sections.marker_searcher, report_usage]

  // A valid command line is always run, and the exit code and the message tell how that ended.
  claim cli.read<Options> failed _ or StandardError.take_over failed _ or run called
  claim before run(given) {
    any cli.read<Options> returned options { options == given }
  }

  claim if run returned _ { result == 0 }
  claim every run failed failure {
    result == if failure is :refused(_) | :does_not_fit(_) { 1 } else { 2 }
  }

  claim after run failed failure { report_failure(_, failure) called }

  claim never uses Stdout except [run, cli.read, cli.report]

  options = cli.read<Options>("bootscan", reject_repeats: true, prints_help: false) catch e {
    return report_usage(e)
  }

  messages = StandardError.take_over() catch reason { return report_no_stream(reason) }
  run(options) catch failure { return report_failure(messages, failure) }
  0
}
