// bootscan IMAGE --key FILE [--device FILE] [--min-counter N]
import cli
import io
import ./boot_image
import ./device { Misfit }
import ./device_file
import ./failure { Failure }
import ./image_file
import ./key_file
import ./manifest { Untrusted }
import ./messages { report_failure, report_no_stream, report_usage }
import ./options { Options }
import ./report
import ./sections { Section }
import ./standard_error { StandardError }
import ./target { is_lowest_counter, is_target, load_target }

// Only these three write messages. `report_failure` is listed for the sake of the tests' log.
claim never uses Log except [report_usage, report_no_stream, report_failure]

// No other program is run. Taking over standard error counts as `programs` only because it's the
// Exec port that opens a standard stream. Writing a message to that stream doesn't count.
claim never uses programs except [StandardError.take_over]

// A message is about a failure that really happened, and its writer is never handed the key.
claim before report_usage(e) { cli.read<Options> failed e }
claim before report_failure(_, failure) { run failed failure }

// Only the three loaders read anything, and only `run` leads to them, so no message's writer can.
claim never uses files except [key_file.load, device_file.load, image_file.load]
claim never uses Stdin except [image_file.load]
claim never uses key_file.load except [run]
claim never uses device_file.load except [run]
claim never uses image_file.load except [run]

// No file is opened while the runtime could still repeat its name.
claim before run(_) { StandardError.take_over returned _ }

fn run(options: Options) fails Failure {
  claim if succeeds { has_accepted(options) }
  claim if fails failure { is_real(failure, options) }

  // Neither minimum can be used to get an old image past the other.
  claim if succeeds {
    every image_file.load(_, _, _) returned image {
      (if options.min_counter is some(given) { image.load_le32(8) >= given })
        and every device_file.load(_) returned board { image.load_le32(8) >= board.min_counter }
    }
  }

  // Whoever rebuilds an image with the minimum that they were shown gets past the counter's check.
  claim before report.render(_, _, target) { is_lowest_counter(target.minimum, options) }
  claim if fails :refused(:untrusted(:rolled_back(_, shown))) { is_lowest_counter(shown, options) }

  // Nothing is printed until the image that was read has passed, with the user's key and minimum.
  claim never uses Stdout except [io.write_stdout]
  claim before io.write_stdout(text) { is_table_for(text, options) }

  // A bad key is reported before a bad device file, and that before the image is opened.
  claim before device_file.load(_) { key_file.load returned _ }
  claim before image_file.load(_, _, _) { options.device is none or device_file.load returned _ }

  key = key_file.load(options.key.path()) catch reason { fail :bad_key(reason) }
  target = load_target(options) catch reason { fail :bad_device(reason) }
  minimum = target.minimum
  image = image_file.load(options.image.path(), key, minimum) catch failure {
    fail match failure {
      Untrusted(reason) => :refused(:untrusted(reason))
      io.Error(e) => :unreadable_image(e.reason)
    }
  }

  accepted = boot_image.inspect(image, key, minimum) catch reason { fail :refused(reason) }
  if target.device is some(board) {
    misfits = board.misfits(accepted.sections, image.size)
    if not misfits.is_empty() { fail :does_not_fit(misfits) }
  }

  io.write_stdout(report.render(accepted, image.size, target)) catch e {
    fail :unwritten_table(e.reason)
  }
}

fn main() -> u8 {
  // A flashing script looks only at the exit code.
  claim if result == 0 {
    was_only_asked_for_help() or any cli.read<Options> returned options { has_accepted(options) }
  }

  claim if result == 1 {
    any run failed failure { failure is :refused(_) | :does_not_fit(_) }
  }

  claim Exit.quit never called

  // A crash would leave the image with no verdict, and its message could show the key.
  claim never panics except [sections.marker_searcher, report_usage]

  // A valid command line is always run, and the exit code and the message tell how that ended.
  claim cli.read<Options> failed _ or StandardError.take_over failed _ or run called
  claim before run(given) {
    any cli.read<Options> returned options { options == given }
  }

  claim if run returned _ { result == 0 }
  claim every run failed failure {
    result == if failure is :refused(_) | :does_not_fit(_) { 1 } else { 2 }
  }

  claim after run failed failure { report_failure(_, failure) called }

  claim never uses Stdout except [run, cli.read, cli.report]

  options = cli.read<Options>("bootscan", reject_repeats: true, prints_help: false) catch e {
    return report_usage(e)
  }

  messages = StandardError.take_over() catch reason { return report_no_stream(reason) }
  run(options) catch failure { return report_failure(messages, failure) }
  0
}

spec fn was_only_asked_for_help() -> Bool {
  (any cli.read<Options> failed e { e.reason is :help })
    and any Env.args returned args { args.size <= 1 }
}

// Whether all that has been printed is the table of an image that passed.
spec fn has_accepted(options: Options) -> Bool {
  io.printed() is some(text) and is_table_for(text, options)
}

// Whether the image that the options name has passed with their key and minimum, and this text was
// rendered from its counter and all of its sections.
spec fn is_table_for(text: [u8], options: Options) -> Bool {
  any key_file.load(key_path) returned key {
    any image_file.load(image_path, _, _) returned image {
      any report.render(shown, image_size, target) returned rendered {
        key_path == options.key.path()
          and image_path == options.image.path()
          and is_target(target, options)
          and boot_image.is_authentic(image, key, target.minimum)
          and image_size == image.size
          and shown.counter == image.load_le32(8)
          and sections.is_layout(image, 52, shown.sections)
          and (if target.device is some(board) { board.fits(shown.sections, image.size) })
          and text == rendered.bytes
      }
    }
  }
}

// Whether the failure is true of the files that the options name.
spec fn is_real(failure: Failure, options: Options) -> Bool {
  match failure {
    :refused(reason) => any key_file.load(path) returned key {
      path == options.key.path() and any load_target(_) returned target {
        is_target(target, options) and every image: List<u8> {
          if is_in_file(image, options.image.path()) {
            not boot_image.is_sound(image, key, target.minimum)
              and boot_image.is_first_fault(image, key, target.minimum, reason)
          }
        }
      }
    }
    :does_not_fit(misfits) => are_misfits_of_sound_image(misfits, options)
    :bad_key(reason) => any key_file.load(path) failed problem {
      path == options.key.path() and problem == reason
    }
    :bad_device(reason) => any device_file.load(path) failed problem {
      options.device is some(file) and path == file.path() and problem == reason
    }
    :unreadable_image(reason) => any image_file.load(path, _, _) failed problem {
      path == options.image.path() and problem is io.Error(e) and e.reason == reason
    }
    :unwritten_table(reason) => any io.write_stdout(_) failed e { e.reason == reason }
  }
}

// Whether the image that the options name is sound but doesn't fit their device, and these are
// exactly its misfits.
spec fn are_misfits_of_sound_image(misfits: [Misfit], options: Options) -> Bool {
  any key_file.load(key_path) returned key {
    any load_target(_) returned target {
      any image_file.load(image_path, _, _) returned image {
        key_path == options.key.path()
          and image_path == options.image.path()
          and is_target(target, options)
          and boot_image.is_authentic(image, key, target.minimum)
          and target.device is some(board)
          and any layout: List<Section> {
            sections.is_layout(image, 52, layout)
              and not board.fits(layout, image.size)
              and board.lists_misfits(misfits, layout, image.size)
          }
      }
    }
  }
}

// Whether every read of the file has agreed with these bytes, as it does unless the file changes.
spec fn is_in_file(image: [u8], path: Path) -> Bool {
  image_file.holds(path, image)
    and every image_file.load(file, _, _) returned bytes { file != path or bytes == image }
}
