// bootscan IMAGE --key FILE --min-counter N
import cli
import io
import system { FsError }
import ./boot_image { Refusal }
import ./image_file
import ./key_file { BadKey }
import ./manifest { Untrusted }
import ./report

const exit_refused: u8 = 1
const exit_trouble: u8 = 2

// Checks a boot image and prints its sections. Exits with 0 if the image is accepted, with 1 if
// it's refused, and with 2 if it couldn't be checked.
data Options {
  image: cli.File,
  key: cli.File,     // a file that holds the build machine's key, as 32 hex digits
  min_counter: u32,  // the lowest anti-rollback counter that the device accepts
}

Options is cli.Cli {
  image as "IMAGE", key as "--key FILE", min_counter as "--min-counter N"
}

// No case holds text, such as a file's name, since a key may have been typed in its place.
type Failure =
  | refused(Refusal)
  | bad_key(BadKey)
  | unreadable_image(FsError)
  | unwritten_table(FsError)

Failure is Shown {
  fn text(self) -> Text {
    match self {
      :refused(reason) => "refused: {reason}"
      :bad_key(reason) => "{reason}"
      :unreadable_image(reason) => "can't read the image: {reason}"
      :unwritten_table(reason) => "can't write the table: {reason}"
    }
  }
}

// These two write every message, and neither is given the key or a file's contents.
claim never uses Log except [report_failure, report_usage]

fn run(options: Options) fails Failure {
  claim if succeeds { io.write_stdout returned _ }

  // Nothing is printed until the image that was read has passed, with the user's key and minimum.
  claim before io.write_stdout(_) {
    any boot_image.inspect(inspected, used_key, minimum) returned _ {
      minimum == options.min_counter
        and (any key_file.load(path) returned loaded {
          path == options.key.path() and loaded == used_key
        })
        and (any image_file.load(path, _, _) returned bytes {
          path == options.image.path() and bytes == inspected
        })
    }
  }

  claim if fails failure { is_real(failure, options) }

  key = key_file.load(options.key.path()) catch reason { fail :bad_key(reason) }
  image = image_file.load(options.image.path(), key, options.min_counter) catch failure {
    fail match failure {
      Untrusted(reason) => :refused(:untrusted(reason))
      io.Error(e) => :unreadable_image(e.reason)
    }
  }

  accepted = boot_image.inspect(image, key, options.min_counter) catch reason {
    fail :refused(reason)
  }

  io.write_stdout(report.render(accepted, options.min_counter)) catch e {
    fail :unwritten_table(e.reason)
  }
}

fn report_failure(failure: Failure) -> u8 {
  exit_code = if failure is :refused(_) { exit_refused } else { exit_trouble }
  io.report(exit_code, "bootscan: {system.unquoted_line("{failure}")}")
}

fn report_usage(e: cli.Error) -> u8 {
  if e.reason is not :unknown_option { return cli.report(e) }

  // The library would repeat the option, which may be `--key` and the key run together.
  position = e.position else panic("an unknown option has a position")
  cli.report(cli.invalid("bootscan", "argument {position + 1} is an unknown option"))
}

fn main() -> u8 {
  claim if result == 0 { run never failed }

  options = cli.read<Options>("bootscan", reject_repeats: true) catch e { return report_usage(e) }
  run(options) catch failure { return report_failure(failure) }
  0
}

// Whether the failure is true of the files that the options name.
spec fn is_real(failure: Failure, options: Options) -> Bool {
  match failure {
    :refused(reason) => any key_file.load(path) returned key {
      path == options.key.path() and every image: List<u8> {
        if is_in_file(image, options.image.path()) {
          not boot_image.is_sound(image, key, options.min_counter)
            and boot_image.is_first_fault(image, key, options.min_counter, reason)
        }
      }
    }
    :bad_key(reason) => any key_file.load(path) failed problem {
      path == options.key.path() and problem == reason
    }
    :unreadable_image(reason) => any image_file.load(path, _, _) failed problem {
      path == options.image.path() and problem is io.Error(e) and e.reason == reason
    }
    :unwritten_table(reason) => any io.write_stdout(_) failed e { e.reason == reason }
  }
}

// Whether every read of the file has agreed with these bytes, as it does unless the file changes.
spec fn is_in_file(image: [u8], path: Path) -> Bool {
  io.holds(path.display(), image)
    and every image_file.load(file, _, _) returned bytes { file != path or bytes == image }
}
