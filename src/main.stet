// bootscan IMAGE --key FILE --min-counter N
import cli
import io
import system { FsError }
import ./boot_image { Refusal }
import ./key_file { BadKey }
import ./manifest { SigningKey }
import ./report

const exit_refused: u8 = 1
const exit_trouble: u8 = 2

// Checks a boot image and prints its sections. Exits with 0 if the image is accepted, with 1 if
// it's refused, and with 2 if it couldn't be checked.
data Options {
  image: cli.File,
  key: cli.File,     // a file that holds the build machine's key, as 32 hex digits
  min_counter: u32,  // the lowest anti-rollback counter that the device accepts
}

Options is cli.Cli {
  image as "IMAGE", key as "--key FILE", min_counter as "--min-counter N"
}

// No case holds text, such as a file's name, since a key may have been typed in its place.
type Failure =
  | refused(Refusal)
  | bad_key(BadKey)
  | unreadable_image(FsError)
  | unwritten_table(FsError)

Failure is Shown {
  fn text(self) -> Text {
    match self {
      :refused(reason) => "refused: {reason}"
      :bad_key(reason) => "{reason}"
      :unreadable_image(reason) => "can't read the image: {reason}"
      :unwritten_table(reason) => "can't write the table: {reason}"
    }
  }
}

// These two write every message, and neither is given the key or a file's contents.
claim never uses Log except [report_failure, report_usage]

// Looks at the manifest first, so that a wrong file, such as a whole disk, is never loaded.
fn read_image(path: Path, key: SigningKey, minimum: u32) -> List<u8> {
  var input = io.reader(path)
  _ = input.fill(manifest.size)
  _ = manifest.check(input.buffered(), key, minimum) catch reason { fail Refusal.untrusted(reason) }
  input.read_all()
}

fn run(options: Options) fails Failure {
  claim if succeeds { io.write_stdout returned _ }

  // Nothing is printed until the image that was read has passed, with the user's key and minimum.
  claim before io.write_stdout(_) {
    any boot_image.inspect(inspected, used_key, minimum) returned _ {
      minimum == options.min_counter
        and (any key_file.load(path) returned loaded {
          path == options.key.path() and loaded == used_key
        })
        and (any read_image(path, _, _) returned bytes {
          path == options.image.path() and bytes == inspected
        })
    }
  }

  key = key_file.load(options.key.path()) catch reason { fail :bad_key(reason) }
  image = read_image(options.image.path(), key, options.min_counter) catch failure {
    fail match failure {
      Refusal(reason) => :refused(reason)
      io.Error(e) => :unreadable_image(e.reason)
    }
  }

  accepted = boot_image.inspect(image, key, options.min_counter) catch reason {
    fail :refused(reason)
  }

  io.write_stdout(report.render(accepted, options.min_counter)) catch e {
    fail :unwritten_table(e.reason)
  }
}

fn report_failure(failure: Failure) -> u8 {
  exit_code = if failure is :refused(_) { exit_refused } else { exit_trouble }
  io.report(exit_code, "bootscan: {system.unquoted_line("{failure}")}")
}

fn report_usage(e: cli.Error) -> u8 {
  if e.reason is not :unknown_option { return cli.report(e) }

  // The library would repeat the option, which may be `--key` and the key run together.
  position = e.position else panic("an unknown option has a position")
  cli.report(cli.invalid("bootscan", "argument {position + 1} is an unknown option"))
}

fn main() -> u8 {
  claim if result == 0 { run never failed }

  options = cli.read<Options>("bootscan", reject_repeats: true) catch e { return report_usage(e) }
  run(options) catch failure { return report_failure(failure) }
  0
}
