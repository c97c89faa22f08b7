// bootscan IMAGE --key FILE --min-counter N
import cli
import io
import system
import ./boot_image { Refusal }
import ./key_file
import ./manifest { SigningKey }
import ./report

const exit_refused: u8 = 1
const exit_trouble: u8 = 2

// Checks a boot image and prints its sections. Exits with 0 if the image is accepted, with 1 if
// it's refused, and with 2 if it couldn't be checked.
data Options {
  image: cli.File,
  key: cli.File,     // a file that holds the build machine's key, as 32 hex digits
  min_counter: u32,  // the lowest anti-rollback counter that the device accepts
}

Options is cli.Cli {
  image as "IMAGE", key as "--key FILE", min_counter as "--min-counter N"
}

// Looks at the manifest first, so that a wrong file, such as a whole disk, is never loaded.
fn read_image(path: Path, key: SigningKey, minimum: u32) -> List<u8> {
  var input = io.reader(path)
  _ = input.fill(manifest.size)
  _ = manifest.check(input.buffered(), key, minimum) catch reason { fail Refusal.untrusted(reason) }
  input.read_all()
}

fn run(options: Options) {
  claim if succeeds { io.write_stdout returned _ }

  // Nothing is printed until the image that was read has passed, with the user's key and minimum.
  claim before io.write_stdout(_) {
    any boot_image.inspect(inspected, used_key, minimum) returned _ {
      minimum == options.min_counter
        and (any key_file.load(path) returned loaded {
          path == options.key.path() and loaded == used_key
        })
        and (any read_image(path, _, _) returned bytes {
          path == options.image.path() and bytes == inspected
        })
    }
  }

  key = key_file.load(options.key.path())
  image = read_image(options.image.path(), key, options.min_counter)
  accepted = boot_image.inspect(image, key, options.min_counter)
  io.write_stdout(report.render(accepted, options.min_counter))
}

fn stop(exit_code: u8, message: Str) -> u8 {
  io.report(exit_code, "bootscan: {system.unquoted_line(message)}")
}

fn main() -> u8 {
  claim if result == 0 { run never failed }

  options = cli.read<Options>("bootscan", reject_repeats: true) catch e { return cli.report(e) }
  run(options) catch failure {
    return match failure {
      Refusal(reason) => stop(exit_refused, "refused: {reason}")
      key_file.BadKey(reason) => stop(exit_trouble, "{reason}")
      io.Error(reason) => stop(exit_trouble, "{reason}")
    }
  }

  0
}
