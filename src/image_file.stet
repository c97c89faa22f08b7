// Reads an image from a file or a pipe.
import io
import system
import ./manifest { SigningKey, Untrusted }

// The runtime denies this name for standard input, though it allows /dev/stdin.
const thread_input: Path = "/proc/thread-self/fd/0"

// Looks at the manifest first, so that a wrong file, such as a whole disk, is never loaded.
pub fn load(path: Path, key: SigningKey, minimum: u32) -> List<u8> fails Untrusted | io.Error {
  claim never uses files except [files.read]

  // The image is the whole file, from its first byte and with no limit on its size.
  claim before io.reader(file) { file == path }
  claim before io.stdin() { is_standard_input(path) }
  claim before io.Reader.read_all(input, limit) {
    is_reader_of(input.name, path)
      and input.position() == 0
      and input.end == system.no_limit
      and limit == system.no_limit
  }

  claim if succeeds { io.Reader.read_all returned result }

  // The rest is loaded only once the bytes at hand have shown a manifest that can be trusted.
  claim before io.Reader.fill(_, wanted) { wanted <= 52 }
  claim before io.Reader.read_all(input, _) { manifest.is_trusted(input.buffered(), key, minimum) }

  // The early look refuses only what a check of the whole file would, and for the same reason.
  claim every contents: List<u8> {
    if holds(path, contents) and fails Untrusted(reason) {
      manifest.is_first_fault(contents, key, minimum, reason)
    }
  }

  claim if fails io.Error(e) {
    io.reader failed e or io.Reader.fill failed e or io.Reader.read_all failed e
  }

  var input = if is_standard_input(path) { io.stdin() } else { io.reader(path) }
  _ = input.fill(manifest.size)
  _ = manifest.check(input.buffered(), key, minimum)
  input.read_all()
}

fn is_standard_input(path: Path) -> Bool { path.display() == thread_input.display() }

// Whether every read of what the path names has agreed with these bytes.
pub spec fn holds(path: Path, contents: [u8]) -> Bool {
  if is_standard_input(path) {
    every io.stdin() returned input { io.holds(input.name, contents) }
  } else {
    io.holds(path.display(), contents)
  }
}

spec fn is_reader_of(name: Str, path: Path) -> Bool {
  if is_standard_input(path) {
    any io.stdin() returned input { input.name == name }
  } else {
    name == path.display()
  }
}
