// Reads an image from a file or a pipe.
import io
import system
import ./manifest { SigningKey, Untrusted }

// Looks at the manifest first, so that a wrong file, such as a whole disk, is never loaded.
pub fn load(path: Path, key: SigningKey, minimum: u32) -> List<u8> fails Untrusted | io.Error {
  claim never uses files except [files.read]

  // Only the named image is opened.
  claim never uses io.reader except [open]
  claim never uses io.stdin except [open]
  claim before open(file) { file == path }

  // The image is the whole file, from its first byte and with no limit on its size.
  claim before io.Reader.read_all(input, limit) {
    (any open(_) returned opened { opened.name == input.name })
      and input.position() == 0
      and input.end == system.no_limit
      and limit == system.no_limit
  }

  claim if succeeds { io.Reader.read_all returned result }

  // The rest is loaded only once the bytes at hand have shown a manifest that can be trusted.
  claim before io.Reader.fill(_, wanted) { wanted <= 52 }
  claim before io.Reader.read_all(input, _) { manifest.is_trusted(input.buffered(), key, minimum) }

  // The early look refuses only what a check of the whole file would, and for the same reason.
  claim every contents: List<u8> {
    if reads_agree_with(path, contents) and fails Untrusted(reason) {
      manifest.is_first_fault(contents, key, minimum, reason)
    }
  }

  claim if fails io.Error(e) {
    io.reader failed e or io.Reader.fill failed e or io.Reader.read_all failed e
  }

  var input = open(path)
  _ = input.fill(manifest.size)
  _ = manifest.check(input.buffered(), key, minimum)
  input.read_all()
}

// Whether every read of the image at this path has agreed with these bytes.
pub spec fn reads_agree_with(path: Path, contents: [u8]) -> Bool {
  every open(file) returned input { file != path or io.holds(input.name, contents) }
}

// Opens the image by its name, even if that's /dev/stdin, with one exception. The runtime can't
// tell where /proc/thread-self/fd/0 leads, and so denies it. That name can only mean standard
// input, which is read in its place.
fn open(path: Path) -> io.Reader fails io.Error {
  claim before io.stdin() { is_thread_fd_0(path) }
  claim before io.reader(file) { file == path }
  claim if succeeds {
    if is_thread_fd_0(path) {
      any io.stdin() returned input { input.name == result.name }
    } else {
      result.name == path.display()
    }
  }

  if is_thread_fd_0(path) { io.stdin() } else { io.reader(path) }
}

fn is_thread_fd_0(path: Path) -> Bool { path.display() == thread_fd_0.display() }

const thread_fd_0: Path = "/proc/thread-self/fd/0"
