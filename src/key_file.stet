// Reads the build machine's key, from a file of 32 hex digits and at most one line ending.
import codec
import io
import system { FsError }
import ./manifest { SigningKey }

const max_file_size = 32 + "\r\n".size

// This holds nothing of the file, since a mistyped key is still mostly secret. Nor does it hold the
// file's name, which may be the key itself, given by mistake.
pub type BadKey = unreadable(FsError) | malformed

pub BadKey is Shown {
  fn text(self) -> Text {
    match self {
      :unreadable(reason) => "can't read the key file: {reason}"
      :malformed => "the key file has to hold 32 hex digits on one line"
    }
  }
}

pub fn load(path: Path) -> SigningKey fails BadKey {
  contents = io.read(path, max_file_size) catch e {
    fail if e.reason is :too_large { :malformed } else { :unreadable(e.reason) }
  }

  parse(contents) else fail :malformed
}

fn parse(contents: [u8]) -> SigningKey? {
  digits = contents.strip_suffix("\r\n") else contents.strip_suffix("\n") else contents
  bytes = try codec.from_hex(digits)
  if bytes.size != 16 { return none }

  var key = [u8(0); 16]
  key[..].copy_from(bytes)
  key
}
