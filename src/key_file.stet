// Reads the build machine's key, from a file of 32 hex digits and at most one line ending.
import codec
import io
import ./manifest { SigningKey }

const max_file_size = 32 + "\r\n".size

// This holds nothing of the file, since a mistyped key is still mostly secret.
pub type BadKey {}

pub BadKey is Shown {
  fn text(self) -> Text { "the key file has to hold 32 hex digits on one line" }
}

pub fn load(path: Path) -> SigningKey {
  contents = io.read(path, max_file_size) catch io.Error { reason: :too_large, .. } {
    fail BadKey {}
  }

  parse(contents) else fail BadKey {}
}

fn parse(contents: [u8]) -> SigningKey? {
  digits = contents.strip_suffix("\r\n") else contents.strip_suffix("\n") else contents
  bytes = try codec.from_hex(digits)
  if bytes.size != 16 { return none }

  var key = [u8(0); 16]
  key[..].copy_from(bytes)
  key
}
