// Reads the build machine's key, from a file of 32 hex digits and at most one line ending.
import codec
import io
import system { FsError }
import ./manifest { SigningKey }

const max_file_size = 32 + "\r\n".size

// This holds nothing of the file, since a mistyped key is still mostly secret. Nor does it hold the
// file's name, which may be the key itself, given by mistake.
pub type BadKey = unreadable(FsError) | malformed

pub BadKey is Shown {
  fn text(self) -> Text {
    match self {
      :unreadable(reason) => "can't read the key file: {reason}"
      :malformed => "the key file has to hold 32 hex digits on one line"
    }
  }
}

pub fn load(path: Path) -> SigningKey fails BadKey {
  claim never uses files except [files.read]
  claim if succeeds {
    any io.read(file, _) returned contents { file == path and spells(contents, result) }
  }

  // A file that could be read is turned down only if it holds no key.
  claim if fails :unreadable(reason) {
    any io.read(file, _) failed e { file == path and e.reason == reason }
  }

  claim if fails :malformed {
    (any io.read(file, limit) failed e { file == path and limit >= 34 and e.reason is :too_large })
      or any io.read(file, _) returned contents { file == path and not is_key_line(contents) }
  }

  contents = io.read(path, max_file_size) catch e {
    fail if e.reason is :too_large { :malformed } else { :unreadable(e.reason) }
  }

  parse(contents) else fail :malformed
}

fn parse(contents: [u8]) -> SigningKey? {
  claim if result is some(key) { spells(contents, key) } else { not is_key_line(contents) }

  digits = contents.strip_suffix("\r\n") else contents.strip_suffix("\n") else contents
  bytes = try codec.from_hex(digits)
  if bytes.size != 16 { return none }

  var key = [u8(0); 16]
  key[..].copy_from(bytes)
  key
}

pub spec fn spells(contents: [u8], key: SigningKey) -> Bool {
  is_key_line(contents) and codec.hex_decoded(contents[..32]) is some(bytes) and bytes == key[..]
}

spec fn is_key_line(contents: [u8]) -> Bool {
  contents.size >= 32
    and codec.is_hex(contents[..32])
    and (contents.size == 32 or contents[32..] == "\n".bytes or contents[32..] == "\r\n".bytes)
}
