// Decides whether to accept a boot image, which is a manifest and then a body of sections.
import sha256
import ./manifest { SigningKey, Untrusted }
import ./sections { Malformed, Section }

pub data Accepted { counter: u32, sections: List<Section> }

pub type Refusal = untrusted(Untrusted) | malformed(Malformed) | body_changed

pub Refusal is Shown {
  fn text(self) -> Text {
    match self {
      :untrusted(reason) => "{reason}"
      :malformed(reason) => "{reason}"
      :body_changed => "the bytes after the manifest don't match the digest that it was signed with"
    }
  }
}

pub fn inspect(image: [u8], key: SigningKey, minimum: u32) -> Accepted fails Refusal {
  signed = manifest.check(image, key, minimum) catch reason { fail :untrusted(reason) }

  // This comes before the digest, so that the refusal of a truncated image says where it was cut.
  found = sections.locate(image, manifest.size) catch reason { fail :malformed(reason) }
  if sha256.sha256(image[manifest.size..])[..] != signed.body_digest { fail :body_changed }
  Accepted { counter: signed.counter, sections: found }
}
