// Decides whether to accept a boot image, which is a manifest and then a body of sections.
import sha256
import ./manifest { SigningKey, Untrusted }
import ./sections { Malformed, Section }

pub data Accepted { counter: u32, sections: List<Section> }

pub type Refusal = untrusted(Untrusted) | malformed(Malformed) | body_changed

pub Refusal is Shown {
  fn text(self) -> Text {
    match self {
      :untrusted(reason) => "{reason}"
      :malformed(reason) => "{reason}"
      :body_changed => "the bytes after the manifest don't match the digest that it was signed with"
    }
  }
}

pub fn inspect(image: [u8], key: SigningKey, minimum: u32) -> Accepted fails Refusal {
  claim if succeeds {
    is_authentic(image, key, minimum)
      and result.counter == image.load_le32(8)
      and sections.is_layout(image, 52, result.sections)
  }

  claim every layout: List<Section> {
    if is_authentic(image, key, minimum) and sections.is_layout(image, 52, layout) { succeeds }
  }

  // Whoever follows the table never reads outside the image, or takes one byte for two things.
  claim if succeeds {
    every i, one in result.sections {
      52 <= one.start < one.payload_start() <= one.end() <= image.size
        and every j, other in result.sections {
          i == j
            or (one.kind != other.kind and (one.end() <= other.start or other.end() <= one.start))
        }
    }
  }

  claim if fails reason { is_first_fault(image, key, minimum, reason) }
  claim never panics except [sections.marker_searcher]
  claim terminates

  signed = manifest.check(image, key, minimum) catch reason { fail :untrusted(reason) }

  // This comes before the digest, so that the refusal of a truncated image says where it was cut.
  found = sections.locate(image, manifest.size) catch reason { fail :malformed(reason) }
  if sha256.sha256(image[manifest.size..])[..] != signed.body_digest { fail :body_changed }
  Accepted { counter: signed.counter, sections: found }
}

// A verdict tells nothing of the key, or of the tag that it would give, except whether it matches.
pub proof fn verdict_hides_key(image: [u8], key: SigningKey, other: SigningKey, minimum: u32) {
  require manifest.is_signed(image, key) == manifest.is_signed(image, other)

  claim if inspect(image, key, minimum) fails reason { inspect(image, other, minimum) fails reason }
  claim if inspect(image, key, minimum) returns accepted {
    inspect(image, other, minimum) == accepted
  }
}

pub spec fn is_sound(image: [u8], key: SigningKey, minimum: u32) -> Bool {
  is_authentic(image, key, minimum)
    and any layout: List<Section> { sections.is_layout(image, 52, layout) }
}

// Whether the manifest can be trusted, and was signed for this body.
pub spec fn is_authentic(image: [u8], key: SigningKey, minimum: u32) -> Bool {
  manifest.is_trusted(image, key, minimum) and image[12..44] == sha256.sha256(image[52..])[..]
}

// Whether the reason is true of the image, and is its first fault in the order of NOTES.md.
pub spec fn is_first_fault(image: [u8], key: SigningKey, minimum: u32, reason: Refusal) -> Bool {
  match reason {
    :untrusted(fault) => manifest.is_first_fault(image, key, minimum, fault)
    :malformed(fault) =>
      manifest.is_trusted(image, key, minimum) and sections.is_first_fault(image, 52, fault)
    :body_changed => manifest.is_trusted(image, key, minimum)
      and not is_authentic(image, key, minimum)
      and any layout: List<Section> { sections.is_layout(image, 52, layout) }
  }
}
