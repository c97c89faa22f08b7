// Checks the manifest at the start of a boot image. Its numbers are little-endian.
//
//   8 bytes   "BOOTIMG1"
//   4 bytes   the anti-rollback counter
//   32 bytes  the SHA-256 digest of the body, which is everything after the tag
//   8 bytes   the tag, which is the SipHash-2-4 of the 44 bytes above
import siphash

const magic = "BOOTIMG1"
const counter_at = 8
const digest_at = 12
const tag_at = 44
pub const size = 52

pub type SigningKey = [u8; 16]

// Only `check` makes one, so no other module can use a field that the tag hasn't vouched for.
pub type Manifest { pub readonly counter: u32, pub readonly body_digest: List<u8> }

// `wrong_tag` doesn't hold the right one, or a refusal would sign any manifest that it was shown.
pub type Untrusted =
  | too_short(image_size: Size)
  | wrong_magic
  | wrong_tag
  | rolled_back(counter: u32, minimum: u32)

pub Untrusted is Shown {
  fn text(self) -> Text {
    match self {
      :too_short(image_size) => "the image ends after {image_size} of the manifest's {size} bytes"
      :wrong_magic => "it isn't a boot image, since it doesn't start with {magic}"
      :wrong_tag => "the manifest's tag doesn't match, so it was changed or signed with another key"
      :rolled_back(counter, minimum) =>
        "the anti-rollback counter is {counter}, below the device's minimum of {minimum}"
    }
  }
}

// Returns the image's manifest, if it was signed with this key and its counter is high enough.
pub fn check(image: [u8], key: SigningKey, minimum: u32) -> Manifest fails Untrusted {
  claim succeeds == is_trusted(image, key, minimum)
  claim if succeeds {
    result.counter == image.load_le32(8) and result.body_digest == image[12..44]
  }

  claim if fails reason { is_first_fault(image, key, minimum, reason) }

  if image.size < size { fail :too_short(image.size) }
  if not image.starts_with(magic) { fail :wrong_magic }
  if siphash.siphash(key, image[..tag_at]) != image.load_le64(tag_at) { fail :wrong_tag }

  counter = image.load_le32(counter_at)
  if counter < minimum { fail :rolled_back(counter, minimum) }
  Manifest { counter, body_digest: image[digest_at..tag_at] }
}

// The offsets are written out again from here on, so that a slip in a constant fails the proof.
pub spec fn is_trusted(image: [u8], key: SigningKey, minimum: u32) -> Bool {
  is_signed(image, key) and image.load_le32(8) >= minimum
}

// Whether the reason is true of the image, and none that comes before it in `Untrusted` is.
pub spec fn is_first_fault(image: [u8], key: SigningKey, minimum: u32, reason: Untrusted) -> Bool {
  match reason {
    :too_short(image_size) => image_size == image.size and image.size < 52
    :wrong_magic => image.size >= 52 and not has_manifest(image)
    :wrong_tag => has_manifest(image) and not is_signed(image, key)
    :rolled_back(counter, needed) => is_signed(image, key)
      and counter == image.load_le32(8)
      and counter < needed
      and needed == minimum
  }
}

spec fn has_manifest(image: [u8]) -> Bool { image.size >= 52 and image[..8] == "BOOTIMG1".bytes }

pub spec fn is_signed(image: [u8], key: SigningKey) -> Bool {
  has_manifest(image) and image.load_le64(44) == siphash.siphash(key, image[..44])
}
