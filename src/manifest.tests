import sha256
import ./samples { flip_bit, sample_key, signed_image }

test "a signed manifest reads back" (counter: u32, body: List<u8>, key: SigningKey) {
  expect check(signed_image(counter, body, key), key, 0)
    == Manifest { counter, body_digest: sha256.sha256(body)[..] }
}

test "the counter has to be at least the minimum" {
  edges: List<u32> = [0, 1, 255, 256, 0x7fff_ffff, 0x8000_0000, 0xffff_fffe, 0xffff_ffff]
  for position, counter in edges {
    image = signed_image(counter, "")
    for minimum in edges[..position + 1] {
      expect check(image, sample_key, minimum).counter == counter
    }

    for minimum in edges[position + 1..] {
      expect check(image, sample_key, minimum) fails :rolled_back(found, needed)
        and (found, needed) == (counter, minimum)
    }
  }
}

// Some flips lower the counter, and the tag is still the reason, since a forged counter means
// nothing.
test "a change to any bit of the manifest is refused" {
  for bit in 0..52 * 8 {
    var image = signed_image(7, "")
    flip_bit(edit image, bit)
    if bit < 8 * 8 {
      expect check(image, sample_key, 7) fails :wrong_magic
    } else {
      expect check(image, sample_key, 7) fails :wrong_tag
    }
  }
}

test "a key that's wrong in any bit is refused" {
  for bit in 0..16 * 8 {
    var key = sample_key
    flip_bit(edit key, bit)
    expect check(signed_image(7, ""), key, 0) fails :wrong_tag
  }
}

test "a manifest that's cut short anywhere is refused" {
  for kept in 0..52 {
    expect check(signed_image(7, "")[..kept], sample_key, 0) fails :too_short(found)
      and found == kept
  }
}
