import ./samples { flip_bit, sample_key, section, signed_image }
import ./sections { Kind }

fn sample_image() -> List<u8> {
  signed_image(7, concat([section("<LOADER>", "boot"), "..", section("<KERNEL>", "<CONFIG>"), "."]))
}

test "offsets count from the start of the image" {
  expect inspect(sample_image(), sample_key, 7) == Accepted {
    counter: 7,
    sections: [
      Section { kind: :loader, start: 52, size: 4 },
      Section { kind: :kernel, start: 70, size: 8 },
    ],
  }
}

type Part { kind: Kind, padding: u8, payload: List<Chunk> }
type Chunk = marker(Kind) | bytes(List<u8>)

test "a sound image is accepted, whatever its payloads hold" (
  first: Part,
  others: List<Part>,
  counter: u32,
  key: SigningKey,
) {
  var body = List<u8>(), expected = List<Section>()
  for part in [first] + others {
    if expected.any(earlier => earlier.kind == part.kind) { continue }
    payload = part.payload.flat_map(chunk => match chunk {
      :marker(kind) => concat([kind.marker])
      :bytes(bytes) => bytes
    })

    body.grow_by(part.padding, 0xff)
    expected.push(Section { kind: part.kind, start: 52 + body.size, size: u32(payload.size) })
    body.extend(section(part.kind.marker, payload))
  }

  expect inspect(signed_image(counter, body, key), key, counter)
    == Accepted { counter, sections: expected }
}

test "an image with any bit flipped is refused" {
  for bit in 0..sample_image().size * 8 {
    var image = sample_image()
    flip_bit(edit image, bit)
    expect inspect(image, sample_key, 0) fails _
  }
}

test "an image that's cut short or added to is refused" {
  image = sample_image()
  for kept in 0..image.size { expect inspect(image[..kept], sample_key, 0) fails _ }

  expect inspect(concat([image, "."]), sample_key, 0) fails :body_changed
  expect inspect(concat([image, section("<RECOVR>", "")]), sample_key, 0) fails :body_changed
}

test "a new manifest doesn't get an old kernel past the counter" {
  older = signed_image(3, section("<KERNEL>", "v3"))
  newer = signed_image(4, section("<KERNEL>", "v4"))
  expect inspect(older, sample_key, 4) fails :untrusted(:rolled_back(3, 4))
  expect inspect(concat([newer[..52], older[52..]]), sample_key, 4) fails :body_changed
}

test "a signature doesn't excuse a bad layout" {
  expect inspect(signed_image(1, ""), sample_key, 0) fails :malformed(:no_sections)
  twice = section("<CONFIG>", "a").repeat(2)
  expect inspect(signed_image(1, twice), sample_key, 0) fails :malformed(:repeated(:config, 52, 65))
}

test "of several faults, the first in NOTES.md's order is the reason" {
  twice = section("<CONFIG>", "a").repeat(2)
  var image = concat([signed_image(3, "another body")[..52], twice, "<KERNEL>"])
  expect inspect(image[..65], sample_key, 3) fails :body_changed
  expect inspect(image, sample_key, 3) fails :malformed(:repeated(:config, 52, 65))
  expect inspect(image, sample_key, 4) fails :untrusted(:rolled_back(3, 4))
  expect inspect(image, [9; 16], 4) fails :untrusted(:wrong_tag)

  flip_bit(edit image, 0)
  expect inspect(image, [9; 16], 4) fails :untrusted(:wrong_magic)
  expect inspect(image[..51], [9; 16], 4) fails :untrusted(:too_short(51))
}
