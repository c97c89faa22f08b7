import ./samples { section }

test "sections are found in any order, with or without padding" {
  image = concat([
    "..",
    section("<RECOVR>", "abc"),
    section("<CONFIG>", ""),
    "<KERNEL <kernel> <",
    section("<LOADER>", "d"),
    section("<KERNEL>", "ef"),
    "<CONFIG",
  ])
  expect locate(image, 0) == [
    Section { kind: :recovery, start: 2, size: 3 },
    Section { kind: :config, start: 17, size: 0 },
    Section { kind: :loader, start: 47, size: 1 },
    Section { kind: :kernel, start: 60, size: 2 },
  ]
}

test "whole sections inside a payload are ignored" {
  inner = concat([section("<KERNEL>", "k"), section("<LOADER>", "l")])
  image = concat([section("<LOADER>", inner), section("<KERNEL>", "real")])
  expect locate(image, 0) == [
    Section { kind: :loader, start: 0, size: 26 },
    Section { kind: :kernel, start: 38, size: 4 },
  ]
}

test "a marker that starts inside a payload and ends after it is ignored" {
  inside = each(1..8)
  image = concat([section("<LOADER>", "<KERNEL>"[..inside]), section("<KERNEL>"[inside..], "")])
  expect locate(image, 0) == [Section { kind: :loader, start: 0, size: u32(inside) }]
}

test "padding that ends with part of a marker doesn't hide the section after it" {
  (partial, kind, kept) = (each(Kind.all), each(Kind.all), each(1..8))
  image = concat([partial.marker.first_bytes(kept), section(kind.marker, "a")])
  expect locate(image, 0) == [Section { kind, start: kept, size: 1 }]
}

test "a marker that starts before the search does is ignored" {
  image = concat([section("<LOADER>", ""), section("<KERNEL>", "")])
  expect locate(image, each(1..=12)) == [Section { kind: :kernel, start: 12, size: 0 }]
}

test "a section that's cut short anywhere is refused" {
  image = section("<KERNEL>", "abc")
  whole = Section { kind: :kernel, start: 0, size: 3 }
  for size in 0..8 { expect locate(image[..size], 0) fails :no_sections }
  for size in 8..12 {
    expect locate(image[..size], 0) fails :cut_in_length(:kernel, 0)
  }

  for size in 12..15 {
    expect locate(image[..size], 0) fails :cut_in_payload(cut, left)
      and cut == whole
      and left == size - 12
  }

  expect locate(image, 0) == [whole]
}

test "the largest length doesn't wrap around" {
  image = concat(["<CONFIG>", u32.max_value().le_bytes(), "abc"])
  expect locate(image, 0) fails :cut_in_payload(Section { size: 0xffff_ffff, .. }, 3)
}

test "a second section of any kind is refused" {
  image = concat([section(each(Kind.all).marker, "a"), "."]).repeat(2)
  expect locate(image, 0) fails :repeated(_, 0, 14)
}

test "a second section that's also cut short is refused for being cut" {
  image = section("<CONFIG>", "ab").repeat(2)
  expect locate(image[..25], 0) fails :cut_in_length(:config, 14)
  expect locate(image[..27], 0) fails :cut_in_payload(Section { start: 14, .. }, 1)
}

const model_markers: List<(Text, Kind)> = [
  ("<LOADER>", :loader),
  ("<KERNEL>", :kernel),
  ("<CONFIG>", :config),
  ("<RECOVR>", :recovery),
]

// Follows SPEC.md one byte at a time, and fails at the first fault that it meets.
fn model(image: [u8]) -> List<Section> fails Malformed {
  var found = List<Section>(), at = 0
  while at < image.size {
    (_, kind) = model_markers.first_where(((marker, _)) => image[at..].starts_with(marker)) else {
      at += 1
      continue
    }

    if at + 12 > image.size { fail :cut_in_length(kind, at) }
    size = [0, 1, 2, 3].sum(i => Int(image[at + 8 + i]) << (8 * i))
    declared = Section { kind, start: at, size: u32(size) }
    if at + 12 + size > image.size { fail :cut_in_payload(declared, image.size - at - 12) }
    for other in found {
      if other.kind == kind { fail :repeated(kind, other.start, at) }
    }

    found.push(declared)
    at += 12 + size
  }

  if found.is_empty() { fail :no_sections }
  found
}

// A header's length is unrelated to what follows it, so payloads swallow and split later pieces.
type Piece = header(Kind, length: Small) | part_of_marker(Kind, Small) | padding(u8, count: Small)
type Small = Int where 0 <= it <= 40

test "agrees with a plain model" (pieces: List<Piece>, tail: Small) {
  var image = List<u8>()
  for piece in pieces {
    match piece {
      :header(kind, length) => image.extend(concat([kind.marker, u32(length).le_bytes()]))
      :part_of_marker(kind, size) => image.extend(kind.marker.first_bytes(size % 9))
      :padding(byte, count) => image.grow_by(count, byte)
    }
  }

  image.grow_by(tail, 0xff)
  expected = model(image) catch fault {
    expect locate(image, 0) fails reason and reason == fault
    return
  }

  expect locate(image, 0) == expected
}
