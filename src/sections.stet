// Finds the sections of a boot image. Each one is:
//
//   8 bytes   its kind's marker
//   4 bytes   the size of its payload, little-endian
//   the rest  the payload
//
// Any bytes that hold no marker may come before, between and after the sections.
import extra/multi_search

// No marker's end is the start of another, so padding can't join up with part of a real marker.
// `markers_never_overlap` and `padding_hides_no_section` prove that.
pub table Kind | marker: Str {
  loader       | "<LOADER>"
  kernel       | "<KERNEL>"
  config       | "<CONFIG>"
  recovery     | "<RECOVR>"
}

const marker_size = 8
const header_size = marker_size + 4

// `start` is the offset of the marker in the image, and `size` counts only the payload.
pub data Section { kind: Kind, start: Size, size: u32 }

pub fn Section.payload_start(self) -> Int {
  claim result == @start + 12

  @start + header_size
}

pub fn Section.end(self) -> Int {
  claim result == end_of(self)

  @payload_start() + @size
}

pub type Malformed =
  | no_sections
  | cut_in_length(kind: Kind, start: Size)
  | cut_in_payload(section: Section, available: Size)
  | repeated(kind: Kind, first: Size, second: Size)

pub Malformed is Shown {
  fn text(self) -> Text {
    match self {
      :no_sections => "the image has no sections"
      :cut_in_length(kind, start) =>
        "the image ends inside the length of the {kind.name} section at {show_offset(start)}"
      :cut_in_payload(section, available) =>
        "the {section.kind.name} section at {show_offset(section.start)} has a length of "
          + "{section.size}, but the image ends after {available} of those bytes"
      :repeated(kind, first, second) =>
        "the {kind.name} section appears at {show_offset(first)} and again at {show_offset(second)}"
    }
  }
}

pub fn show_offset(offset: Int) -> Text { "0x{offset.hex(8)}" }

// Returns the sections that start at or after the offset `from`, in the order that they appear.
pub fn locate(image: [u8], from: Size) -> List<Section> fails Malformed {
  require from <= image.size
  claim if succeeds { is_layout(image, from, result) }

  // An image that has a layout is never refused, and can't be read in two ways.
  claim every layout: List<Section> {
    if is_layout(image, from, layout) { succeeds and result == layout }
  }

  claim if fails reason { is_first_fault(image, from, reason) }

  var sections = List<Section>(), resume_at = from
  while next_marker(image, resume_at) is some((kind, start)) {
    invariant from <= resume_at <= image.size

    // What has been found is a layout of the bytes before `resume_at`.
    invariant every section in sections {
      from <= section.start and end_of(section) <= resume_at and is_declared(image, section)
    }

    invariant are_distinct(sections)  // A new section starts after all the others have ended.
    invariant covers_markers(image, from, resume_at, sections)

    // Any layout has to have a section at the next marker, so it agrees with this one so far.
    invariant resume_at == if sections.last() is some(last) { end_of(last) } else { from }
    invariant every layout: List<Section> {
      if is_layout(image, from, layout) { sections.is_prefix_of(layout) }
    }

    section = read_section(image, kind, start)
    if sections.first_where(earlier => earlier.kind == section.kind) is some(first) {
      fail :repeated(section.kind, first.start, section.start)
    }

    sections.push(section)
    resume_at = section.end()  // The payload is never searched, so a marker in it is just data.
  }

  if sections.is_empty() { fail :no_sections }
  sections
}

fn next_marker(image: [u8], from: Size) -> (Kind, Size)? {
  require from <= image.size
  claim if result is some((kind, start)) { from <= start and has_marker(image, start, kind) }
  claim every at in from..(if result is some((_, start)) { start } else { image.size }) {
    every kind: Kind { not has_marker(image, at, kind) }
  }

  found = try marker_searcher().find(image, from)
  (Kind.all[found.index], found.start)
}

// A match's index is the position of its kind in `Kind.all`.
fn marker_searcher() -> multi_search.Searcher {
  markers = Kind.all.map(kind => kind.marker.bytes)
  multi_search.compile(markers, :first, ignore_case: false)
    else panic("four short markers always compile")
}

fn read_section(image: [u8], kind: Kind, start: Size) -> Section fails Malformed {
  size = image.le32(start + marker_size) else fail :cut_in_length(kind, start)
  section = Section { kind, start, size }
  available = image.size - section.payload_start()
  if size > available { fail :cut_in_payload(section, available) }
  section
}

// No marker's end is the start of another, or of itself.
pub proof fn markers_never_overlap(image: [u8], first: Kind, second: Kind, at: Int, later: Int) {
  require has_marker(image, at, first) and has_marker(image, later, second) and at < later

  claim at + 8 <= later
}

// Padding can be any bytes that hold no whole marker, even if they end with part of one.
pub proof fn padding_hides_no_section(image: [u8], from: Size, written: List<Section>) {
  require written.size > 0 and are_distinct(written)
  require every section in written { from <= section.start and is_declared(image, section) }
  require padding_holds_no_marker(image, from, written)

  claim is_layout(image, from, written)
}

// Whether each marker has at least one byte in a section.
spec fn padding_holds_no_marker(image: [u8], from: Int, sections: [Section]) -> Bool {
  every at in from..image.size {
    every kind: Kind {
      if has_marker(image, at, kind) {
        any section in sections { section.start < at + 8 and at < end_of(section) }
      }
    }
  }
}

// Whether these are the sections of the image from the offset `from` on.
pub spec fn is_layout(image: [u8], from: Int, sections: [Section]) -> Bool {
  sections.size > 0
    and (every section in sections { from <= section.start and is_declared(image, section) })
    and are_distinct(sections)
    and covers_markers(image, from, image.size, sections)
}

// Whether the reason is true of the image, and all that comes before the place it names is sound.
pub spec fn is_first_fault(image: [u8], from: Int, reason: Malformed) -> Bool {
  match reason {
    :no_sections => every at in from..image.size {
      every kind: Kind { not has_marker(image, at, kind) }
    }
    :cut_in_length(kind, start) => has_marker(image, start, kind)
      and image.size < start + 12
      and any earlier: List<Section> { is_sound_until(image, from, start, earlier) }
    :cut_in_payload(section, available) => has_header(image, section)
      and available == image.size - (section.start + 12)
      and available < section.size
      and any earlier: List<Section> { is_sound_until(image, from, section.start, earlier) }
    :repeated(kind, first, second) => has_marker(image, second, kind)
      and second + 12 <= image.size
      and second + 12 + image.load_le32(second + 8) <= image.size
      and any earlier: List<Section> {
        is_sound_until(image, from, second, earlier)
          and any section in earlier { section.kind == kind and section.start == first }
      }
  }
}

// Whether these are all the sections in `from..to`, and nothing there is at fault.
spec fn is_sound_until(image: [u8], from: Int, to: Int, sections: [Section]) -> Bool {
  from <= to
    and (every section in sections {
      from <= section.start and end_of(section) <= to and is_declared(image, section)
    })
    and are_distinct(sections)
    and covers_markers(image, from, to, sections)
}

// Whether the image has this section's marker and length at its start, and all of its payload.
spec fn is_declared(image: [u8], section: Section) -> Bool {
  has_header(image, section) and end_of(section) <= image.size
}

spec fn has_header(image: [u8], section: Section) -> Bool {
  section.start + 12 <= image.size
    and has_marker(image, section.start, section.kind)
    and image.load_le32(section.start + 8) == section.size
}

// Whether each section ends before any later one starts, and differs from it in kind.
spec fn are_distinct(sections: [Section]) -> Bool {
  every later in 0..sections.size {
    every earlier in 0..later {
      end_of(sections[earlier]) <= sections[later].start
        and sections[earlier].kind != sections[later].kind
    }
  }
}

// Whether each marker that starts in `from..to` is part of one of the sections.
spec fn covers_markers(image: [u8], from: Int, to: Int, sections: [Section]) -> Bool {
  every at in from..to {
    every kind: Kind {
      if has_marker(image, at, kind) {
        any section in sections { section.start <= at < end_of(section) }
      }
    }
  }
}

spec fn has_marker(image: [u8], at: Int, kind: Kind) -> Bool {
  0 <= at <= image.size - 8 and image[at..at + 8] == kind.marker.bytes
}

spec fn end_of(section: Section) -> Int { section.start + 12 + section.size }
