// Finds the sections of a boot image. Each one is:
//
//   8 bytes   its kind's marker
//   4 bytes   the size of its payload, little-endian
//   the rest  the payload
//
// Any bytes that hold no marker may come before, between and after the sections.
import extra/multi_search

// No marker's end is the start of another, so padding can't join up with part of a real marker.
pub table Kind | marker: Str {
  loader       | "<LOADER>"
  kernel       | "<KERNEL>"
  config       | "<CONFIG>"
  recovery     | "<RECOVR>"
}

const marker_size = 8
const header_size = marker_size + 4

// `start` is the offset of the marker in the image, and `size` counts only the payload.
pub data Section { kind: Kind, start: Size, size: u32 }

pub fn Section.payload_start(self) -> Int { @start + header_size }

pub fn Section.end(self) -> Int { @payload_start() + @size }

pub type Malformed =
  | no_sections
  | cut_in_length(kind: Kind, start: Size)
  | cut_in_payload(section: Section, available: Size)
  | repeated(kind: Kind, first: Size, second: Size)

pub Malformed is Shown {
  fn text(self) -> Text {
    match self {
      :no_sections => "the image has no sections"
      :cut_in_length(kind, start) =>
        "the image ends inside the length of the {kind.name} section at {show_offset(start)}"
      :cut_in_payload(section, available) =>
        "the {section.kind.name} section at {show_offset(section.start)} has a length of "
          + "{section.size}, but the image ends after {available} of those bytes"
      :repeated(kind, first, second) =>
        "the {kind.name} section appears at {show_offset(first)} and again at {show_offset(second)}"
    }
  }
}

pub fn show_offset(offset: Int) -> Text { "0x{offset.hex(8)}" }

// Returns the sections that start at or after the offset `from`, in the order that they appear.
pub fn locate(image: [u8], from: Size) -> List<Section> fails Malformed {
  require from <= image.size

  searcher = marker_searcher()
  var sections = List<Section>(), resume_at = from
  while searcher.find(image, resume_at) is some(found) {
    section = read_section(image, Kind.all[found.index], found.start)
    if sections.first_where(earlier => earlier.kind == section.kind) is some(first) {
      fail :repeated(section.kind, first.start, section.start)
    }

    sections.push(section)
    resume_at = section.end()  // The payload is never searched, so a marker in it is just data.
  }

  if sections.is_empty() { fail :no_sections }
  sections
}

// A match's index is the position of its kind in `Kind.all`.
fn marker_searcher() -> multi_search.Searcher {
  markers = Kind.all.map(kind => kind.marker.bytes)
  multi_search.compile(markers, :first, ignore_case: false)
    else panic("four short markers always compile")
}

fn read_section(image: [u8], kind: Kind, start: Size) -> Section fails Malformed {
  size = image.le32(start + marker_size) else fail :cut_in_length(kind, start)
  section = Section { kind, start, size }
  available = image.size - section.payload_start()
  if size > available { fail :cut_in_payload(section, available) }
  section
}
