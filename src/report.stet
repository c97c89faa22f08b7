// Writes the table for an image that was accepted.
import unicode
import ./boot_image { Accepted }
import ./sections { Kind, show_offset }

pub fn render(accepted: Accepted, minimum: u32) -> Text {
  var rows: List<List<Text>> = [["section", "marker at", "payload at", "size"]]
  for section in accepted.sections {
    rows.push([
      section.kind.name,
      show_offset(section.start),
      show_offset(section.payload_start()),
      "{section.size}",
    ])
  }

  var report = "accepted: tag matches, counter {accepted.counter}, device minimum {minimum}\n"
  report.add(unicode.format_table(rows, [:left, :right, :right, :right]))

  absent = Kind.all.filter(kind => not accepted.sections.any(section => section.kind == kind))
  if not absent.is_empty() {
    report.add("absent: {absent.map(kind => kind.name).join(", ")}\n")
  }

  report
}
