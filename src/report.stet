// Writes the table for an image that was accepted.
import unicode
import ./boot_image { Accepted }
import ./sections { Kind, Section, show_offset }

pub fn render(accepted: Accepted, minimum: u32) -> Text {
  claim any unicode.format_table(rows, _) returned lines {
    is_table_of(rows, accepted.sections)
      and result
        == "accepted: tag matches, counter {accepted.counter}, device minimum {minimum}\n"
          + lines
          + absent_line(accepted.sections)
  }

  var report = "accepted: tag matches, counter {accepted.counter}, device minimum {minimum}\n"
  report.add(unicode.format_table(table_rows(accepted.sections), [:left, :right, :right, :right]))
  report.add(absent_line(accepted.sections))
  report
}

fn table_rows(found: [Section]) -> List<List<Text>> {
  claim is_table_of(result, found)

  var rows: List<List<Text>> = [["section", "marker at", "payload at", "size"]]
  for section in found {
    rows.push([
      section.kind.name,
      show_offset(section.start),
      show_offset(section.payload_start()),
      "{section.size}",
    ])
  }

  rows
}

fn absent_line(found: [Section]) -> Text {
  claim result == match absent_kinds(found) {
    [] => ""
    absent => "absent: {absent.map(kind => kind.name).join(", ")}\n"
  }

  absent = absent_kinds(found)
  if absent.is_empty() { return "" }
  "absent: {absent.map(kind => kind.name).join(", ")}\n"
}

fn absent_kinds(found: [Section]) -> List<Kind> {
  claim every kind: Kind {
    result.has(kind) == every section in found { section.kind != kind }
  }

  Kind.all.filter(kind => not found.any(section => section.kind == kind))
}

// Whether the rows are the headings, and then one for each section, in order.
spec fn is_table_of(rows: [List<Text>], found: [Section]) -> Bool {
  rows.size == 1 + found.size
    and rows[0] == ["section", "marker at", "payload at", "size"]
    and every i, section in found { is_row_of(rows[1 + i], section) }
}

spec fn is_row_of(row: [Text], section: Section) -> Bool {
  row.size == 4
    and row[0] == section.kind.name
    and row[1] == "0x{section.start.hex(8)}"
    and row[2] == "0x{(section.start + 12).hex(8)}"
    and row[3] == "{section.size}"
}
