// Writes the table for an image that was accepted.
import unicode
import ./boot_image { Accepted }
import ./device { Device, Slot }
import ./sections { Kind, Section, show_offset }
import ./target { Target }

pub fn render(accepted: Accepted, image_size: Size, target: Target) -> Text {
  claim any unicode.format_table(rows, _) returned lines {
    is_table_of(rows, accepted.sections, target)
      and result
        == "accepted: tag matches, counter {accepted.counter}, device minimum {target.minimum}\n"
          + lines
          + absent_line(accepted.sections)
          + flash_line(image_size, target)
  }

  rows = table_rows(accepted.sections, target)
  var report =
    "accepted: tag matches, counter {accepted.counter}, device minimum {target.minimum}\n"
  report.add(unicode.format_table(rows, [:left, :right, :right, :right, :right]))
  report.add(absent_line(accepted.sections))
  report.add(flash_line(image_size, target))
  report
}

fn table_rows(found: [Section], target: Target) -> List<List<Text>> {
  claim is_table_of(result, found, target)

  var headings: List<Text> = ["section", "marker at", "payload at", "size"]
  if target.device is not none { headings.push("free") }
  [headings] + found.map(section => table_row(section, target))
}

fn table_row(section: Section, target: Target) -> List<Text> {
  claim is_row_of(result, section, target)

  var row: List<Text> = [
    section.kind.name,
    show_offset(section.start),
    show_offset(section.payload_start()),
    "{section.size}",
  ]

  if target.device is some(board) {
    row.push(
      if board.slot(section.kind)?.max is some(limit) { "{limit - section.size}" } else { "-" }
    )
  }

  row
}

fn flash_line(image_size: Size, target: Target) -> Text {
  claim result == match target.device {
    some(Device { flash: some(flash), .. }) => "flash: {image_size} of {flash} bytes used\n"
    else => ""
  }

  flash = target.device?.flash else return ""
  "flash: {image_size} of {flash} bytes used\n"
}

fn absent_line(found: [Section]) -> Text {
  claim result == match absent_kinds(found) {
    [] => ""
    absent => "absent: {absent.map(kind => kind.name).join(", ")}\n"
  }

  absent = absent_kinds(found)
  if absent.is_empty() { return "" }
  "absent: {absent.map(kind => kind.name).join(", ")}\n"
}

fn absent_kinds(found: [Section]) -> List<Kind> {
  claim every kind: Kind {
    result.has(kind) == every section in found { section.kind != kind }
  }

  Kind.all.filter(kind => not found.any(section => section.kind == kind))
}

// Whether the rows are the headings, and then one for each section, in order.
spec fn is_table_of(rows: [List<Text>], found: [Section], target: Target) -> Bool {
  rows.size == 1 + found.size
    and match target.device {
      some(_) => rows[0] == ["section", "marker at", "payload at", "size", "free"]
      none => rows[0] == ["section", "marker at", "payload at", "size"]
    }
    and every i, section in found { is_row_of(rows[1 + i], section, target) }
}

spec fn is_row_of(row: [Text], section: Section, target: Target) -> Bool {
  row.size == (if target.device is not none { 5 } else { 4 })
    and row[0] == section.kind.name
    and row[1] == "0x{section.start.hex(8)}"
    and row[2] == "0x{(section.start + 12).hex(8)}"
    and row[3] == "{section.size}"
    and if target.device is some(board) {
      match board.slot(section.kind) {
        some(Slot { max: some(limit), .. }) => row[4] == "{limit - section.size}"
        else => row[4] == "-"
      }
    }
}
