// Ties the grammar to `Device.fits`, so that the verdict is proved of the file's own lines.
part of device_file

import ../device { fills }
import ../sections { Section }

// An image passes the device's minimum and fits it exactly when it meets every line of the file.
pub proof fn fitting_meets_every_line(
  lines: [[u8]],
  board: Device,
  counter: u32,
  found: [Section],
  image_size: Size,
) {
  require describes(lines, board)

  claim (counter >= board.min_counter and board.fits(found, image_size))
    == meets_every_line(lines, counter, found, image_size)
}

spec fn meets_every_line(lines: [[u8]], counter: u32, found: [Section], image_size: Int) -> Bool {
  (every minimum: u32 {
    if says(lines, lines.size, :min_counter(minimum)) { counter >= minimum }
  })
    and (every flash: Limit {
      if says(lines, lines.size, :flash(flash)) { image_size <= flash }
    })
    and (every kind: Kind {
      every slot: Slot {
        if says(lines, lines.size, :slot(kind, slot)) { fills(slot, kind, found) }
      }
    })
    and every section in found {
      any slot: Slot { says(lines, lines.size, :slot(section.kind, slot)) }
    }
}
