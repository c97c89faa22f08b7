// Works out what an image is checked against, from --device and --min-counter.
import ./device { Device }
import ./device_file { BadDevice }
import ./options { Options }

// `minimum` is the one to check and to show. It isn't always the device's `min_counter`, which is
// only what the device file says: --min-counter may have raised it.
pub data Target { minimum: u32, device: Device? = none }

pub fn load_target(options: Options) -> Target fails BadDevice {
  if options.device is some(file) {
    board = device_file.load(file.path())
    minimum = max(board.min_counter, options.min_counter else board.min_counter)
    return Target { minimum, device: board }
  }

  Target { minimum: options.min_counter else panic("one of the two options is given") }
}

// Whether this has the device that was read from the options' file, if they name one, and the
// highest minimum that they give.
pub spec fn is_target(target: Target, options: Options) -> Bool {
  match options.device {
    some(file) => any device_file.load(path) returned board {
      path == file.path()
        and target.device == board
        and target.minimum == higher_minimum(options, board)
    }
    none => target.device is none and options.min_counter == target.minimum
  }
}

spec fn higher_minimum(options: Options, board: Device) -> u32 {
  if options.min_counter is some(given) and given > board.min_counter {
    given
  } else {
    board.min_counter
  }
}

// Whether this counter and all above it, but none below, reach each minimum that was given.
pub spec fn is_lowest_counter(lowest: u32, options: Options) -> Bool {
  every counter: u32 {
    (counter >= lowest)
      == ((if options.min_counter is some(given) { counter >= given })
        and every device_file.load(_) returned board { counter >= board.min_counter })
  }
}
