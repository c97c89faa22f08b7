// The command line. The comments on `Options` and on its fields are the text of --help.
import cli

// Checks a boot image and prints its sections. Exits with 0 if the image is accepted, with 1 if
// it's refused, and with 2 if it couldn't be checked.
// Give --device, --min-counter or both. With both, the higher minimum counts, and the image
// still has to meet every line of the device file.
pub data Options {
  image: cli.File,
  key: cli.File,      // a file that holds the build machine's key, as 32 hex digits
  device: cli.File?,  // a file that gives the device's minimum counter, and what fits on it
  min_counter: u32?,  // the lowest anti-rollback counter that this unit accepts
}
  where device is not none or min_counter is not none,
    "at least one of --device and --min-counter is needed"

pub Options is cli.Cli {
  image as "IMAGE", key as "--key FILE", device as "--device FILE", min_counter as "--min-counter N"
}
