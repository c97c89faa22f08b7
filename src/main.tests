// Helpers that run the whole command on a simulated machine. The tests that use them are in
// command/, with a file for each topic.
import system { FsError }
import server/scenarios { CommandResult, run_command, write_file }
import ./samples { section, signed_image }
import ./standard_error { Messages }

// The simulated machine's log is its standard error. The scripts in test/ try the real provider.
type ToLog {}

ToLog is StandardError {
  fn take_over(self) -> Messages fails FsError { :log }
}

fn main_with_log() -> u8 {
  with StandardError = ToLog {} { main() }
}

// Runs the scene on a machine that has the files `key` and `boot.img`, which is `sample_image`.
pub fn with_tool(scene: fn()) {
  image = sample_image()
  files: [(Str, [u8])] = [("key", "000102030405060708090a0b0c0d0e0f\r\n"), ("boot.img", image)]
  scenarios.run(main_with_log, autostart: false, files: files, scene)
}

// Checks the image with `--device` if a device file's text is given, and with `--min-counter` if a
// minimum is. With both, it also expects that their order makes no difference.
pub fn scan(image: [u8], device: [u8]? = none, minimum: u32? = none) -> CommandResult {
  write_file("other.img", image)
  var options = List<Text>()
  if device is some(text) {
    write_file("board", text)
    options.push("--device board")
  }

  if minimum is some(counter) { options.push("--min-counter {counter}") }
  outcome = run_command("other.img --key key {options.join(" ")}")
  if options.size == 2 {
    expect run_command("other.img --key key {options.reversed().join(" ")}") == outcome
  }

  outcome
}

pub fn sample_image() -> List<u8> {
  signed_image(7, concat([
    section("<LOADER>", "boot"),
    "............",
    section("<KERNEL>", section("<CONFIG>", "decoy")),
    section("<CONFIG>", ""),
    section("<RECOVR>", "r".repeat(1000)),
  ]))
}

pub fn counter_image(counter: u32) -> List<u8> { signed_image(counter, section("<KERNEL>", "")) }

// This has 134 bytes, with payloads at 0x40, 0x52 and 0x86.
pub fn backward_image() -> List<u8> {
  signed_image(7, concat([
    section("<RECOVR>", "rescue"),
    section("<KERNEL>", "k".repeat(40)),
    section("<LOADER>", ""),
  ]))
}

// This has 152 bytes, with payloads at 0x40, 0x60 and 0x94.
pub fn board_image() -> List<u8> {
  signed_image(7, concat([
    section("<LOADER>", "jump to <RECOVR>"),
    "....",
    section("<KERNEL>", "k".repeat(40)),
    section("<CONFIG>", ""),
    "....",
  ]))
}

// The outcome when `board_image` fits a device file. `free` has a cell for each section.
pub fn board_table(
  minimum: u32,
  free: [Str] = ["-", "-", "-"],
  flash: Int? = none,
) -> CommandResult {
  table_text = """
    accepted: tag matches, counter 7, device minimum {minimum}
    section   marker at  payload at  size  free
    loader   0x00000034  0x00000040    16  {free[0].pad_start(4)}
    kernel   0x00000054  0x00000060    40  {free[1].pad_start(4)}
    config   0x00000088  0x00000094     0  {free[2].pad_start(4)}
    absent: recovery

    """
  flash_line = if flash is some(size) { "flash: 152 of {size} bytes used\n" } else { "" }
  CommandResult { stdout: table_text + flash_line }
}

pub fn refused(reason: Str) -> CommandResult {
  CommandResult { exit_code: 1, stderr: "bootscan: refused: {reason}\n" }
}

pub fn refused_for(reasons: [Str]) -> CommandResult {
  CommandResult { exit_code: 1, stderr: reasons.map(reason => refused(reason).stderr).join("") }
}

pub fn rolled_back(counter: u32, minimum: u32) -> CommandResult {
  refused("the anti-rollback counter is {counter}, below the device's minimum of {minimum}")
}

pub fn wrong_tag() -> CommandResult {
  refused("the manifest's tag doesn't match, so it was changed or signed with another key")
}

pub fn body_changed() -> CommandResult {
  refused("the bytes after the manifest don't match the digest that it was signed with")
}

pub fn trouble(reason: Str) -> CommandResult {
  CommandResult { exit_code: 2, stderr: "bootscan: {reason}\n" }
}

pub fn bad_key() -> CommandResult {
  trouble("the key file has to hold 32 hex digits on one line")
}
