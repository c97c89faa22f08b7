// The ways that checking an image can fail, and the words for each.
import system { FsError }
import ./boot_image { Refusal }
import ./device { Misfit }
import ./device_file { BadDevice }
import ./key_file { BadKey }

// No case holds text, such as a file's name, since a key may have been typed in its place.
pub type Failure =
  | refused(Refusal)
  | does_not_fit(Misfits)
  | bad_key(BadKey)
  | bad_device(BadDevice)
  | unreadable_image(FsError)
  | unwritten_table(FsError)

type Misfits = List<Misfit> where it.size > 0

pub fn Failure.lines(self) -> List<Text> {
  claim if self is :does_not_fit(misfits) {
    result.size == misfits.size and every i, misfit in misfits { result[i] == "refused: {misfit}" }
  }

  match self {
    :refused(reason) => ["refused: {reason}"]
    :does_not_fit(misfits) => misfits.map(misfit => "refused: {misfit}")
    :bad_key(reason) => ["{reason}"]
    :bad_device(reason) => ["{reason}"]
    :unreadable_image(reason) => ["can't read the image: {reason}"]
    :unwritten_table(reason) => ["can't write the table: {reason}"]
  }
}
