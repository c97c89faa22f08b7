// Describes a device, and finds the ways in which a sound image doesn't fit it.
import ./sections { Kind, Section, show_offset }

// A size or an offset, in bytes.
pub type Limit = Int where it >= 0
pub type Alignment = Int where it > 0

// What the device asks of one kind of section. `at` and `align` are about its payload's offset.
pub data Slot { is_required: Bool, max: Limit? = none, at: Limit? = none, align: Alignment? = none }

// `slots` is in the order of `Kind.all`, with none for a kind that has no place on the device.
pub data Device { min_counter: u32, flash: Limit?, slots: [Slot?; 4] }

pub fn Device.slot(self, kind: Kind) -> Slot? { @slots[Int(kind)] }

// What an image is checked against: a whole device, or only its minimum counter.
pub type Target = device(Device) | counter_only(u32)

pub fn Target.min_counter(self) -> u32 {
  match self {
    :device(device) => device.min_counter
    :counter_only(minimum) => minimum
  }
}

pub type Misfit =
  | no_place(Kind)
  | absent(Kind)
  | empty(Kind)
  | too_large(Kind, size: u32, max: Limit)
  | misplaced(Kind, offset: Int, at: Limit)
  | misaligned(Kind, offset: Int, align: Alignment)
  | over_flash(image_size: Size, flash: Limit)

pub Misfit is Shown {
  fn text(self) -> Text {
    match self {
      :no_place(kind) => "the device has no place for the {kind.name} section"
      :absent(kind) => "the {kind.name} section is required, but absent"
      :empty(kind) => "the {kind.name} section is required, but empty"
      :too_large(kind, size, limit) => "the {kind.name} section's size is {size}, which is {size - limit} over its limit of {limit}"
      :misplaced(kind, offset, at) =>
        "the {kind.name} payload is at {show_offset(offset)}, but must be at {show_offset(at)}"
      :misaligned(kind, offset, align) =>
        "the {kind.name} payload is at {show_offset(offset)}, which isn't a multiple of {align}"
      :over_flash(image_size, flash) =>
        "the image's size is {image_size}, which is {image_size - flash} over the flash's {flash}"
    }
  }
}

// Returns the misfits of an image that has these sections, by kind and with the flash last. The
// counter isn't among them, since it's checked with the manifest.
pub fn Device.misfits(self, found: [Section], image_size: Size) -> List<Misfit> {
  var misfits = List<Misfit>()
  for kind in Kind.all { misfits.append(@misfits_of(kind, found)) }
  if @flash is some(flash) and image_size > flash { misfits.push(:over_flash(image_size, flash)) }
  misfits
}

fn Device.misfits_of(self, kind: Kind, found: [Section]) -> List<Misfit> {
  section = found.first_where(each => each.kind == kind) else {
    return if @slot(kind) is some(slot) and slot.is_required { [:absent(kind)] } else { [] }
  }

  slot = @slot(kind) else return [:no_place(kind)]
  (size, offset) = (section.size, section.payload_start())

  var misfits = List<Misfit>()
  if slot.is_required and size == 0 { misfits.push(:empty(kind)) }
  if slot.max is some(limit) and size > limit { misfits.push(:too_large(kind, size, limit)) }
  if slot.at is some(at) and offset != at { misfits.push(:misplaced(kind, offset, at)) }
  if slot.align is some(align) and offset % align != 0 {
    misfits.push(:misaligned(kind, offset, align))
  }

  misfits
}
