// Describes a device, and finds the ways in which a sound image doesn't fit it.
import ./sections { Kind, Section, show_offset }

// A size or an offset, in bytes.
pub type Limit = Int where it >= 0
pub type Alignment = Int where it > 0

// What the device asks of one kind of section. `at` and `align` are about its payload's offset.
pub data Slot { is_required: Bool, max: Limit? = none, at: Limit? = none, align: Alignment? = none }

// `slots` is in the order of `Kind.all`, with none for a kind that has no place on the device.
pub data Device { min_counter: u32, flash: Limit?, slots: [Slot?; 4] }

pub fn Device.slot(self, kind: Kind) -> Slot? { @slots[Int(kind)] }

pub type Misfit =
  | no_place(Kind)
  | absent(Kind)
  | empty(Kind)
  | too_large(Kind, size: u32, max: Limit)
  | misplaced(Kind, offset: Int, at: Limit)
  | misaligned(Kind, offset: Int, align: Alignment)
  | over_flash(image_size: Size, flash: Limit)

pub Misfit is Shown {
  fn text(self) -> Text {
    match self {
      :no_place(kind) => "the device has no place for the {kind.name} section"
      :absent(kind) => "the {kind.name} section is required, but absent"
      :empty(kind) => "the {kind.name} section is required, but empty"
      :too_large(kind, size, limit) => "the {kind.name} section's size is {size}, which is {size - limit} over its limit of {limit}"
      :misplaced(kind, offset, at) =>
        "the {kind.name} payload is at {show_offset(offset)}, but must be at {show_offset(at)}"
      :misaligned(kind, offset, align) =>
        "the {kind.name} payload is at {show_offset(offset)}, which isn't a multiple of {align}"
      :over_flash(image_size, flash) =>
        "the image's size is {image_size}, which is {image_size - flash} over the flash's {flash}"
    }
  }
}

// Returns the misfits of an image that has these sections, by kind and with the flash last. The
// counter isn't among them, since it's checked with the manifest.
pub fn Device.misfits(self, found: [Section], image_size: Size) -> List<Misfit> {
  proved require has_each_kind_once(found)
  claim result.is_empty() == @fits(found, image_size)
  claim @lists_misfits(result, found, image_size)

  var misfits = List<Misfit>()
  for done, kind in Kind.all {
    invariant misfits.is_empty()
      == every earlier: Kind { Int(earlier) >= done or @fits_kind(earlier, found) }
    invariant every misfit: Misfit {
      misfits.has(misfit) == (rank(misfit).0 < done and @is_misfit(misfit, found, image_size))
    }

    invariant are_in_order(misfits)

    misfits.append(@misfits_of(kind, found))
  }

  if @flash is some(flash) and image_size > flash { misfits.push(:over_flash(image_size, flash)) }
  misfits
}

fn Device.misfits_of(self, kind: Kind, found: [Section]) -> List<Misfit> {
  proved require has_each_kind_once(found)
  claim result.is_empty() == @fits_kind(kind, found)
  claim every misfit: Misfit {
    result.has(misfit) == (rank(misfit).0 == Int(kind) and @is_misfit(misfit, found, 0))
  }

  claim are_in_order(result)

  section = found.first_where(each => each.kind == kind) else {
    return if @slot(kind) is some(slot) and slot.is_required { [:absent(kind)] } else { [] }
  }

  slot = @slot(kind) else return [:no_place(kind)]
  (size, offset) = (section.size, section.payload_start())

  var misfits = List<Misfit>()
  if slot.is_required and size == 0 { misfits.push(:empty(kind)) }
  if slot.max is some(limit) and size > limit { misfits.push(:too_large(kind, size, limit)) }
  if slot.at is some(at) and offset != at { misfits.push(:misplaced(kind, offset, at)) }
  if slot.align is some(align) and offset % align != 0 {
    misfits.push(:misaligned(kind, offset, align))
  }

  misfits
}

// Whether an image of this size, with these sections, meets all that the device asks of it.
pub spec fn Device.fits(self, found: [Section], image_size: Int) -> Bool {
  (every kind: Kind { @fits_kind(kind, found) })
    and if @flash is some(flash) { image_size <= flash }
}

spec fn Device.fits_kind(self, kind: Kind, found: [Section]) -> Bool {
  match @slot(kind) {
    some(slot) => fills(slot, kind, found)
    none => every section in found { section.kind != kind }
  }
}

// Whether the image has what the slot asks for, of this kind.
pub spec fn fills(slot: Slot, kind: Kind, found: [Section]) -> Bool {
  (if slot.is_required {
    any section in found { section.kind == kind and section.size > 0 }
  })
    and every section in found {
      if section.kind == kind {
        (if slot.max is some(limit) { section.size <= limit })
          and (if slot.at is some(at) { section.start + 12 == at })
          and (if slot.align is some(align) { (section.start + 12) % align == 0 })
      }
    }
}

// Whether these are all of the image's misfits and no others, each once and in NOTES.md's order.
pub spec fn Device.lists_misfits(
  self,
  misfits: [Misfit],
  found: [Section],
  image_size: Int,
) -> Bool {
  (every misfit: Misfit { misfits.has(misfit) == @is_misfit(misfit, found, image_size) })
    and are_in_order(misfits)
}

// Whether the misfit is true of the image and the device, with the numbers that it gives.
spec fn Device.is_misfit(self, misfit: Misfit, found: [Section], image_size: Int) -> Bool {
  match misfit {
    :no_place(kind) => @slot(kind) is none and any section in found { section.kind == kind }
    :absent(kind) => @slot(kind) is some(slot)
      and slot.is_required
      and every section in found { section.kind != kind }
    :empty(kind) => @slot(kind) is some(slot)
      and slot.is_required
      and any section in found { section.kind == kind and section.size == 0 }
    :too_large(kind, size, limit) => @slot(kind) is some(slot)
      and slot.max == limit
      and size > limit
      and any section in found { section.kind == kind and section.size == size }
    :misplaced(kind, offset, at) => @slot(kind) is some(slot)
      and slot.at == at
      and offset != at
      and any section in found { section.kind == kind and section.start + 12 == offset }
    :misaligned(kind, offset, align) => @slot(kind) is some(slot)
      and slot.align == align
      and offset % align != 0
      and any section in found { section.kind == kind and section.start + 12 == offset }
    :over_flash(size, flash) => @flash == flash and size == image_size and size > flash
  }
}

spec fn are_in_order(misfits: [Misfit]) -> Bool {
  every later in 0..misfits.size {
    every earlier in 0..later { rank(misfits[earlier]) < rank(misfits[later]) }
  }
}

// The position of the misfit's kind, and then its own within that kind.
spec fn rank(misfit: Misfit) -> (Int, Int) {
  match misfit {
    :no_place(kind) => (Int(kind), 0)
    :absent(kind) => (Int(kind), 1)
    :empty(kind) => (Int(kind), 2)
    :too_large(kind, _, _) => (Int(kind), 3)
    :misplaced(kind, _, _) => (Int(kind), 4)
    :misaligned(kind, _, _) => (Int(kind), 5)
    :over_flash(_, _) => (4, 0)
  }
}

spec fn has_each_kind_once(found: [Section]) -> Bool {
  every later in 0..found.size {
    every earlier in 0..later { found[earlier].kind != found[later].kind }
  }
}
