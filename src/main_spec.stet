// What the claims in main.stet mean by an accepted image and by a real failure. None of this runs.
part of main

import ./device { Misfit }
import ./sections { Section }
import ./target { is_target }

spec fn was_only_asked_for_help() -> Bool {
  (any cli.read<Options> failed e { e.reason is :help })
    and any Env.args returned args { args.size <= 1 }
}

// Whether all that has been printed is the table of an image that passed.
spec fn has_accepted(options: Options) -> Bool {
  io.printed() is some(text) and is_table_for(text, options)
}

// Whether the image that the options name has passed with their key and minimum, and this text was
// rendered from its counter and all of its sections.
spec fn is_table_for(text: [u8], options: Options) -> Bool {
  any key_file.load(key_path) returned key {
    any image_file.load(image_path, _, _) returned image {
      any report.render(shown, image_size, target) returned rendered {
        key_path == options.key.path()
          and image_path == options.image.path()
          and is_target(target, options)
          and boot_image.is_authentic(image, key, target.minimum)
          and image_size == image.size
          and shown.counter == image.load_le32(8)
          and sections.is_layout(image, 52, shown.sections)
          and (if target.device is some(board) { board.fits(shown.sections, image.size) })
          and text == rendered.bytes
      }
    }
  }
}

// Whether the failure is true of the files that the options name.
spec fn is_real(failure: Failure, options: Options) -> Bool {
  match failure {
    :refused(reason) => any key_file.load(path) returned key {
      path == options.key.path() and any load_target(_) returned target {
        is_target(target, options) and every image: List<u8> {
          if is_in_file(image, options.image.path()) {
            not boot_image.is_sound(image, key, target.minimum)
              and boot_image.is_first_fault(image, key, target.minimum, reason)
          }
        }
      }
    }
    :does_not_fit(misfits) => are_misfits_of_sound_image(misfits, options)
    :bad_key(reason) => any key_file.load(path) failed problem {
      path == options.key.path() and problem == reason
    }
    :bad_device(reason) => any device_file.load(path) failed problem {
      options.device is some(file) and path == file.path() and problem == reason
    }
    :unreadable_image(reason) => any image_file.load(path, _, _) failed problem {
      path == options.image.path() and problem is io.Error(e) and e.reason == reason
    }
    :unwritten_table(reason) => any io.write_stdout(_) failed e { e.reason == reason }
  }
}

// Whether the image that the options name is sound but doesn't fit their device, and these are
// exactly its misfits.
spec fn are_misfits_of_sound_image(misfits: [Misfit], options: Options) -> Bool {
  any key_file.load(key_path) returned key {
    any load_target(_) returned target {
      any image_file.load(image_path, _, _) returned image {
        key_path == options.key.path()
          and image_path == options.image.path()
          and is_target(target, options)
          and boot_image.is_authentic(image, key, target.minimum)
          and target.device is some(board)
          and any layout: List<Section> {
            sections.is_layout(image, 52, layout)
              and not board.fits(layout, image.size)
              and board.lists_misfits(misfits, layout, image.size)
          }
      }
    }
  }
}

// Whether every read of the file has agreed with these bytes, as it does unless the file changes.
spec fn is_in_file(image: [u8], path: Path) -> Bool {
  image_file.reads_agree_with(path, image)
    and every image_file.load(file, _, _) returned bytes { file != path or bytes == image }
}
