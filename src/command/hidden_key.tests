// That no message shows the key. test/hidden_names.py tries that on the built program.
import codec
import server/scenarios { run_command, write_file }
import ../main { bad_key, board_image, refused, sample_image, scan, trouble, with_tool, wrong_tag }
import ../manifest { SigningKey }
import ../samples { flip_bit, section, signed_image }

test "a key that's typed in place of a file or an option isn't shown" with scenarios {
  digits = "000102030405060708090a0b0c0d0e0f"
  with_tool(() => {
    expect run_command("boot.img --key {digits} --min-counter 0")
      == trouble("can't read the key file: no such file or folder")
    expect run_command("{digits} --key key --min-counter 0")
      == trouble("can't read the image: no such file or folder")
    expect run_command("boot.img --key{digits} --min-counter 0")
      == trouble("argument 2 is an unknown option (see --help)")
  })
}

// The two keys differ in every digit. They start with the same kind of character, since the parser
// takes `-8` for a number and `-d` for a letter.
test "wherever a key is put on the command line, another would get the same message"
    with scenarios {
  keys = each(
    ["8f3a61c2d4e5079b1a2b3c4d5e6f7081", "307c95be13fa4628e9d7c0b5a1f83246"],
    ["af3a61c2d4e5079b1a2b3c4d5e6f7081", "d07c95be13fa4628e9d7c0b5a1f83246"],
  )
  prefix = each("", "-", "--", "-k", "-key", "--key", "--key=", "--key:", "--key ", "--help=", "0x")
  is_inserted = each(false, true)
  with_tool(() => {
    for at in 0..(if is_inserted { 6 } else { 5 }) {
      outcomes = keys.map(key => {
        var words: List<Text> = ["boot.img", "--key", "key", "--min-counter", "0"]
        if not is_inserted { _ = words.remove(at) }
        words.insert(at, "'{prefix}{key}'")
        run_command(words.join(" "))
      })

      expect outcomes[0] == outcomes[1]
      expect outcomes[0].exit_code == 2 and outcomes[0].stdout == ""
    }
  })
}

test "a mistyped or wrong key isn't shown, and nor is a key file that's given as the image" (
  key: SigningKey,
) with scenarios {
  with_tool(() => {
    digits = codec.hex(key)
    for mistyped in [digits[1..], "{digits}0", "g{digits[1..]}", "key={digits}"] {
      write_file("key", mistyped)
      expect scan(sample_image(), minimum: 7) == bad_key()
    }

    write_file("key", digits)
    expect scan(digits, minimum: 7) == refused("the image ends after 32 of the manifest's 52 bytes")

    var other = key
    flip_bit(edit other, 0)
    expect scan(signed_image(7, section("<LOADER>", ""), other), minimum: 7) == wrong_tag()
  })
}

test "a key that's given as the device file, or as its name, isn't shown" (key: SigningKey)
    with scenarios {
  with_tool(() => {
    expect run_command("boot.img --key key --device {codec.hex(key)}")
      == trouble("can't read the device file: no such file or folder")
    expect scan(board_image(), device: codec.hex(key)) == trouble(
      "line 1 of the device file is bad: it has to start with min-counter, flash or a kind of section"
    )
  })
}
