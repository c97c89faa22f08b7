# bootscan

bootscan checks a boot image before it's flashed. It verifies the manifest's keyed tag, compares the anti-rollback counter with the device's minimum, and finds the loader, kernel, config and recovery sections. An image that passes those checks is *sound*. Given a device file, bootscan also checks that the image fits the device. Then it prints a table of the sections, or refuses the image and says why.

## Checking an image

You need the image, a file with the build machine's key, and a device file that describes the board. Run these commands from the top of this repository. They build the program as tmp/main, and make a key and a small signed image whose counter is 7.

    $ stet build
    $ echo 000102030405060708090a0b0c0d0e0f > tmp/key
    $ printf 'jump to <KERNEL>' > tmp/loader
    $ printf 'vmlinuz' > tmp/kernel
    $ python3 demo/make_image.py tmp/key 7 loader=tmp/loader kernel=tmp/kernel > tmp/boot.img

Now describe a device, and check the image against it.

    $ printf 'min-counter 7\nflash 128\nloader required\nkernel required max 32\n' > tmp/board
    $ tmp/main tmp/boot.img --key tmp/key --device tmp/board
    accepted: tag matches, counter 7, device minimum 7
    section   marker at  payload at  size  free
    loader   0x00000034  0x00000040    16     -
    kernel   0x00000050  0x0000005c     7    25
    absent: config, recovery
    flash: 99 of 128 bytes used

Offsets count from the start of the image, and a size is that of the payload, in bytes. The `free` column is the section's `max` less its size, and the last line appears if the device file gives `flash`. The `<KERNEL>` inside the loader's payload was ignored.

A sound image that doesn't fit is refused, with a line for every misfit.

    $ printf 'min-counter 7\nflash 96\nloader required\nkernel required align 16\n' > tmp/small-board
    $ tmp/main tmp/boot.img --key tmp/key --device tmp/small-board
    bootscan: refused: the kernel payload is at 0x0000005c, which isn't a multiple of 16
    bootscan: refused: the image's size is 99, which is 3 over the flash's 96

## Options

    bootscan IMAGE --key FILE [--device FILE] [--min-counter N]

You must give `--key`, and at least one of `--device` and `--min-counter`. Options may come in any order, but none may be given twice.

- `--key FILE` names the file that holds the build machine's key, as 32 hex digits on one line.
- `--device FILE` names the device file, which gives the board's minimum counter and says what fits on it.
- `--min-counter N` gives the lowest counter that one unit accepts. Without `--device`, the table has no `free` column or flash line.
- `--help` or `-h` prints the usage. With any other argument it's an error, so that a script can't take help for acceptance.

Updates in the field move a unit's minimum on, so give N beside the board's device file to check an image for one unit. The higher of N and the file's `min-counter` is then the minimum, in the table's heading and in a refusal, and the file's other lines still apply. N never lowers the file's minimum, and a lower N is no error.

    $ tmp/main tmp/boot.img --key tmp/key --device tmp/board --min-counter 8
    bootscan: refused: the anti-rollback counter is 7, below the device's minimum of 8

## Exit codes

| Code | Meaning |
|-:|-|
| 0 | The image was accepted and its table was written, or you asked only for help. |
| 1 | The image was refused. |
| 2 | The image couldn't be checked, or its table couldn't be written. |
| 102 | Memory ran out. |

Only the table and the help go to standard output. Every message goes to standard error.

## The device file

    # Board C
    min-counter 7
    flash 64M
    loader required at 0x40 max 64K
    kernel required max 32M align 4K
    config optional

- `min-counter N` must be there. It's the minimum that the board's units leave the factory with, and no image below it is accepted.
- `flash N` limits the whole image's size, with its manifest and padding.
- A kind's line says `required` (present and not empty) or `optional`. Limits may follow, in any order and each at most once, and they apply whenever the section is present:
  - `max N` is the largest payload.
  - `at N` is the offset where the payload must start.
  - `align N`, a power of two, must divide that offset. It can't be given with `at`.
- A kind with no line has no place on the device.

Lines come in any order, and no two may start with the same word. Spaces or tabs separate words, `#` starts a comment, and blank lines are fine. A number is hex after `0x`, or decimal, which may end in `K` (1024) or `M` (1048576). The counter must be below 2^32, and the other numbers below 2^63.

Only LF or CRLF may end a line, and the last line needs neither. An editor may also break a line at a CR that no LF follows, or at U+2028 or U+2029, so a line that holds one of those is bad, even in a comment. A comment may hold any other bytes.

If the file is unreadable, is over 64 KiB or breaks these rules, the program exits with 2. The message gives the number of the first bad line, but never the file's name or its text.

## The layout

Numbers are unsigned and little-endian. An image starts with its manifest:

| Offset | Bytes | Holds |
|-:|-:|-|
| 0 | 8 | `BOOTIMG1` |
| 8 | 4 | the anti-rollback counter |
| 12 | 32 | the SHA-256 digest of the body, which is all of the image from offset 52 on |
| 44 | 8 | the tag: SipHash-2-4 of the 44 bytes above, under the key |

The body has one to four sections, in any order, with each kind at most once. A section is an 8-byte marker (`<LOADER>`, `<KERNEL>`, `<CONFIG>` or `<RECOVR>`), a 4-byte length, and that many bytes of payload, which may be none. Padding may come before, between and after sections. It needs no alignment, and can be any bytes that hold no marker.

## Limits and warnings

**The tag is a modest protection.** SipHash gives 64 bits, which its library's documentation calls too few for signing. No cryptographer has read the library's SipHash or its SHA-256. Whoever can check an image can also sign one, since both take the same key.

**The verdict is on the bytes that were read,** so flash from a file that nothing else can write to.

**Without a device file, the fit isn't checked.** With `--min-counter` alone, a signed image passes even if it has no loader, or a kernel that's too big.

**A section that was built wrongly and then signed can pass for padding.** That happens if its marker is misspelled, or is clipped because the length of the section before it is too large. It's then absent, and a section inside its payload is taken for a real one. A device file guards against that: `required` refuses an image whose section is absent, and `at` refuses one whose section isn't where it belongs.

**A device file that was cut short is used if what's left follows the rules,** since it needs no closing line or last line ending. So `min-counter 70` can become `min-counter 7`, or a last `flash` line can be lost, with no warning. Check that a copy of the file is whole before you rely on it.

**An image has to fit in memory.** Once its manifest has passed, it's held there whole. One of 64 MiB takes 0.1 to 0.3 seconds, and one with the largest payload, 4 GiB, takes about 8. If it doesn't fit, there's no verdict: the program exits with 102 and no message, or the system kills it.

**Some names can't be read.** The program is allowed to read only the three files that you name, and Stet's runtime enforces that by working out where each name leads. Where it can't, the program exits with 2 and says "access is denied", whether or not the file is there.
- No relative name can be read if the working folder's path is over 4,096 bytes. Give a shorter absolute name, or use a pipe.
- Nor can a name under `/proc` or `/dev/fd` that leads to such a folder, or to a file in one.
- Nor can a name that goes through `/proc/thread-self/fd`, so use `/dev/stdin` or `/dev/fd/N`. The one exception is an image named `/proc/thread-self/fd/0`, which is read as standard input, from wherever that has got to.

**Hiding the key depends on `/dev/null`.** The runtime logs a name that it denies, and that name may be a key that was typed in the wrong place. So the program sends the runtime's own lines to `/dev/null`. On a system with no `/dev/null`, such as a bare chroot, they still show.

## What's proved and what's only tested

These are proved, for any image, key and device file:
- **The verdict is right.** Help aside, the program exits with 0 only if the tag matches the exact manifest bytes, the body matches the signed digest, the counter reaches each minimum that you gave, and the image meets every line of any device file. Given a valid command line, it accepts every sound image that fits, unless the key file or the device file is bad, standard error can't be opened, or a read or a write fails.
- **The sections are the real ones.** They lie wholly within the image, never overlap and have each kind at most once. A marker inside a section is ignored, and no other marker in the body is missed.
- **The table is true.** It's printed only for an accepted image, and has that image's counter, sections, offsets and sizes. The minimum in its heading, or in a refusal's reason, is the lowest counter that would pass.
- **A refusal's reason is true.** It's the first fault of an unsound image, or all of the misfits of a sound one, in NOTES.md's order. This supposes that the file doesn't change while it's read.
- **A device file is read exactly.** It's used only if every line follows the rules above, and no word outside a comment is skipped. If it's turned down for a line, that's its first bad one.
- **The key that was read is kept from the messages.** The verdict depends on it only by whether the tag matches, and the code that writes messages is never given it.
- **The whole image is loaded only after its tag has matched.**
- **The program doesn't crash,** short of running out of memory. That leaves out printing the help or a command line's error. That the four markers compile into a searcher is checked on every run that searches.

The proofs stop at the library. They rely on its claims for the search, the hashes and hex, and take what it returns as the command line's options and a file's bytes. They don't say that SipHash or SHA-256 is hard to forge, or anything about timing.

The rest is only tested:
- Tests check the wording of each message and the numbers as it shows them, which rule a bad line is said to break, how the table is laid out, and the spelling of the markers and the kinds.
- They check reading the options, the 64 KiB limit, which name is taken for standard input, and reads and writes that fail.
- They check that messages reach standard error, and that neither those nor the runtime's own lines show a key that was typed in the wrong place.
- They check that a low counter also stops the image from being loaded, and that an early refusal leaves the rest of a pipe unread.
- They check that the built program agrees with demo/make_image.py, which shares no code with it, on files and pipes of up to 256 MiB.
