# bootscan

Checks a boot image before it's flashed. It verifies the manifest's keyed tag, compares the anti-rollback counter with the device's minimum, and finds the loader, kernel, config and recovery sections. Given a device file, it also checks that they fit the device. Then it prints a table of them, or refuses the image and says why.

    bootscan IMAGE --key FILE --device FILE
    bootscan IMAGE --key FILE --min-counter N
    bootscan IMAGE --key FILE --device FILE --min-counter N

The key file holds the build machine's key, as 32 hex digits on one line. The exit code is 0 if the image is accepted, 1 if it's refused, and 2 if it couldn't be checked or the table couldn't be written. Only an accepted image prints anything on standard output. The one exception to both is `bootscan --help`, with no other argument, which prints the usage and exits with 0.

The verdict is on the bytes that were read, so flash from a file that nothing else can write to.

Before you rely on the tag, know that:
- It's short. SipHash gives 64 bits, which its library's documentation calls too few for signing.
- The hashes' code is unreviewed. No cryptographer has read the library's SipHash or its SHA-256.
- Whoever can check an image can sign one, since both take the same key.

## Names that can't be read

The program is allowed to read only the three files that you name, and Stet's runtime enforces that by working out where each name leads. Where it can't, the program exits with 2 and says "access is denied", whether or not the file is there. That happens for:
- Any relative name, if the working folder's path is over 4,096 bytes. Give a shorter absolute name, or use a pipe.
- A name under `/proc` or `/dev/fd` that leads to such a folder, or to a file in one.
- A name that goes through `/proc/thread-self/fd`. Use `/dev/stdin` or `/dev/fd/N`. The one exception is an image named `/proc/thread-self/fd/0`, which is read as standard input, from wherever that has got to.

The runtime would also log the name, which may be a key that was typed in the wrong place. So the program sends the runtime's own lines to `/dev/null`. On a system with no `/dev/null`, such as a bare chroot, they still show.

## Try it

`stet build` writes the program to tmp/main. demo/make_image.py writes a signed image, here with the counter 7.

    $ stet build
    $ echo 000102030405060708090a0b0c0d0e0f > tmp/key
    $ printf 'jump to <KERNEL>' > tmp/loader
    $ printf 'vmlinuz' > tmp/kernel
    $ python3 demo/make_image.py tmp/key 7 loader=tmp/loader kernel=tmp/kernel > tmp/boot.img
    $ tmp/main tmp/boot.img --key tmp/key --min-counter 5
    accepted: tag matches, counter 7, device minimum 5
    section   marker at  payload at  size
    loader   0x00000034  0x00000040    16
    kernel   0x00000050  0x0000005c     7
    absent: config, recovery
    $ tmp/main tmp/boot.img --key tmp/key --min-counter 8
    bootscan: refused: the anti-rollback counter is 7, below the device's minimum of 8

Offsets count from the start of the image, and a size is that of the payload, in bytes. The `<KERNEL>` inside the loader's payload was ignored.

## The device file

With `--min-counter` alone, a signed image passes even if it has no loader, or a kernel that's too big. To catch those, describe the device once, and give that file with `--device`:

    # Board C
    min-counter 7
    flash 64M
    loader required at 0x40 max 64K
    kernel required max 32M align 4K
    config optional

Spaces or tabs separate words, `#` starts a comment, and blank lines and CRLF are fine. Lines come in any order, and no two may start with the same word.

Only LF or CRLF may end a line, and the last line needs neither. An editor may also break a line at a CR that no LF follows, or at U+2028 or U+2029, so a line that holds one of those is bad, even in a comment. A comment may hold any other bytes.

- `min-counter N` must be there. It's the minimum that the board's units leave the factory with, and no image below it is accepted.
- `flash N` limits the whole image's size, with its manifest and padding.
- A kind's line says `required` (present and not empty) or `optional`. Limits may follow, in any order and each at most once, and they apply whenever the section is present:
  - `max N` is the largest payload.
  - `at N` is the offset where the payload must start.
  - `align N`, a power of two, must divide that offset. It can't be given with `at`.
- A kind with no line has no place on the device.

A number is hex after `0x`, or decimal, which may end in `K` (1024) or `M` (1048576). The counter must be below 2^32, and the others below 2^63. A file that's unreadable, is over 64 KiB or breaks these rules exits with 2. The message gives the number of its first bad line, but never its name or its text.

A device file that was cut short is used if what's left follows these rules, since it needs no closing line or last line ending. So `min-counter 70` can become `min-counter 7`, or a last `flash` line can be lost, with no warning. Check that a copy of the file is whole before you rely on it.

A sound image that doesn't fit is refused, with a line for every misfit. One that fits gets a `free` column, which is `max` less the size, and a last line if `flash` is given. With the image from above:

    $ printf 'min-counter 7\nflash 96\nloader required\nkernel required align 16\n' > tmp/board
    $ tmp/main tmp/boot.img --key tmp/key --device tmp/board
    bootscan: refused: the kernel payload is at 0x0000005c, which isn't a multiple of 16
    bootscan: refused: the image's size is 99, which is 3 over the flash's 96
    $ printf 'min-counter 7\nflash 128\nloader required\nkernel required max 32\n' > tmp/board
    $ tmp/main tmp/boot.img --key tmp/key --device tmp/board
    accepted: tag matches, counter 7, device minimum 7
    section   marker at  payload at  size  free
    loader   0x00000034  0x00000040    16     -
    kernel   0x00000050  0x0000005c     7    25
    absent: config, recovery
    flash: 99 of 128 bytes used

## A unit's own minimum

Updates in the field move a unit's minimum on. To check an image for one unit, give its minimum as `--min-counter N` beside the board's device file, in either order. The minimum is then the higher of N and the file's `min-counter`, in the table's heading and in a refusal. The file's other lines still apply.

    $ tmp/main tmp/boot.img --key tmp/key --device tmp/board --min-counter 8
    bootscan: refused: the anti-rollback counter is 7, below the device's minimum of 8

So N never lowers the file's minimum, and a lower N is no error.

## The layout

Numbers are unsigned and little-endian. An image starts with its manifest:

| Offset | Bytes | Holds |
|-:|-:|-|
| 0 | 8 | `BOOTIMG1` |
| 8 | 4 | the anti-rollback counter |
| 12 | 32 | the SHA-256 digest of the body, which is all of the image from offset 52 on |
| 44 | 8 | the tag: SipHash-2-4 of the 44 bytes above, under the key |

The body has one to four sections, in any order, with each kind at most once. A section is an 8-byte marker (`<LOADER>`, `<KERNEL>`, `<CONFIG>` or `<RECOVR>`), a 4-byte length, and that many bytes of payload, which may be none. Padding may come before, between and after sections. It needs no alignment, and can be any bytes that hold no marker.

So a section that was built wrongly and then signed can pass for padding. That happens if its marker is misspelled, or is clipped because the length of the section before it is too large. It's then absent, and a section inside its payload is taken for a real one. A device file guards against that: `required` refuses an image whose section is absent, and `at` refuses one whose section isn't where it belongs.

Once its manifest has passed, an image is held in memory whole. One of 64 MiB takes 0.1 to 0.3 seconds, and one with the largest payload, 4 GiB, takes about 8. If it doesn't fit in memory, there's no verdict: the program exits with 102 and no message, or the system kills it.

## What's proved

Of the check, for any bytes, key and minimum:
- An image is accepted only if its tag matches the exact manifest bytes, its counter is at least the minimum, and its body matches the signed digest.
- Each section that's found has its marker and length at that offset, and lies wholly within the image. No two overlap or have the same kind.
- No marker in the body is missed. Each one starts a section, unless it starts inside one, where it's ignored.
- Every image that meets those rules and has a section passes the check. Padding that holds no whole marker can't spoil that, since two markers can never overlap.
- A refusal's reason is true of the image, and is the first fault in NOTES.md's order.
- The verdict depends on the key only by whether the tag matches. So it gives away neither the key nor the tag that would have matched.
- The check always ends, and no image can crash it, short of running out of memory.

Of a device file, for any bytes:
- It's used only if every line follows the rules above, and the device then has just what the lines say. Outside comments, every word counts, and only spaces, tabs and line endings are dropped.
- It's never used if it has a CR that no LF follows, U+2028 or U+2029, anywhere in it.
- It's turned down only if it's unreadable, is too large, has a bad line or has no `min-counter`. Of several bad lines, the first is named.
- An image meets that device's minimum and fits it exactly when it meets every line of the file, and has no section without a line.

Of the command:
- Help aside, it exits with 0 only if the bytes that it read from the named image passed the check, with the given key and minimum, and fit any given device. Only then does it print the table, and it prints nothing else on standard output.
- With both `--device` and `--min-counter N`, it never accepts an image whose counter is below N, or below the file's minimum. With one of the two options, only that one's minimum counts.
- The minimum in the heading, or in a refusal's reason, is the lowest counter that would pass.
- The table's heading has the image's counter and that minimum. Its rows have the kind, offsets and size of each section, in order, and it calls just the other kinds absent. With a device file, `free` is each section's `max` less its size, and the flash line has the image's size and the flash's.
- It exits with 1 only if the image isn't sound or doesn't fit. If it isn't sound, the reason is the file's first fault, even when an early look at the manifest turns the file away. This supposes that the file doesn't change while it's read.
- Only a sound image is refused for not fitting. That refusal has a line for each of its misfits and no others, in NOTES.md's order.
- Once its command line has been read, it accepts any sound image that fits, unless standard error can't be opened, a read or a write fails or is denied, the key file holds no key or the device file is bad. Those exit with 2.
- It reads the key, then any device file, and then the image.
- It loads the whole image only after the manifest's tag has matched. That a low counter also stops it that early is only tested.
- It can't crash, short of running out of memory. Printing the help or a command line's error is left out of this.
- The key is the one that the key file's 32 hex digits spell.
- Each refusal, bad key file, bad device file and failed read or write gets a message.
- The code that writes messages is never given the key that was read. Apart from a command line's error, it gets only the reason for a refusal, or which file failed and how, with no file's name or text.

For every refusal, what's proved is the reason, with the counters, offsets, sizes and limits that it holds. Putting it into words is only tested, and so is working out how far a size is over its limit.

The proofs stop at the library. They rely on its claims for the search, the hashes and hex, and take what it returns as the command line's options and a file's bytes. They don't say that SipHash or SHA-256 is hard to forge, or anything about timing.

That the four markers compile into a searcher is checked on every run that searches.

## What's only tested

- That the program's messages reach standard error, and that the runtime's own lines, which can hold a file's name, don't. That's tried with 20 kinds of name, from ordinary, deep and removed folders, and with too few descriptors.
- Reading the options, and that a message about them doesn't crash or repeat a key that was typed among them.
- Which rule a device file's bad line is said to break, and that a file of 64 KiB is read and a longer one isn't.
- The wording of each message, and the numbers as it shows them.
- That the library lays the table's rows out as lines and columns, and the spelling of the markers and of the kinds' names.
- Which name is taken for standard input.
- Reading from files and pipes, with reads and writes that fail, and that an early refusal leaves the rest of a pipe unread.
- That the built program agrees with demo/make_image.py, which shares no code with it, on images of up to 256 MiB.
