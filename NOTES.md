# Notes

## Open questions
- Is it all right that rule 14 needs `/dev/null`? Stet's runtime logs the name of a read that it denies, and the program can quiet it only by sending that to `/dev/null`. In a chroot with no `/dev/null`, a key that's typed as one of README.md's unreadable names is still shown. `may read anything` in package.stet should end those denials, but would leave rule 15 with nothing to enforce it as the program runs, so the limit stays.

## Rules that must always hold
1. An image is never accepted unless its tag matches the exact bytes of its manifest, under my key.
2. An image is never accepted if its counter is below my device's minimum.
3. An image is never accepted if what follows the manifest isn't what the manifest was signed for.
4. A marker inside a section's payload is never taken for a section, and no marker between sections is missed.
5. The sections that I'm shown never overlap, lie wholly within the image, and have each kind at most once.
6. A sound image is always accepted, unless it doesn't fit the device file that I gave. Any other is refused with a reason, and never with a crash. There's no largest image, but one that doesn't fit in memory gets no verdict.
7. When I ask for an image to be checked, the exit code is 0 only if it was accepted and its table was written.
8. The table shows the counter and the sections that the image has, and no others.
9. With a device file, an image is accepted exactly when it's sound and meets every line of that file.
10. A refusal for not fitting names every misfit, and only true ones.
11. Outside comments, no word of a device file is ever silently skipped.
12. With both `--device` and `--min-counter N`, an image whose counter is below N is never accepted.
13. With just one of those two, the verdict and the table go by that one's minimum alone.
14. No message shows my key, wherever I typed it and whatever folder I'm in.
15. The program can read only the three files that I name. That outranks rule 6, so a name that can't be checked against this limit gets no verdict.
16. A device file with a lone CR, U+2028 or U+2029 anywhere in it is never used.
17. The minimum that I'm shown is the lowest counter that would pass.

## Other rules
- The refusal of an unsound image gives the first fault that's found, in this order: the manifest's size, its magic, its tag, its counter, the sections from first to last, and the digest. A section that's both cut short and a repeat is refused for being cut.
- With both options, a counter that's below either minimum makes the image unsound, so it isn't a misfit.
- Only a sound image is compared with the device. Its misfits go by kind (loader, kernel, config, recovery), with the flash last. Within a kind, the order is: no place, absent, empty, over `max`, not at `at`, and not a multiple of `align`.
- Only a device file makes a section required.
- The key file is read first, then the device file, and then the image. The first that's bad ends the run.
- A device file's message gives its first bad line, and of two lines that start with the same word, that's the second. A missing `min-counter` is reported only if no line is bad. A file that's over 64 KiB is turned down for its size alone, with no line.
- In a device file, only LF or CRLF ends a line or a comment, and only spaces and tabs separate words. So a byte order mark makes its line bad. A comment may start in the middle of a word.
- If a comment holds a lone CR, U+2028 or U+2029, that's the reason that its line gets, whatever else is wrong with it. Outside a comment, one is part of a word, and the reason is about the words.
- A device file's words, `0x`, `K` and `M` must be in the case shown, but hex digits may be in either. A hex number takes no `K` or `M`, and a leading zero doesn't mean octal.
- No message shows the key, any part of a bad key file or a bad device file, or the tag that would have matched. A key may be typed in the wrong place, so no message repeats a file's name or an unknown option either. It says which file, or which argument by its number.
- If standard error can't be opened for the program's own messages, as when no descriptor is free, it exits with 2 and reads no file.
- `--key` has no default, and at least one of `--device` and `--min-counter` must be given. Giving any of them twice is an error.
- `--help` and `-h` exit with 0 only when given alone. With any other argument they're an error, so that a script can't take help for acceptance.
- A dump that has extra bytes after the image, such as erased flash, is refused, since the digest covers the padding too.
