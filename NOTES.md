# Notes

## Rules that must always hold
1. An image is never accepted unless its tag matches the exact bytes of its manifest, under my key.
2. An image is never accepted if its counter is below a minimum that I gave, by `--min-counter` or in a device file. No other minimum counts, and the one that I'm shown is the lowest counter that would pass.
3. An image is never accepted if what follows the manifest isn't what the manifest was signed for.
4. A marker inside a section's payload is never taken for a section, and no marker between sections is missed.
5. The sections that I'm shown never overlap, lie wholly within the image, and have each kind at most once.
6. An image is accepted exactly when it's sound and meets every line of any device file that I gave. Any other is refused with a reason, and never with a crash. There's no largest image, but one that doesn't fit in memory gets no verdict.
7. When I ask for an image to be checked, the exit code is 0 only if it was accepted and its table was written.
8. The table shows the counter and the sections that the image has, and no others.
9. A refusal for not fitting names every misfit, and only true ones.
10. Outside comments, no word of a device file is ever silently skipped. Nor can a comment hide a line, since a file with a lone CR, U+2028 or U+2029 anywhere in it is never used.
11. No message shows my key, wherever I typed it and whatever folder I'm in. So none repeats a file's name, an unknown option, or any part of a bad key file or a bad device file, and none gives the tag that would have matched. This depends on `/dev/null`: on a system without it, Stet's runtime still shows a name that it denies, even if that's my key.
12. The program can read only the three files that I name. That outranks rule 6, so a name that can't be checked against this limit gets no verdict.

## Other rules
- The key file is read first, then the device file, and then the image. The first that's bad ends the run.
- The refusal of an unsound image gives the first fault that's found, in this order: the manifest's size, its magic, its tag, its counter, the sections from first to last, and the digest. A section that's both cut short and a repeat is refused for being cut. A counter that's below either minimum is such a fault, and isn't a misfit.
- Only a sound image is compared with the device. Its misfits go by kind (loader, kernel, config, recovery), with the flash last. Within a kind, the order is: no place, absent, empty, over `max`, not at `at`, and not a multiple of `align`.
- A dump that has extra bytes after the image, such as erased flash, is refused, since the digest covers the padding too.
- Of two lines of a device file that start with the same word, the second is the bad one. A missing `min-counter` is reported only if no line is bad. A file that's over 64 KiB is turned down for its size alone, with no line.
- If a comment holds a lone CR, U+2028 or U+2029, that's the reason that its line gets, whatever else is wrong with it. Outside a comment, one is part of a word, as a byte order mark is, and the line gets a reason about its words.
- A comment may start in the middle of a word.
- A device file's words, `0x`, `K` and `M` must be in the case shown, but hex digits may be in either. A leading zero doesn't mean octal.
- A message says which file it's about by that file's role, and which option is unknown by its argument's number.
- If standard error can't be opened for the program's own messages, as when no descriptor is free, it exits with 2 and reads no file.
