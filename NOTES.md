# Notes

## Open questions
- **What is the team's layout, byte for byte?** SPEC.md gives no markers, widths or byte order, so this program defines them, in README.md. Images that were built to another layout are refused.
- **Should the manifest vouch for the sections?** SPEC.md only asks for a tag over the manifest. With that alone, anyone could put a new manifest in front of an old kernel and get past the counter. So the manifest here holds a SHA-256 digest of all that follows it, and an image that doesn't match it is refused.
- **Must an image have all four sections?** SPEC.md says "at most once", so a kind may be absent, and the table says so. An image with no section at all is refused. So if a build misspells the kernel's marker, or makes the length before it one byte too long, its signed image is accepted with exit code 0, and only `absent: kernel` shows it. Requiring some kinds would catch both.
- **Is a 64-bit tag enough?** SPEC.md advises SipHash, whose own documentation says that it's too short for signing. Also, whoever has the key to check an image can sign one. The library also says that no cryptographer has read its SipHash or its SHA-256, and calls the latter experimental.
- **How large can an image be?** SPEC.md sets no limit, so a file that starts with a good manifest is loaded whole. If it doesn't fit in memory, as a dump of a whole flash chip may not, the run ends with no verdict, which falls short of rule 6. A largest size from the team would let it be refused at once. Otherwise the check has to be rewritten, and proved again, to work a piece at a time.
- **Can the file change while it's checked?** The verdict is on the bytes that were read. A file that's added to, overwritten behind the read or replaced during the run can still be accepted. Comparing its size and time afterwards would catch some of that, but no change between the check and the flash. Printing the image's digest would let the flashing step confirm that it has the same bytes.

## Rules that must always hold
1. An image is never accepted unless its tag matches the exact bytes of its manifest, under my key.
2. An image is never accepted if its counter is below my device's minimum.
3. An image is never accepted if what follows the manifest isn't what the manifest was signed for.
4. A marker inside a section's payload is never taken for a section, and no marker between sections is missed.
5. The sections that I'm shown never overlap, lie wholly within the image, and have each kind at most once.
6. A sound image is always accepted, and any other is refused with a reason, and never with a crash.
7. When I ask for an image to be checked, the exit code is 0 only if it was accepted and its table was written.
8. The table shows the counter and the sections that the image has, and no others.

## Other rules
- A refusal gives the first fault that's found, in this order: the manifest's size, its magic, its tag, its counter, the sections from first to last, and the digest. A section that's both cut short and a repeat is refused for being cut.
- No message shows the key, any part of a bad key file, or the tag that would have matched. A key may be typed in the wrong place, so no message repeats a file's name or an unknown option either. It says which file, or which argument by its number.
- `--key` and `--min-counter` have no defaults, and giving either twice is an error.
- `--help` and `-h` exit with 0 only when given alone. With any other argument they're an error, so that a script can't take help for acceptance.
- A dump that has extra bytes after the image, such as erased flash, is refused, since the digest covers the padding too.
