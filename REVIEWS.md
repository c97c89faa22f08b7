# Reviews

## 2027-01-07, of commit 1908ec6

**No bug was found.**

### What was tried, on the built program
- 40,000 random cases against a separate model in Python, with no difference in exit code, table or reason. They had markers and whole images inside payloads, near misses in padding, repeats, bad lengths, each limit at its edge, damaged device files, and either option or both, in any order.
- Every cut and every flipped bit of a small image, the image twice over, and a dump with erased flash after it. All were refused.
- Odd command lines: an empty, negative, huge or repeated N, an empty `--device`, and a key typed in the wrong place. No option was silently dropped, and no message showed the key.
- Odd key files, and device files of 64 KiB and of one byte either side.
- Odd file names, links, folders, pipes that stall for 70 s, the program's own output as the image, a full or closed output, and signals during the read.
- The largest payload with a section past 4 GiB, which took 6 to 7 s and 4 GiB of memory, from a file or a pipe. 256 MiB of near misses took under 1 s. With too little memory, it exits with 102, as README.md says.
- A 1 GiB image that changed during the run. Cutting it short exits with 2, and a change ahead of the read is refused. If it's added to, replaced or changed behind the read, it's accepted, which the owner has already agreed to.

### For the owner to decide
Each of these follows README.md and NOTES.md, but could hurt a user. The image is that of README.md's "Try it", which has 99 bytes and the counter 7.

1. **Should a lone CR in a comment make its line bad?** Today it hides what follows. With the device file `min-counter 7\nloader required\nkernel required\n# limit\rflash 96\n`, the image is accepted, though it's 3 over that flash. An editor that breaks lines at a CR shows `flash 96` as a line of its own. U+2028 in place of the CR does the same. It takes a file with mixed line endings, so it should be rare.
2. **Should an N below the device file's `min-counter` be obeyed, or be reported?** This is NOTES.md's open question. With `min-counter 8` and `--min-counter 5`, the image is refused as "below the device's minimum of 8", though the ticket says that N is the minimum. With `min-counter 7` and the same N, it's accepted as "device minimum 5", and nothing says that the unit's number is below the factory's, which suggests a misread unit or the wrong board.
3. **Should a refusal always give the higher of the two minimums?** With `min-counter 10` and `--min-counter 8`, the image is refused as "below the device's minimum of 8". Rebuilt with the counter 8, it's refused again, as below 10.
4. **Is it all right that a badly built section can pass for padding?** If a build signs a loader whose length is one too long, it swallows the `<` of the kernel's marker, and the image is accepted with the kernel absent. `kernel required` catches that, but `kernel optional` doesn't. And if a marker is misspelled, its payload is searched. So a signed image with a loader, and then `<RECOVER>` around a payload that holds a kernel section, meets `kernel required` and `recovery optional`, though it has no kernel of its own. `at` on the kernel's line would catch that.

### What's called proved
Each item was read against its claims, and README.md now says less in three places. The first two slips were planted in a scratch copy, where all 80 claims still proved and the tests caught them.
- A misfit's message could have the wrong amount over its limit.
- The early look at the manifest could be given the wrong minimum, so that an old image was loaded whole before it was refused.
- A readable device file is also turned down for being over 64 KiB, which the list left out.

## 2027-01-07, a second review, of commit b479a6a

**One minor bug was found.** It takes an unusual path, and never gets a bad image accepted. The key and the image below are those of README.md's "Try it".

### The bug: with some paths, a message repeats a file's name, even if that's the key
- **Input.** Go to a folder whose path is over 4,096 bytes, as `d=$(printf %0200d 0); for i in $(seq 21); do mkdir $d; cd $d; done` does in bash. Copy `key` and `boot.img` there, and give the key itself by mistake: `bootscan boot.img --key 000102030405060708090a0b0c0d0e0f --min-counter 7`.
- **The right answer** is exit code 2 with only `bootscan: can't read the key file: no such file or folder`, as in any other folder. NOTES.md says that no message shows the key or repeats a file's name, since a key may be typed in the wrong place.
- **What it did.** It exited with 2, and wrote the whole key to standard error:

      Limits: denied a read of "000102030405060708090a0b0c0d0e0f", because the working folder has no path, so no relative name can be checked. Start the program in another folder
      bootscan: can't read the key file: access is denied

- **Two related inputs** also get a `Limits:` line with the file's name, then "access is denied" and exit code 2. `cat` reads those files and the image is sound, so by rule 6 it should be accepted. One is `bootscan boot.img --key key --min-counter 7` in that folder. The other, in any folder, is `bootscan /proc/thread-self/fd/0 --key key --min-counter 7 < boot.img`.

A release build does the same. In a folder whose path has 4,028 bytes, all is well.

### What else was tried, on the built program
- 28,512 command lines, with 33 odd names for each of the three files, in every order, with and without `=` and `--`. Also 20,000 random ones, many with a key joined to an option, and 27 ways to write N. None crashed or showed the key.
- Files reached by `..` after a link, by 40 links, by `/dev/fd` and `/proc`, from a deleted working folder, and under folders that can't be listed. Also links and folders that were swapped while the program waited for its key, and 200 runs, 16 at a time.
- Each file from a deleted file, a named pipe, and a non-blocking pipe that gave a byte at a time. A key and a device file typed at a terminal, and outputs that were non-blocking and full. A socket as `/dev/stdin` exits with 2.
- Errors injected into `read`, `pread`, `fstat`, `close` and `write`. Each run exited with 2 or gave the right verdict. It also works without `openat2`, and under valgrind.
- A marker at each offset around eight likely buffer sizes, from a file and from a pipe. Fourteen kinds of padding, of 128 MiB each, took under 0.3 s each. A 40 GiB file that isn't an image was refused at once.

### For the owner to decide
The four questions above are still open. This one also follows README.md, but could hurt a user.

5. **Should a device file that's been cut short be noticed?** Today what's left is used if it reads as a whole file, so a copy or a script that stops early can loosen the check with no warning. `loader required\nkernel required\nmin-counter 70\n` refuses the image, whose counter is 7. Without its last two bytes, it says `min-counter 7`, and the image is accepted. A file that loses its last line, `flash 96`, likewise accepts an image of 99 bytes. Requiring a final line ending would catch the first, but the second would need a closing line, such as `end`.
