#!/bin/sh
# Runs the built program, $PROGRAM, on images from an independent writer. It starts in an empty folder.
set -eu

make_image() { python3 "$(dirname "$0")/../demo/make_image.py" key "$@"; }

# Checks an image, and compares the exit code and all that's printed with the expected ones.
expect_scan() {
  code=0
  timeout 50 "$PROGRAM" "$1" --key "${key_file:-key}" "${target:---min-counter=7}" ${unit:+"$unit"} \
    > printed 2>&1 || code=$?
  printf '%s\n' "$3" | diff - printed
  [ "$code" = "$2" ] || { echo "$1: expected exit code $2, but got $code"; exit 1; }
}

echo 8f3a61c2d4e5079b1a2b3c4d5e6f7081 > key
printf 'jump to <KERNEL>' > loader
printf 'vmlinuz' > kernel
make_image 7 loader=loader kernel=kernel > small.img
small_table='accepted: tag matches, counter 7, device minimum 7
section   marker at  payload at  size
loader   0x00000034  0x00000040    16
kernel   0x00000050  0x0000005c     7
absent: config, recovery'
expect_scan small.img 0 "$small_table"

make_image 6 loader=loader > old.img
expect_scan old.img 1 "bootscan: refused: the anti-rollback counter is 6, below the device's minimum of 7"

# The exit code gives the verdict even if no message can be written.
"$PROGRAM" small.img --key key --min-counter 7 > /dev/null 2>&-
"$PROGRAM" old.img --key key --min-counter 7 2> /dev/full && exit 1 || [ $? = 1 ]

# A script that passes on the wrong thing gets neither exit code 0 nor its key in the log.
expect_scan -h 2 "bootscan: --help can't be given with other arguments (see --help)"
(key_file=$(cat key); expect_scan small.img 2 "bootscan: can't read the key file: no such file or folder")

# The image or the key may come down a pipe, even in pieces that split the manifest.
{ head -c 20 small.img; sleep 0.2; tail -c +21 small.img; } | expect_scan /dev/stdin 0 "$small_table"
cat key | (key_file=/dev/stdin; expect_scan small.img 0 "$small_table")

# The key may be in capitals and end in CRLF, and the sections may come in any order.
printf '8F3A61C2D4E5079B1A2B3C4D5E6F7081\r\n' > capitals.key
printf 'rescue' > recovery
printf 'vmlinuz 6.12 for board C, build jmkfeega' > long_kernel
make_image 7 recovery=recovery kernel=long_kernel loader=/dev/null |
  (key_file=capitals.key; target=--min-counter=0; expect_scan /dev/stdin 0 \
'accepted: tag matches, counter 7, device minimum 0
section    marker at  payload at  size
recovery  0x00000034  0x00000040     6
kernel    0x00000046  0x00000052    40
loader    0x0000007a  0x00000086     0
absent: config')

# The runtime can't tell where this name for standard input leads.
expect_scan /proc/thread-self/fd/0 0 "$small_table" < small.img
cat small.img | expect_scan /proc/thread-self/fd/0 0 "$small_table"
expect_scan /proc/thread-self/fd/0 1 \
  "bootscan: refused: the anti-rollback counter is 6, below the device's minimum of 7" < old.img

# A pipe whose writer stopped early isn't taken for a whole image.
head -c 80 small.img | expect_scan /dev/stdin 1 \
  "bootscan: refused: the bytes after the manifest don't match the digest that it was signed with"

# An endless file is turned away without being loaded.
expect_scan /dev/zero 1 "bootscan: refused: it isn't a boot image, since it doesn't start with BOOTIMG1"
(key_file=/dev/zero; expect_scan small.img 2 'bootscan: the key file has to hold 32 hex digits on one line')
(target=--device=/dev/zero; expect_scan small.img 2 'bootscan: the device file is over 64 KiB')

# So is one whose manifest is forged or too old. Its writer is cut off long before it has finished.
expect_early_refusal() {
  { cat "$1"; head -c 64M /dev/zero 2> /dev/null && touch loaded; } | expect_scan /dev/stdin 1 "$2"
  [ ! -e loaded ] || { echo "$1: all of the pipe was read"; exit 1; }
}

{ head -c 44 small.img; printf 'bad tag!'; } > forged.img
expect_early_refusal forged.img \
  "bootscan: refused: the manifest's tag doesn't match, so it was changed or signed with another key"
expect_early_refusal old.img \
  "bootscan: refused: the anti-rollback counter is 6, below the device's minimum of 7"

# 256 MiB, in which the payloads are all markers and the padding is all near misses.
python3 -c "open('markers', 'wb').write(b'<CONFIG>' * (8 << 20))"
python3 -c "open('misses', 'wb').write(b'<RECOVR<' * (8 << 20))"
make_image 8 kernel=markers padding=misses recovery=markers padding=misses config=kernel loader=loader > large.img
expect_scan large.img 0 'accepted: tag matches, counter 8, device minimum 7
section    marker at  payload at      size
kernel    0x00000034  0x00000040  67108864
recovery  0x08000040  0x0800004c  67108864
config    0x1000004c  0x10000058         7
loader    0x1000005f  0x1000006b        16'

# The same image fits a device with nothing to spare. Its file is the largest, and comes down a pipe.
cat > board <<END
min-counter 8
flash 0x1000007b
loader required at 0x1000006b
kernel required max 64M align 64
config optional max 1K
recovery optional max 65536K
END
{ cat board; yes ''; } | head -c 64K | (target=--device=/dev/stdin; expect_scan large.img 0 \
'accepted: tag matches, counter 8, device minimum 8
section    marker at  payload at      size  free
kernel    0x00000034  0x00000040  67108864     0
recovery  0x08000040  0x0800004c  67108864     0
config    0x1000004c  0x10000058         7  1017
loader    0x1000005f  0x1000006b        16     -
flash: 268435579 of 268435579 bytes used')

printf 'min-counter 8\nflash 256M\nloader required\nkernel required max 32M\nconfig optional\n' > board
(target=--device=board; expect_scan large.img 1 \
"bootscan: refused: the kernel section's size is 67108864, which is 33554432 over its limit of 33554432
bootscan: refused: the device has no place for the recovery section
bootscan: refused: the image's size is 268435579, which is 123 over the flash's 268435456")

# The higher of a unit's minimum and the file's is shown, and neither can be got past.
printf 'min-counter 5\nloader required\nkernel required max 64M\nconfig optional\nrecovery optional\n' > board
(target=--device=board; unit=--min-counter=6; expect_scan large.img 0 \
'accepted: tag matches, counter 8, device minimum 6
section    marker at  payload at      size  free
kernel    0x00000034  0x00000040  67108864     0
recovery  0x08000040  0x0800004c  67108864     -
config    0x1000004c  0x10000058         7     -
loader    0x1000005f  0x1000006b        16     -')
(target=--device=board; unit=--min-counter=7; expect_early_refusal old.img \
  "bootscan: refused: the anti-rollback counter is 6, below the device's minimum of 7")

printf 'min-counter 8\nloader required\n' > board
(target=--device=board; unit=--min-counter=5; expect_early_refusal old.img \
  "bootscan: refused: the anti-rollback counter is 6, below the device's minimum of 8")
(target=--device=board; unit=--min-counter=7; expect_early_refusal old.img \
  "bootscan: refused: the anti-rollback counter is 6, below the device's minimum of 8")
