#!/bin/sh
# Runs the built program, $PROGRAM, on images from an independent writer. It starts in an empty folder.
# Each check is a `bootscan` command, and then an `expect` of how it ended.
set -eu

make_image() { python3 "$(dirname "$0")/../demo/make_image.py" key "$@"; }

# Runs the program with these arguments. The outcome goes in files, so that it outlasts a pipeline.
bootscan() {
  code=0
  timeout 50 "$PROGRAM" "$@" > printed 2>&1 || code=$?
  echo "$code" > exit_code
  echo "bootscan $*" > command
}

# expect CODE TEXT: the last command exited with CODE, and TEXT is all that it printed on both outputs.
expect() {
  printf '%s\n' "$2" | diff - printed || fail "printed something else"
  [ "$(cat exit_code)" = "$1" ] || fail "exited with $(cat exit_code), and not $1"
  rm printed exit_code
}

fail() { echo "$(cat command): $1"; exit 1; }

# Writes the file and then 64 MiB more. A reader that refuses it early cuts this off long before then.
with_long_tail() { cat "$1"; head -c 64M /dev/zero 2> /dev/null && touch tail_was_read; }

# expect_early_refusal TEXT: the last command refused its image without reading the long tail.
expect_early_refusal() {
  expect 1 "$1"
  [ ! -e tail_was_read ] || fail "read all of the pipe"
}

# too_old MINIMUM: the refusal of old.img.
too_old() { echo "bootscan: refused: the anti-rollback counter is 6, below the device's minimum of $1"; }

echo 8f3a61c2d4e5079b1a2b3c4d5e6f7081 > key
printf 'jump to <KERNEL>' > loader
printf 'vmlinuz' > kernel
make_image 7 loader=loader kernel=kernel > small.img
make_image 6 loader=loader > old.img
small_table='accepted: tag matches, counter 7, device minimum 7
section   marker at  payload at  size
loader   0x00000034  0x00000040    16
kernel   0x00000050  0x0000005c     7
absent: config, recovery'

bootscan small.img --key key --min-counter=7
expect 0 "$small_table"
bootscan old.img --key key --min-counter=7
expect 1 "$(too_old 7)"

# The exit code gives the verdict even if no message can be written.
"$PROGRAM" small.img --key key --min-counter 7 > /dev/null 2>&-
"$PROGRAM" old.img --key key --min-counter 7 2> /dev/full && exit 1 || [ $? = 1 ]

# A script that passes on the wrong thing gets neither exit code 0 nor its key in the log.
bootscan -h --key key --min-counter=7
expect 2 "bootscan: --help can't be given with other arguments (see --help)"
bootscan small.img --key "$(cat key)" --min-counter=7
expect 2 "bootscan: can't read the key file: no such file or folder"

# The image or the key may come down a pipe, even in pieces that split the manifest.
{ head -c 20 small.img; sleep 0.2; tail -c +21 small.img; } | bootscan /dev/stdin --key key --min-counter=7
expect 0 "$small_table"
cat key | bootscan small.img --key /dev/stdin --min-counter=7
expect 0 "$small_table"

# The key may be in capitals and end in CRLF, and the sections may come in any order.
printf '8F3A61C2D4E5079B1A2B3C4D5E6F7081\r\n' > capitals.key
printf 'rescue' > recovery
printf 'vmlinuz 6.12 for board C, build jmkfeega' > long_kernel
make_image 7 recovery=recovery kernel=long_kernel loader=/dev/null |
  bootscan /dev/stdin --key capitals.key --min-counter=0
expect 0 'accepted: tag matches, counter 7, device minimum 0
section    marker at  payload at  size
recovery  0x00000034  0x00000040     6
kernel    0x00000046  0x00000052    40
loader    0x0000007a  0x00000086     0
absent: config'

# The runtime can't tell where this name for standard input leads.
bootscan /proc/thread-self/fd/0 --key key --min-counter=7 < small.img
expect 0 "$small_table"
cat small.img | bootscan /proc/thread-self/fd/0 --key key --min-counter=7
expect 0 "$small_table"
bootscan /proc/thread-self/fd/0 --key key --min-counter=7 < old.img
expect 1 "$(too_old 7)"

# A pipe whose writer stopped early isn't taken for a whole image.
head -c 80 small.img | bootscan /dev/stdin --key key --min-counter=7
expect 1 "bootscan: refused: the bytes after the manifest don't match the digest that it was signed with"

# An endless file is turned away without being loaded.
bootscan /dev/zero --key key --min-counter=7
expect 1 "bootscan: refused: it isn't a boot image, since it doesn't start with BOOTIMG1"
bootscan small.img --key /dev/zero --min-counter=7
expect 2 'bootscan: the key file has to hold 32 hex digits on one line'
bootscan small.img --key key --device=/dev/zero
expect 2 'bootscan: the device file is over 64 KiB'

# So is one whose manifest is forged or too old.
{ head -c 44 small.img; printf 'bad tag!'; } > forged.img
with_long_tail forged.img | bootscan /dev/stdin --key key --min-counter=7
expect_early_refusal \
  "bootscan: refused: the manifest's tag doesn't match, so it was changed or signed with another key"
with_long_tail old.img | bootscan /dev/stdin --key key --min-counter=7
expect_early_refusal "$(too_old 7)"

# 256 MiB, in which the payloads are all markers and the padding is all near misses.
python3 -c "open('markers', 'wb').write(b'<CONFIG>' * (8 << 20))"
python3 -c "open('misses', 'wb').write(b'<RECOVR<' * (8 << 20))"
make_image 8 kernel=markers padding=misses recovery=markers padding=misses config=kernel loader=loader > large.img
bootscan large.img --key key --min-counter=7
expect 0 'accepted: tag matches, counter 8, device minimum 7
section    marker at  payload at      size
kernel    0x00000034  0x00000040  67108864
recovery  0x08000040  0x0800004c  67108864
config    0x1000004c  0x10000058         7
loader    0x1000005f  0x1000006b        16'

# The same image fits a device with nothing to spare. Its file is the largest, and comes down a pipe.
cat > exact.device <<END
min-counter 8
flash 0x1000007b
loader required at 0x1000006b
kernel required max 64M align 64
config optional max 1K
recovery optional max 65536K
END
{ cat exact.device; yes ''; } | head -c 64K | bootscan large.img --key key --device=/dev/stdin
expect 0 'accepted: tag matches, counter 8, device minimum 8
section    marker at  payload at      size  free
kernel    0x00000034  0x00000040  67108864     0
recovery  0x08000040  0x0800004c  67108864     0
config    0x1000004c  0x10000058         7  1017
loader    0x1000005f  0x1000006b        16     -
flash: 268435579 of 268435579 bytes used'

printf 'min-counter 8\nflash 256M\nloader required\nkernel required max 32M\nconfig optional\n' > too_small.device
bootscan large.img --key key --device=too_small.device
expect 1 "bootscan: refused: the kernel section's size is 67108864, which is 33554432 over its limit of 33554432
bootscan: refused: the device has no place for the recovery section
bootscan: refused: the image's size is 268435579, which is 123 over the flash's 268435456"

# The higher of a unit's minimum and the file's is shown, and neither can be got past.
printf 'min-counter 5\nloader required\nkernel required max 64M\nconfig optional\nrecovery optional\n' > minimum_5.device
bootscan large.img --key key --device=minimum_5.device --min-counter=6
expect 0 'accepted: tag matches, counter 8, device minimum 6
section    marker at  payload at      size  free
kernel    0x00000034  0x00000040  67108864     0
recovery  0x08000040  0x0800004c  67108864     -
config    0x1000004c  0x10000058         7     -
loader    0x1000005f  0x1000006b        16     -'
with_long_tail old.img | bootscan /dev/stdin --key key --device=minimum_5.device --min-counter=7
expect_early_refusal "$(too_old 7)"

printf 'min-counter 8\nloader required\n' > minimum_8.device
with_long_tail old.img | bootscan /dev/stdin --key key --device=minimum_8.device --min-counter=5
expect_early_refusal "$(too_old 8)"
with_long_tail old.img | bootscan /dev/stdin --key key --device=minimum_8.device --min-counter=7
expect_early_refusal "$(too_old 8)"
