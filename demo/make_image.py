"""Writes a signed boot image to standard output, for trying bootscan and for its tests.

usage: python3 make_image.py KEY_FILE COUNTER [KIND=FILE | padding=FILE]...

It shares no code with bootscan, so each checks the other's reading of README.md's layout.
"""
import hashlib
import struct
import sys
from pathlib import Path

MARKERS = {
    "loader": b"<LOADER>",
    "kernel": b"<KERNEL>",
    "config": b"<CONFIG>",
    "recovery": b"<RECOVR>",
}
MASK = (1 << 64) - 1


def siphash24(key, message):
    k0, k1 = struct.unpack("<QQ", key)
    v = [k0 ^ 0x736F6D6570736575, k1 ^ 0x646F72616E646F6D,
         k0 ^ 0x6C7967656E657261, k1 ^ 0x7465646279746573]

    def rotate(word, count):
        return (word << count | word >> (64 - count)) & MASK

    def rounds(count):
        for _ in range(count):
            for a, b, shift in (0, 1, 13), (2, 3, 16), (0, 3, 21), (2, 1, 17):
                v[a] = (v[a] + v[b]) & MASK
                v[b] = rotate(v[b], shift) ^ v[a]
                if b == 1:
                    v[a] = rotate(v[a], 32)

    padded = message + bytes(7 - len(message) % 8) + bytes([len(message) % 256])
    for (word,) in struct.iter_unpack("<Q", padded):
        v[3] ^= word
        rounds(2)
        v[0] ^= word
    v[2] ^= 0xFF
    rounds(4)
    return v[0] ^ v[1] ^ v[2] ^ v[3]


# The test vector from the SipHash paper's appendix.
assert siphash24(bytes(range(16)), bytes(range(15))) == 0xA129CA6149BE45E5


def main(key_file, counter, *parts):
    body = []
    for part in parts:
        kind, path = part.split("=", 1)
        contents = Path(path).read_bytes()
        if kind != "padding":
            body.append(MARKERS[kind] + struct.pack("<I", len(contents)))
        body.append(contents)

    digest = hashlib.sha256()
    for piece in body:
        digest.update(piece)
    fields = b"BOOTIMG1" + struct.pack("<I", int(counter)) + digest.digest()
    tag = siphash24(bytes.fromhex(Path(key_file).read_text()), fields)
    with open(sys.stdout.fileno(), "wb", closefd=False) as output:
        output.writelines([fields, struct.pack("<Q", tag), *body])


if __name__ == "__main__":
    if len(sys.argv) < 3:
        sys.exit(__doc__)
    main(*sys.argv[1:])
