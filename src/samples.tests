// Builds images for the tests, by README.md's layout and with none of the program's code.
import sha256
import siphash

pub const sample_key: [u8; 16] = [0, 1, 2, 3, 4, 5, 6, 7, 8, 9, 10, 11, 12, 13, 14, 15]

pub fn section(marker: Str, payload: [u8]) -> List<u8> {
  concat([marker, u32(payload.size).le_bytes(), payload])
}

pub fn signed_image(counter: u32, body: [u8], key: [u8; 16] = sample_key) -> List<u8> {
  fields = concat(["BOOTIMG1", counter.le_bytes(), sha256.sha256(body)])
  concat([fields, siphash.siphash(key, fields).le_bytes(), body])
}

pub fn flip_bit(edit bytes: [u8], bit: Size) { bytes[bit / 8] ^= u8(1) << (bit % 8) }
