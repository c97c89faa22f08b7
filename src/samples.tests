// Builds images for the tests, by README.md's layout and with none of the program's code.

pub fn section(marker: Str, payload: [u8]) -> List<u8> {
  concat([marker, u32(payload.size).le_bytes(), payload])
}
