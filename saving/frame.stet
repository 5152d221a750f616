// The frame around each part, which shows whether it's whole, unchanged and in its place.
// README.md has the format.
must not panic

import crc
import ./fingerprint { Fingerprint }

// "WHP", and then the format's version.
const signature: u32 = 0x01_50_48_57

// Where the header's fields are. The size is there twice, since a checksum is only sure to notice a
// changed byte if it's looked for in the right place.
const size_at = 4
const inverted_size_at = 12
const follows_at = 20
const reaches_at = 36
pub const header_size = 52
const checksum_size = 8

// A good part. `reaches` is its run's fingerprint at its end, and `size` includes its frame.
pub data Part { body: [u8], reaches: Fingerprint, size: Size }

// Starts a part. Its body is appended to this, and then it's sealed.
pub fn blank_header() -> List<u8> {
  claim result.size == header_size

  List.filled(header_size, u8(0))
}

// Fills in a part's header, and appends its checksum.
pub fn seal(edit bytes: List<u8>, follows: Fingerprint, reaches: Fingerprint) {
  require bytes.size >= header_size

  body_size = u64(bytes.size - header_size)
  bytes.store_le32(0, signature)
  bytes.store_le64(size_at, body_size)
  bytes.store_le64(inverted_size_at, ~body_size)
  bytes.store_le64(follows_at, follows.contents)
  bytes.store_le64(follows_at + 8, follows.empty_stores)
  bytes.store_le64(reaches_at, reaches.contents)
  bytes.store_le64(reaches_at + 8, reaches.empty_stores)
  bytes.put_le64(crc.crc64(0, bytes))
}

// Returns the part at the front of some bytes, if it's good and follows a run with that
// fingerprint.
pub fn open(bytes: [u8], follows: Fingerprint) -> Part? {
  if bytes.size < header_size + checksum_size or bytes.load_le32(0) != signature { return none }
  body_size = bytes.load_le64(size_at)
  if bytes.load_le64(inverted_size_at) != ~body_size { return none }
  if body_size > u64(bytes.size - header_size - checksum_size) { return none }

  end = header_size + Int(body_size)
  if bytes.load_le64(end) != crc.crc64(0, bytes[..end]) { return none }
  if fingerprint_at(bytes, follows_at) != follows { return none }
  Part {
    body: bytes[header_size..end],
    reaches: fingerprint_at(bytes, reaches_at),
    size: end + checksum_size,
  }
}

fn fingerprint_at(bytes: [u8], at: Size) -> Fingerprint {
  require at + 16 <= bytes.size

  Fingerprint { contents: bytes.load_le64(at), empty_stores: bytes.load_le64(at + 8) }
}
