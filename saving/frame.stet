// The frame around each part, which shows whether it's whole, unchanged and in its place.
// docs/format.md has the format.
must not panic

import crc
import ./fingerprint { Fingerprint }

// A part has the lowest version that can hold it. In version 2, a later part has segments too.
pub type Version = u8 where 1 <= it <= 2

// "WHP", and then the format's version.
fn signature(version: Version) -> u32 { 0x50_48_57 + (u32(version) << 24) }

// Where the header's fields are. The size is there twice, since a checksum is only sure to notice a
// changed byte if it's looked for in the right place.
const version_at = 3
const size_at = 4
const inverted_size_at = 12
const follows_at = 20
const reaches_at = 36
pub const header_size = 52
const checksum_size = 8

// A good part. `reaches` is its run's fingerprint at its end, and `size` includes its frame.
pub data Part { version: Version, body: [u8], reaches: Fingerprint, size: Size }

// Starts a part. Its body is appended to this, and then it's sealed.
pub fn blank_header() -> List<u8> {
  claim result.size == header_size

  List.filled(header_size, u8(0))
}

// Fills in a part's header, and appends its checksum.
pub fn seal(edit bytes: List<u8>, version: Version, follows: Fingerprint, reaches: Fingerprint) {
  require bytes.size >= header_size
  claim open(bytes, follows) is some(part)
    and part.version == version
    and part.body == (old bytes)[header_size..]
    and part.reaches == reaches
    and part.size == bytes.size

  body_size = u64(bytes.size - header_size)
  bytes.store_le32(0, signature(version))
  bytes.store_le64(size_at, body_size)
  bytes.store_le64(inverted_size_at, ~body_size)
  bytes.store_le64(follows_at, follows.contents)
  bytes.store_le64(follows_at + 8, follows.empty_stores)
  bytes.store_le64(reaches_at, reaches.contents)
  bytes.store_le64(reaches_at + 8, reaches.empty_stores)
  bytes.put_le64(crc.crc64(0, bytes))
}

// Returns the part at the front of some bytes, if it's good and follows a run with that
// fingerprint.
pub fn open(bytes: [u8], follows: Fingerprint) -> Part? {
  claim never panics
  claim if result is some(part) { 0 < part.size <= bytes.size }

  if bytes.size < header_size + checksum_size { return none }
  version = try Version.of(bytes[version_at])
  if bytes.load_le32(0) != signature(version) { return none }
  body_size = bytes.load_le64(size_at)
  if bytes.load_le64(inverted_size_at) != ~body_size { return none }
  if body_size > u64(bytes.size - header_size - checksum_size) { return none }

  end = header_size + Int(body_size)
  if bytes.load_le64(end) != crc.crc64(0, bytes[..end]) { return none }
  if fingerprint_at(bytes, follows_at) != follows { return none }
  Part {
    version,
    body: bytes[header_size..end],
    reaches: fingerprint_at(bytes, reaches_at),
    size: end + checksum_size,
  }
}

fn fingerprint_at(bytes: [u8], at: Size) -> Fingerprint {
  require at + 16 <= bytes.size

  Fingerprint { contents: bytes.load_le64(at), empty_stores: bytes.load_le64(at + 8) }
}

// A good part with any one byte changed is bad, whatever comes before or after it.
pub proof fn change_is_noticed(bytes: [u8], follows: Fingerprint, at: Size, byte: u8) {
  require open(bytes, follows) is some(part) and at < part.size and byte != bytes[at]
  claim every other: Fingerprint { open(bytes.with_item_at(at, byte), other) is none }

  end = header_size + Int(bytes.load_le64(size_at))
  if at < end { crc.crc64_shows_change(0, bytes[..end], at, byte) }
}

// So is one that's cut short. A cut after its end makes no difference to it.
pub proof fn cut_is_noticed(bytes: [u8], follows: Fingerprint, size: Size) {
  require size <= bytes.size
  claim if open(bytes, follows) is some(part) {
    open(bytes[..size], follows) == if size < part.size { none } else { some(part) }
  }
}

// A good part is bad after a run with any other fingerprint.
pub proof fn wrong_place_is_noticed(bytes: [u8], follows: Fingerprint, other: Fingerprint) {
  require open(bytes, follows) is not none, other != follows
  claim open(bytes, other) is none
}

// Whether the bytes in `start..end` are one or more good parts, each of which follows the last.
pub spec fn are_parts(bytes: [u8], start: Int, end: Int, follows: Fingerprint) -> Bool {
  require 0 <= start <= bytes.size <= 1 << 48
  decreases bytes.size - start
  claim if result { start < end <= bytes.size }

  part = open(bytes[start..], follows) else return false
  start + part.size == end or are_parts(bytes, start + part.size, end, part.reaches)
}
