const earlier = Fingerprint { contents: 1, empty_stores: 2 }
const later = Fingerprint { contents: 3, empty_stores: 4 }

fn sealed(body: [u8], version: Version = 1) -> List<u8> {
  var bytes = blank_header()
  bytes.extend(body)
  seal(edit bytes, version, earlier, later)
  bytes
}

test "a sealed part opens, whatever comes after it" (body: List<u8>, rest: List<u8>) {
  version: Version = each(1, 2)
  bytes = sealed(body, version) + rest
  expect open(bytes, earlier)
    == Part { version, body, reaches: later, size: bytes.size - rest.size }
}

test "a part only opens after what it follows" {
  other = each(fingerprint.nothing, later, Fingerprint { ..earlier, empty_stores: 0 })
  expect open(sealed("body"), other) is none
}

test "a part that's cut short or has a changed byte doesn't open" {
  bytes = sealed("body", each(1, 2))
  for at in 0..bytes.size {
    expect open(bytes[..at], earlier) is none
    for flipped in 1..256 {
      var changed = bytes + bytes
      changed[at] ^= u8(flipped)
      expect open(changed, earlier) is none
    }
  }
}

test "a part of another version doesn't open, even with the right checksum" {
  var bytes = sealed("body")
  bytes[3] = each(u8(0), 3)
  bytes.store_le64(bytes.size - 8, crc.crc64(0, bytes[..bytes.size - 8]))
  expect open(bytes, earlier) is none
}
