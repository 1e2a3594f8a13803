// The bytes of a saved hunt: its history, and then a checksum of that.
import bytes
import crc
import ./hunt { History, Hunt }

// No saved hunt is near this size, since a hunt has at most 90 casts.
pub const max_bytes = 16_384

const checksum_bytes = 4

pub fn encode(history: History) -> List<u8> {
  var contents = bytes.encode(history)
  contents.put_le32(crc.crc32(0, contents))
  contents
}

// Returns none unless the bytes are whole, and their moves are ones that the rules allow.
pub fn decode(contents: [u8]) -> Hunt? {
  claim if result is some(found) { found.is_resumable() }

  Hunt.resume(try bytes.try_decode<History>(try checked(contents)))
}

// Returns what comes before the checksum, if that's right.
fn checked(contents: [u8]) -> [u8]? {
  end = try Size.of(contents.size - checksum_bytes)
  if contents.le32(end) == crc.crc32(0, contents[..end]) { contents[..end] } else { none }
}

// Stopping and resuming changes nothing, given that Stet's format reads back what it wrote. That
// isn't proved of an array of letters, so it's tested.
pub proof fn resuming_changes_nothing(played: Hunt) {
  require played.is_resumable()
  require identical(bytes.try_decode<History>(bytes.encode(played.history)), some(played.history))

  claim identical(decode(encode(played.history)), some(played))
}
