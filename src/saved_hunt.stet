// The bytes of a saved hunt: its history, and then a checksum of that.
import bytes
import crc
import ./hunt { History, Hunt }

// No saved hunt is near this size, since a hunt has at most 90 casts.
pub const max_bytes = 16_384

const checksum_bytes = 4

pub fn encode(history: History) -> List<u8> {
  var contents = bytes.encode(history)
  contents.put_le32(crc.crc32(0, contents))
  contents
}

// Returns none unless the bytes are whole, and their moves are ones that the rules allow.
pub fn decode(contents: [u8]) -> Hunt? {
  end = try Size.of(contents.size - checksum_bytes)
  if contents.le32(end) != crc.crc32(0, contents[..end]) { return none }
  Hunt.resume(try bytes.try_decode<History>(contents[..end]))
}
