// A live match's file, as FORMAT.md describes it.
import crc
import io
import ./seconds { Channel, Second }
import ./tables

const magic = "CRICLIVE"
const header_size = 20

table Kind | tag: Str {
  tracks   | "TRKS"
  play     | "PLAY"
  last     | "LAST"
}

// How far a file has been written or read, with enough of its bytes to know it again.
pub type Place {
  preamble: List<u8>,     // The magic and the identity.
  header: List<u8> = [],  // That of the latest block, which begins at `header_start`.
  header_start: Int = 0,
  checksum: u32,  // The next header's checksum goes on from this one.
  pub readonly end: Int,
}

fn Place.after_preamble(preamble: [u8]) -> Place {
  Place { preamble: copy preamble, checksum: crc.crc32(0, preamble), end: preamble.size }
}

fn Place.pass_block(edit self, header: [u8], size: Int) {
  require header.size == header_size

  @header = copy header
  @header_start = @end
  @checksum = header.load_be32(16)
  @end += size
}

// Fails unless the file is still the same recording, and reaches at least this far. Its
// size and time can't tell, since a live match grows.
pub fn Place.fail_if_overwritten(self, file: io.File) fails io.Error {
  if file.size() < @end
      or file.read_exact(@header_start, @header.size) != @header
      or file.read_exact(0, @preamble.size) != @preamble {
    fail file.error(:changed)
  }
}

// Returns the bytes that come before a match's first second, and the place after them.
pub fn opening(identity: u64, channels: [Channel]) -> (List<u8>, Place) {
  preamble = concat([magic, identity.be_bytes()])
  var place = Place.after_preamble(preamble)
  block = place.add_block(:tracks, tables.encode_channels(channels), [])
  (preamble + block, place)
}

// Returns the bytes that add a second to the file, and moves past them.
pub fn Place.add_second(edit self, second: Second, samples: [u8], is_last: Bool) -> List<u8> {
  require samples.size == second.sample_bytes()

  @add_block(if is_last { :last } else { :play }, tables.encode_second(second), samples)
}

fn Place.add_block(edit self, kind: Kind, index: [u8], samples: [u8]) -> List<u8> {
  fields = concat([kind.tag, u64(index.size).be_bytes(), crc.crc32(0, index).be_bytes()])
  header = concat([fields, crc.crc32(@checksum, fields).be_bytes()])
  block = concat([header, index, samples])
  @pass_block(header, block.size)
  block
}
