// A live match's file, as FORMAT.md describes it.
import crc
import io
import ./damage { Damage, read_bytes }
import ./runs { TooLarge, Total }
import ./seconds { Channel, Joined, Second, second_ms }
import ./table_format
import ./tables { Tables }

const magic = "CRICLIVE"
const preamble_size = 16
const header_size = 20

table Kind | tag: Str {
  tracks   | "TRKS"
  play     | "PLAY"
  last     | "LAST"
}

// How far a file has been written or read, with enough of its bytes to know it again.
pub type Place {
  preamble: List<u8>,     // The magic and the identity.
  header: List<u8> = [],  // That of the latest block, which begins at `header_start`.
  header_start: Int = 0,
  checksum: u32,  // The next header's checksum goes on from this one.
  pub readonly end: Size,
}

fn Place.after_preamble(preamble: [u8]) -> Place {
  Place { preamble: copy preamble, checksum: crc.crc32(0, preamble), end: preamble.size }
}

fn Place.pass_block(edit self, header: [u8], size: Int) {
  require header.size == header_size

  @header = copy header
  @header_start = @end
  @checksum = header.load_be32(16)
  @end += size
}

// Fails unless the file is still the same recording, and reaches at least this far. Its
// size and time can't tell, since a live match grows.
pub fn Place.fail_if_overwritten(self, file: io.File) fails io.Error {
  if file.size() < @end
      or file.read_exact(@header_start, @header.size) != @header
      or file.read_exact(0, @preamble.size) != @preamble {
    fail file.error(:changed)
  }
}

// Returns the bytes that come before a match's first second, and the place after them.
pub fn opening(identity: u64, channels: [Channel]) -> (List<u8>, Place) {
  preamble = concat([magic, identity.be_bytes()])
  var place = Place.after_preamble(preamble)
  block = place.add_block(:tracks, table_format.encode_channels(channels), [])
  (preamble + block, place)
}

// Returns the bytes that add a second to the file, and moves past them.
pub fn Place.add_second(edit self, second: Second, samples: [u8], is_last: Bool) -> List<u8> {
  require samples.size == second.sample_bytes()

  @add_block(if is_last { :last } else { :play }, table_format.encode_second(second), samples)
}

fn Place.add_block(edit self, kind: Kind, table_bytes: [u8], samples: [u8]) -> List<u8> {
  fields =
    concat([kind.tag, u64(table_bytes.size).be_bytes(), crc.crc32(0, table_bytes).be_bytes()])
  header = concat([fields, crc.crc32(@checksum, fields).be_bytes()])
  block = concat([header, table_bytes, samples])
  @pass_block(header, block.size)
  block
}

pub fn is_live(file: io.File) -> Bool fails io.Error {
  file.stat().kind is :file and file.read_exact(0, magic.size) == magic.bytes
}

// An open live match, and the checked tables of the whole seconds that have been read from it.
pub type Reader {
  pub readonly file: read io.File,
  pub readonly place: Place,
  pub readonly joined: Joined,
  pub readonly is_finished: Bool = false,
}

// Reads all that's been recorded, which has to be at least a second.
pub fn Reader.open(file: io.File) -> Reader fails Damage | TooLarge | io.Error {
  preamble = file.read_exact(0, preamble_size) else fail Damage.cut_short
  if not preamble.starts_with(magic) { fail Damage.unknown_format }

  var place = Place.after_preamble(preamble)
  block = place.read_block(file, file.size()) else fail Damage.cut_short
  if block.kind is not :tracks { fail Damage.bad_blocks }
  place.pass_block(block.header, header_size + block.table_bytes.size)

  var reader = Reader {
    file,
    place,
    joined: Joined(table_format.decode_channels(block.table_bytes)),
  }

  reader.catch_up()
  if reader.joined.length == 0 { fail Damage.cut_short }
  reader
}

// Reads the seconds that have become whole since the last call.
pub fn Reader.catch_up(edit self) fails Damage | TooLarge | io.Error {
  claim never uses files except [files.read]

  // It never stops short, at damage or anywhere else: what's left is nothing or part of a second.
  claim every contents: List<u8> {
    if succeeds and io.holds(@file.name, contents) {
      @place.end <= contents.size
        and if @is_finished {
          @place.end == contents.size
        } else {
          @place.stops_before_samples(contents) or @place.stops_in_samples(contents)
        }
    }
  }

  @place.fail_if_overwritten(@file)
  file_size = @file.size()
  while not @is_finished {
    invariant every contents: List<u8> {
      if io.holds(@file.name, contents) { @place.end <= contents.size == file_size }
    }

    if not @read_second(file_size) { return }
  }

  if file_size > @place.end { fail Damage.bad_blocks }
}

// Returns false, and stays where it is, if the next second isn't whole.
fn Reader.read_second(edit self, file_size: Size) -> Bool fails Damage | TooLarge | io.Error {
  claim never uses files except [files.read]
  claim @file.name == old @file.name
  claim if succeeds and not result { identical(self, old self) }
  claim every contents: List<u8> {
    if succeeds and io.holds(@file.name, contents) and contents.size == file_size {
      if result {
        (old @place).has_second_up_to(@place.end, contents) and @place.end <= contents.size
      } else {
        @place.stops_before_samples(contents) or @place.stops_in_samples(contents)
      }
    }
  }

  block = @place.read_block(@file, file_size) else return false
  if block.kind is :tracks { fail Damage.bad_blocks }
  second = table_format.decode_second(block.table_bytes)
  if block.kind is :play and second.length < second_ms { fail Damage.malformed_tables }

  samples_start = @place.end + header_size + block.table_bytes.size
  end = samples_start + second.sample_bytes()
  if end > file_size { return false }

  @joined.add(second, Total.of(samples_start) else fail TooLarge {})
  @place.pass_block(block.header, Int(end) - @place.end)
  @is_finished = block.kind is :last
  true
}

pub fn Reader.into_tables(take self) -> Tables fails Damage | TooLarge {
  // No chunk lies beyond the whole seconds, since tables keep their chunks inside their data.
  claim if succeeds { result.data_size == old @place.end }

  data_size = Total.of(@place.end) else fail TooLarge {}
  (take @joined).into_tables(data_size)
}

// A block's header and tables, which both match their checksums.
data Block { kind: Kind, header: List<u8>, table_bytes: List<u8> }

// Reads the block that's next in a file of this size, or returns none if the file ends before the
// block's tables do.
fn Place.read_block(self, file: io.File, file_size: Size) -> Block? fails Damage | io.Error {
  claim never uses files except [files.read]

  // A block is taken only if it matches both checksums, and passed over only if it's cut off.
  claim every contents: List<u8> {
    if succeeds and io.holds(file.name, contents) and contents.size == file_size {
      if result is some(block) {
        @has_sound_tables(contents)
          and block.header == contents[@end..@end + header_size]
          and block.table_bytes == contents[@end + header_size..@tables_end(contents)]
      } else {
        @stops_before_samples(contents)
      }
    }
  }

  tables_start = @end + header_size
  if tables_start > file_size { return none }

  header = read_bytes(file, @end, header_size)
  if header.load_be32(16) != crc.crc32(@checksum, header[..16]) { fail Damage.bad_checksum }
  kind = Kind.all.first_where(each => header.starts_with(each.tag)) else fail Damage.bad_blocks
  tables_size = header.load_be64(4)
  if tables_size > file_size - tables_start { return none }

  table_bytes = read_bytes(file, tables_start, Int(tables_size))
  if header.load_be32(12) != crc.crc32(0, table_bytes) { fail Damage.bad_checksum }
  Block { kind, header, table_bytes }
}

// ## What comes after a place in a file with these contents, for the claims

spec fn Place.has_sound_header(self, contents: [u8]) -> Bool {
  @end + header_size <= contents.size
    and contents.be32(@end + 16) == crc.crc32_of(@checksum, contents[@end..@end + 16])
}

spec fn Place.tables_end(self, contents: [u8]) -> Int {
  @end + header_size + (contents.be64(@end + 4) else 0)
}

spec fn Place.has_sound_tables(self, contents: [u8]) -> Bool {
  @has_sound_header(contents)
    and @tables_end(contents) <= contents.size
    and contents.be32(@end + 12)
      == crc.crc32_of(0, contents[@end + header_size..@tables_end(contents)])
}

// Whether the file ends inside the next header, or inside the tables that a sound header announces.
spec fn Place.stops_before_samples(self, contents: [u8]) -> Bool {
  contents.size < @end + header_size
    or (@has_sound_header(contents) and contents.size < @tables_end(contents))
}

// Whether the next second's tables are sound, and announce samples that end at this offset.
spec fn Place.has_second_up_to(self, offset: Int, contents: [u8]) -> Bool {
  @has_sound_tables(contents)
    and table_format.decode_second(
      contents[@end + header_size..@tables_end(contents)]
    ) returns second
    and offset == @tables_end(contents) + second.sample_bytes()
}

// Whether the file ends inside the samples that the next second's sound tables announce.
spec fn Place.stops_in_samples(self, contents: [u8]) -> Bool {
  @has_sound_tables(contents)
    and table_format.decode_second(
      contents[@end + header_size..@tables_end(contents)]
    ) returns second
    and contents.size < @tables_end(contents) + second.sample_bytes()
}
