import system { FakeDisk }
import ./player

with Fs, Disk, FileInfo, FileControl = FakeDisk.new()

// A block whose checksums will be right, whatever is in it.
data Raw { kind: Kind, table_bytes: List<u8>, samples: List<u8> = [] }

fn file_of(blocks: [Raw], identity: u64 = 1) -> List<u8> {
  var bytes = concat([magic, identity.be_bytes()])
  var place = Place.after_preamble(bytes)
  for block in blocks {
    bytes += place.add_block(block.kind, block.table_bytes, block.samples)
  }

  bytes
}

// One picture track, with a sample of four bytes in each second. These are worked out by hand.
fn tracks() -> Raw { Raw { kind: :tracks, table_bytes: [0, 1] } }

fn second(kind: Kind, length: [u8] = [0xe8, 7]) -> Raw {
  Raw {
    kind,
    table_bytes: concat([length, [0, 1, 1, 1, 1, 1, 4, 1, 1, 1]]),
    samples: copy "pict".bytes,
  }
}

// Returns how long the file plays for, whether it's finished, and where the bytes that it uses end.
fn state_of(bytes: [u8]) -> (Int, Bool, Int) {
  Fs.files["match"] = copy bytes
  file = io.open("match")
  reader = Reader.open(file)
  is_finished = reader.is_finished
  tables = reader.into_tables()
  (Int(tables.length()), is_finished, Int(tables.data_size))
}

fn is_refused(bytes: [u8]) -> Bool {
  _ = state_of(bytes) catch Damage(_) { return true }
  false
}

// The list of tracks ends at byte 38, and each second has 36 bytes, of which the last 4 are
// samples.
fn three_seconds(last: Kind, identity: u64 = 1) -> List<u8> {
  file_of([tracks(), second(:play), second(:play), second(last)], identity)
}

test "wherever the file stops, its whole seconds are read, and no more" {
  whole = three_seconds(:last)
  ends = [74, 110, 146]
  expect whole.size == 146 and player.blocks_of(whole).map(block => block.1) == [38, 74, 110, 146]
  for size in 0..=whole.size {
    count = ends.count(end => end <= size)
    if count == 0 {
      expect state_of(whole[..size]) fails Damage.cut_short
    } else {
      expect state_of(whole[..size]) == (count * 1000, count == 3, ends[count - 1])
    }
  }
}

test "a file that grows a byte at a time is followed" {
  whole = three_seconds(:last)
  Fs.files["match"] = copy whole[..74]
  file = io.open("match")
  growing = io.open_to_write("match")
  var reader = Reader.open(file)
  for at in 74..whole.size {
    growing.add(whole[at..at + 1])
    reader.catch_up()
    count = [74, 110, 146].count(end => end <= at + 1)
    expect reader.joined.length == count * 1000 and reader.is_finished == (count == 3)
  }
}

fn is_sample(at: Int) -> Bool { at >= 38 and (at - 38) % 36 >= 32 }

test "any other value of any byte but a sample's is refused" {
  sound = three_seconds(each(:play, :last))
  for at in 0..sound.size {
    for change in 1..256 {
      var damaged = copy sound
      damaged[at] ^= u8(change)
      expect is_refused(damaged) == not is_sample(at)
    }
  }
}

test "a byte that's lost from or added to any header or table is refused" {
  sound = three_seconds(each(:play, :last))
  for at in 0..sound.size {
    if is_sample(at) { continue }
    expect is_refused(sound[..at] + sound[at + 1..])
    expect is_refused(sound[..at] + [0xaa] + sound[at..])
  }
}

test "a second that's blanked, dropped, repeated, moved or another recording's is refused" {
  sound = three_seconds(:play)
  other = three_seconds(:play, identity: 2)
  expect is_refused(sound[..110] + List.filled(36, u8(0)))
  expect is_refused(sound[..74] + sound[110..])
  expect is_refused(sound + sound[110..])
  expect is_refused(sound[..74] + sound[110..] + sound[74..110])
  expect is_refused(sound[..110] + other[110..])
}

test "blocks that are out of place are refused, even with right checksums" {
  expect state_of(file_of([tracks(), second(:last, length: [1])])).0 == 1
  expect state_of(file_of([tracks(), second(:play, length: [1])])) fails Damage.malformed_tables
  expect state_of(file_of([second(:play), second(:play)])) fails Damage.bad_blocks
  expect state_of(file_of([tracks(), second(:play), tracks()])) fails Damage.bad_blocks
  expect state_of(file_of([tracks(), second(:last), second(:play)])) fails Damage.bad_blocks
  expect state_of(three_seconds(:last) + [0]) fails Damage.bad_blocks
  expect state_of(file_of([
    Raw { kind: :tracks, table_bytes: [0, 1, 0, 1] },
  ])) fails Damage.bad_tracks
}

// The checksums hide most damage from the checks behind them, so this test mends them.
test "tables that are wrong in one byte are refused, or else read without a panic" {
  for at in 0..second(:play).table_bytes.size {
    for byte in 0..256 {
      var odd = second(:play)
      odd.table_bytes[at] = u8(byte)
      bytes = file_of([tracks(), second(:play), odd, second(:last)])
      expect is_refused(bytes) or state_of(bytes).2 <= bytes.size
    }
  }
}
