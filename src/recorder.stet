// Writes an invented match as a live one, a second at a time.
import file_details
import io
import random { Rng }
import system { Disk }
import tasks
import ./generator { ByteSupply }
import ./live { Place }
import ./options { Generate }
import ./output
import ./seconds { second_ms }
import ./tables { Tables }

// Another program has taken a recording's last name.
pub data Lost { name: Text }

pub fn Lost.message(self) -> Text {
  "\"{@name}\" was removed or replaced while it was being recorded, so the recording is lost"
}

// `rng` gives the samples. Once each second is in the file, `announce` gets the times at which it
// starts and ends. From the first second on, the file is a sound match wherever the program stops.
pub fn record<E>(options: Generate, tables: Tables, take rng: Rng, announce: fn(Int, Int) fails E) {
  identity = generator.identity(options.seed, options.length.ms, options.languages.codes)
  (opening, place) = live.opening(identity, seconds.channels_of(tables))
  var play = Play { tables, samples: ByteSupply(rng, tables.sample_bytes()), place }
  began = Clock.monotonic()

  // The first second doesn't wait for --speed. There's no file if --out is /dev/null.
  recording = output.start_recording(options.out.path(), opening + play.next_second())
  if recording is some(file) { fail_if_lost(file) }
  announce(0, play.reached)

  stop = options.until?.ms else tables.length()
  while play.reached < stop {
    start = play.reached
    before = copy play.place
    block = play.next_second()
    if options.speed is some(speed) { sleep_until(began + Duration.from_ms(play.reached) / speed) }
    if recording is some(file) { append(file, before, block) }
    announce(start, play.reached)
  }

  if recording is some(file) { sync(file) }
}

// A match that's being played, and how far it has got in milliseconds and in its file.
type Play { tables: read Tables, samples: ByteSupply, place: Place, reached: Int = 0 }

// Returns the bytes that add the next second to the file.
fn Play.next_second(edit self) -> List<u8> {
  second = seconds.second_of(@tables, @reached / second_ms)
  @reached += second.length
  samples = @samples.next(Size(second.sample_bytes()))

  // allow(slow-guard): it only loops over the tracks.
  @place.add_second(second, samples, is_last: @reached == @tables.length())
}

fn sleep_until(time: MonotonicTime) {
  pause = time - Clock.monotonic()
  if pause > 0s { _ = tasks.sleep(pause) }
}

fn append(recording: io.File, place: Place, block: [u8]) {
  place.fail_if_overwritten(recording)
  recording.write_at(place.end, block)
  fail_if_lost(recording)
}

// A file that has lost its name can't be synced, and `Lost` says so more plainly than the disk.
fn sync(recording: io.File) {
  recording.sync() catch e {
    fail_if_lost(recording)
    fail e
  }
}

// A recording that has only been moved still has a name.
fn fail_if_lost(recording: io.File) fails Lost | io.Error {
  if file_details.metadata_of(recording).links == 0 {
    _ = Disk.close(recording.handle)  // If it were dropped, the library would add its own warning.
    fail Lost { name: recording.name }
  }
}
