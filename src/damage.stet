// What can be wrong with a file that's read, whether it's plain or live.
import io

pub table Damage   | message: Str {
  unknown_format   | "it isn't a match or a highlight file"
  cut_short        | "it's cut short"
  bad_sections     | "it doesn't consist of one table section and one data section"
  bad_blocks       | "it doesn't consist of a list of tracks and then seconds, up to its last one"
  bad_checksum     | "its tables don't match their checksum"
  malformed_tables | "its tables are malformed"
  bad_tracks       | "it doesn't have a picture track and then one track for each language"
  bad_counts       | "a track's tables disagree about the number of samples"
  bad_chunks       | "a track's chunks don't fit its samples or the data section"
  shared_bytes     | "two of its chunks are on the same bytes"
  bad_edits        | "its edit list is empty, or runs past the end of a track"
}

// Reads bytes that the file has to have.
pub fn read_bytes(file: io.File, at: Int, size: Int) -> List<u8> fails Damage | io.Error {
  file.read_exact(at, size) else fail Damage.cut_short
}
