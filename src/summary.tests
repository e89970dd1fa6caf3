import ./fixtures { six_sample_track, table_of }
import ./tables { Track }

test "each track and each edit has a line" {
  picture = Track { ..six_sample_track(:picture), edit_starts: [25_000, 40_000] }
  english = Track {
    ..six_sample_track(:commentary("en"), offset: 57),
    edit_starts: picture.edit_starts,
  }

  expect describe(Tables.of(table_of([100, 250]), [picture, english], 102)).lines() == [
    "plays for 0:00:00.350",
    "",
    "track    rate  samples  keyframes  chunks  bytes",
    "picture   100        6          3       3     30",
    "en        100        6          3       3     30",
    "",
    "edit  plays at                 hidden lead-in",
    "   1  0:00:00.000-0:00:00.100          250 ms",
    "   2  0:00:00.100-0:00:00.350            0 ms",
  ]
}
