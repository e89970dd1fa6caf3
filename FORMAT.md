# The container
A plain match and a highlight have the same format, and a live match has [its own](#live-matches).
A plain file is the eight bytes `CRICKET1`, and then two sections in either order. A generated match
has its tables last, as a recorder would leave them. A highlight has them first, so that it can play
while it downloads.

A section begins with a header of 12 bytes: a tag of four letters, and the section's size with that
header, as a big-endian 64-bit number.

- `DATA` holds the samples, which are opaque.
- `TABL` holds the big-endian CRC-32 of the tables, and then the tables.

## The tables
A *number* is an unsigned LEB128. A *table* is its number of runs, and then two numbers for each
run: a count, and a value that's repeated so many times. Both are at least 1, and a table's items
add up to at most 2^52.

| Field | Form | Meaning |
|-|-|-|
| edit lengths | table | For each edit, its milliseconds. There's at least one. |
| track count | number | The picture's track is first, and then there's one for each language. |

Then each track has:

| Field | Form | Meaning |
|-|-|-|
| language | number, bytes | A size and two or three lower-case letters, or just 0 for the picture. |
| rate | number | Ticks in a second, from 1 to 2^32 - 1. |
| durations | table | For each sample, its ticks. The first sample begins at tick 0. |
| sizes | table | For each sample, its bytes. |
| keyframes | table | For each keyframe, the samples from it up to the next. The first sample is one. |
| chunk lengths | table | For each chunk, how many samples lie back to back in it. |
| chunk offsets | table | For each chunk, its offset less that of the chunk before. |
| edit starts | numbers | For each edit, where it begins in this track, in thousandths of a tick. |

Offsets count from the tag of `DATA`, so the tables are the same wherever they're put. A track's
chunks are in order. No two chunks overlap, whether they're in one track or in two, and a file in
which any do is damaged. There may be unused bytes before, between and after the chunks.

## Playing it
The edits play one after another. At `t` milliseconds into an edit, each track is at
`edit start + t * rate` thousandths of a tick. A player decodes from the last keyframe at or before
the edit's start, and shows nothing until that start.

That sum is exact at any rate, and an edit's length is shared by all the tracks. So nothing is
rounded, and there's no error to build up from one clip to the next.

## Live matches
A live match only ever grows at its end, and no byte of it is written twice. It's the eight bytes
`CRICLIVE`, eight bytes of *identity*, and then blocks. Different recordings have different
identities. A block has a header of 20 bytes, then its tables, and then any samples.

| Header field | Bytes | Meaning |
|-|-|-|
| tag | 4 | `TRKS`, `PLAY` or `LAST`. |
| tables' size | 8 | Big-endian, as are the checksums. |
| tables' checksum | 4 | The CRC-32 of the block's tables. |
| header's checksum | 4 | The CRC-32 of the file's first 16 bytes, followed by the first 16 bytes of every header so far, this one included. |

So a block only fits in its own place in its own recording, and no size is believed until it has
been checked.

The first block is `TRKS`, and has no samples. Its tables are the language and the rate of each
track, as above. Each later block is one second of play. It's `PLAY` unless it's the match's last,
which is `LAST`. That marks the match as finished, and nothing may follow it. A second's tables begin
with a number, its milliseconds, which is 1000 for `PLAY` and from 1 to 1000 for `LAST`. Then each
track has these, for its samples that begin in that second. If there are none, the tables are empty.

| Field | Form | Meaning |
|-|-|-|
| mid-group | number | 1 if the first sample isn't a keyframe, and otherwise 0. A track's very first sample is one. |
| durations | table | For each sample, its ticks. |
| sizes | table | For each sample, its bytes. |
| keyframes | table | For the first sample and each later keyframe, the samples from it up to the next keyframe or the end of the second. |

The samples follow back to back, a track at a time, and each track's are one chunk. After any second,
every track's samples last at least as long as the seconds so far. The match has one edit, which is
all of those seconds, from tick 0 of each track.

### Reading one that isn't finished
A second is *whole* if the file has all of its header, tables and samples. A reader takes the blocks
in order, and stops at the first that isn't whole. It checks each header and each block's tables
that the file has in full, and refuses the file if any is wrong. So damage can't be mistaken for the
place where the recorder has got to.
