# Notes

## Rules that must always hold
1. Every clip's stored picture begins at the last keyframe at or before the clip's start, which
   `--before` moves.
2. I see and hear just the ranges that I asked for, in my order, each with all of its extra play
   unless the file starts or ends first. The lead-in is hidden, and nothing is missing from the end.
   Extra play of 0 is the same as none, in every highlight and every refusal.
3. Sample bytes are copied unchanged.
4. Picture and commentary never drift apart by more than one sample, however many clips are joined.
5. I get the languages that I asked for, and no others.
6. A cut never harms the match, whether it succeeds or fails, and never leaves half a highlight file.
7. A file whose tables are damaged is refused. It's never cut wrongly, or taken for a shorter match.
8. Wherever a live match's file stops, every whole second in it can be cut, and nothing beyond them
   is used. Whenever it's cut, the highlight is byte for byte the one that the plain match gives.
9. If another recording overwrites a live match during a cut or a wait, the highlight never mixes
   the two.
10. No command replaces a recording while its recorder runs.
11. The same options give the same match, and the same cut the same highlight, in every version.

## Other rules
### Ranges and options
- A range includes its start and leaves out its end, and can't be empty. Its refusals and their
  messages go by how it's written, without its extra play.
- Ranges may overlap or repeat, and each is stored in full.
- `--before` and `--after` take a time of any length, even one that's too long for a range.
- A line of `--clips` may end in LF, CR LF, CR or any of Unicode's other line ends.
- A highlight's times are those that a viewer sees, so cutting it again never shows a lead-in. A range
  that crosses a join becomes an edit for each side, and each is stored from its own keyframe.
- An empty `--languages` is refused, and so is one that names a language twice.
- An option that's given twice is refused, apart from `--live`, which has no value to lose.
- A cut with no range exits with 2, whatever state the match is in.

### Files
- A match and `--out` have to be files, and not pipes. `--out` may also be /dev/null.
- Bytes of the match that belong to no sample are allowed, and are never copied to a highlight.
- A match or a `--clips` file with a leftover's name is refused before any other mistake in the cut,
  even having no ranges. So is a list that `< FILE` reads from one, unless a range on the command line
  is malformed. `info` reads a leftover.
- Commands take turns at replacing a file, so one that's suspended in that instant holds up the others.
- Ctrl-C, SIGTERM or SIGHUP stops a command and removes its draft. That waits until the tables are
  worked out, for at most 5 s. After that, a second Ctrl-C or a power cut, a leftover may stay.

### Generated matches
- A match has ten wickets, one in each tenth. A wicket's range runs from 12 s before it to 8 s after,
  or as much of that as the match has. Every sample of its commentary is a keyframe.
- `generate --live` has the same samples, chunks and wickets as `generate`. After N seconds it holds
  the samples that begin before N seconds.
- `--speed` and `--until` don't change the bytes, so an unfinished match is the start of the whole.
- With `--speed`, each second after the first is written when it has been played, and a recorder
  that's late catches up.

### Live matches
- Whether `--out` is being recorded is checked at the start, and again when the draft is ready. If
  it's also the cut's own match, the exit code is 2.
- A recorder holds a lock on its file's first byte, so it doesn't start on a disk without locks. Any
  file with that byte locked counts as being recorded. One that this user can neither read nor write
  isn't replaced, since it might be.
- A kill, or a failure to print a wicket, also leaves an unfinished match.
- A recorder whose file is overwritten in place also stops at its next second with 1, and prints no
  more wickets. One whose file is moved goes on even if another file takes the old name. A file that
  still has a hard link counts as moved, and one that goes to another disk as removed.
- A second that's only partly written is ignored, unless its header or its tables are all there and
  are damaged. A file with no whole second is refused as cut short, even with `--wait`.
- Bytes after the last second of a finished match are damage.
- `--wait` counts from when the ranges have been read. It only waits for ranges and their extra play,
  so a missing file or language, damage or an `--out` that can't be written is reported at once.
- A wait ends with 1 as soon as the match is overwritten, replaced, moved or removed.
- A live match of 30 hours is at most a tenth larger than the plain one, and ten wickets are cut from
  it in under two seconds.
