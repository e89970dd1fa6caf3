# Notes

## Open questions
None.

## Rules that must always hold
1. Every clip's stored picture begins at the last keyframe at or before the start that I asked for.
2. I see and hear just the ranges and the extra play that I asked for, in my order. The lead-in is
   hidden, and nothing is missing from the end.
3. Sample bytes are copied unchanged.
4. Picture and commentary never drift apart by more than one sample, however many clips are joined.
5. I get the languages that I asked for, and no others.
6. A cut never harms the match, whether it succeeds or fails, and never leaves half a highlight file.
7. A file whose tables are damaged is refused, and not cut wrongly.
8. A highlight from a live match, whenever it's cut, is byte for byte the one that the same cut of
   the plain match gives.
9. Wherever a live match's file stops, every whole second in it can be cut, and nothing beyond them
   is used.
10. A live match with damaged tables is refused, and never passes for a shorter one.
11. If another recording overwrites a live match during a cut or a wait, the highlight never mixes
    the two.
12. Each clip shows its range and all the extra play that I asked for, unless the match starts or
    ends first.
13. `--before 0` and `--after 0` change no highlight and no refusal.
14. No command replaces a recording while its recorder runs.
15. The same options give the same match, and the same cut the same highlight, as they always have.

## Other rules
- A range includes its start and leaves out its end, and can't be empty.
- A cut with no range exits with 2, whatever state the match is in.
- A range that runs past the end of a finished match is refused, and so are an empty `--languages`
  and a file whose tracks share bytes.
- Samples have no checksums, and neither memory nor a cut's size has a limit.
- Ranges may overlap or repeat. Each is stored in full, and none are merged or sorted.
- `--before` and `--after` move the start and the end of every range, and rule 1 goes by the moved
  start. They take a time of any length, even one that's too long for a range.
- Whether a range is empty or runs past the end goes by how it's written, and so do the messages.
- Ranges on the command line come before those from `--clips`.
- A line of `--clips` may end in LF, CR LF, CR or any of Unicode's other line ends.
- A highlight's times are those that a viewer sees, so cutting it again never shows a lead-in. A range
  that crosses a join becomes an edit for each side, and each is stored from its own keyframe.
  Extra play crosses joins too, and stops at the highlight's own start and end.
- Commentary is stored from its own last keyframe, which in a generated match is any sample.
- Bytes of the match that belong to no sample are allowed, and are never copied to a highlight.
- A highlight's languages come in the order that they're asked for. Naming one twice is refused.
- An option that's given twice is refused, apart from `--live`, which has no value to lose.
- `--out` replaces a file that's there, unless it's being recorded, or is the match or the `--clips`
  file. That includes a plain, unread `--clips - < FILE`. If `--out` has become one of those by the
  time that the highlight is ready, the cut exits with 1 and leaves it alone.
- Commands take turns at replacing a file, so one that's suspended in that instant holds up the others.
- Ctrl-C, SIGTERM or SIGHUP stops a command and removes its unfinished file, unless that's a live
  match with a whole second. That waits until the tables are worked out, for at most 5 s. After
  that, a second Ctrl-C, `kill -9` or a power cut, a hidden `.NAME.….saving~` may stay beside
  `--out`, until the next save under that name.
- A match or a `--clips` file with such a hidden name is refused with 2, before any other mistake in
  the cut, even having no ranges. So is a list that `< FILE` reads from one. `info` reads it.
- A match and `--out` have to be files, and not pipes.
- A generated match has ten wickets, one in each tenth. A wicket's range runs from 12 s before it to
  8 s after, or as much of that as the match has. The same options give the same file.

### Live matches
- `generate --live` has the same samples, chunks and wickets as `generate`. Its file replaces `--out`
  once the first second is whole. After N seconds it holds the samples that begin before N seconds.
- `--speed` and `--until` don't change the bytes, so an unfinished match is the start of the whole.
- The first second is written at once. With `--speed`, each later one is written when it has been
  played, and a recorder that's late catches up.
- A `generate` or a `cut` whose `--out` is a running recorder's file, by any name, exits with 1. That's
  checked at the start, and again when the new file is ready. If it's the cut's own match, it's 2.
- A recorder holds a lock on its file's first byte, so it doesn't start on a disk without locks. Any
  file with that byte locked counts as being recorded. One that this user can neither read nor write
  isn't replaced, since it might be.
- A signal, a kill, a full disk or a failure to print a wicket leaves an unfinished match.
- A recorder whose file is overwritten in place, removed or replaced stops at its next second with 1,
  and prints no more wickets. One whose file is moved goes on, even if another file takes the old name.
  A file that still has a hard link counts as moved, and one that goes to another disk as removed.
- A second that's only partly written is ignored, unless its header or its tables are all there and
  are damaged. A file with no whole second is refused as cut short, even with `--wait`.
- Bytes after the last second of a finished match are damage.
- A cut of an unfinished match needs each range and all of its `--after` to be recorded. So an
  `--after` that reaches past the match's end can only be cut once the match has finished.
- `--wait` counts from when the ranges have been read. It only waits for ranges and their extra play,
  so a missing file or language, damage or an `--out` that can't be written is reported at once.
- A wait ends with 1 as soon as the match is overwritten, replaced, moved or removed. It doesn't
  follow a new recording under the same name.
- A live match of 30 hours is at most a tenth larger than the plain one, and ten wickets are cut from
  it in under two seconds.
