# Notes

## Open questions
- **Is a match cut while it's still being recorded?** SPEC.md wants a clip "moments after" a wicket,
  but says nothing of a file that's growing. This program takes finished files only, and makes the
  cut quick by reading just the tables and the clips' own bytes.
- **What should a range that runs past the end of the match give?** It's refused, since a clip that's
  silently shorter than was asked for could miss the wicket.
- **May two tracks share bytes?** SPEC.md doesn't say. A file in which they do is refused as damaged,
  since one track would be playing the other's samples, and nothing says which. So a recorder can't
  save space by storing one silence for two languages.
- **Should samples have checksums?** They have none, so a damaged sample is copied into a highlight
  with no warning. So is one that's overwritten during the cut by something that keeps the match's
  size and time. A checksum for each chunk would catch both, but it changes the format, and a cut
  would have to read whole chunks.
- **Should a highlight with no commentary be possible?** SPEC.md speaks of a list of languages, and
  an empty `--languages` is refused, so that a script's unset variable can't give a silent clip. The
  alternative is a word for it, such as `--languages none`.

## Rules that must always hold
1. Every clip's stored picture begins at the last keyframe at or before the start that I asked for.
2. I see and hear just the ranges that I asked for, in my order. The lead-in is hidden, and nothing
   is missing from the end.
3. Sample bytes are copied unchanged.
4. Picture and commentary never drift apart by more than one sample, however many clips are joined.
5. I get the languages that I asked for, and no others.
6. A cut never harms the match, and never leaves half a highlight file.
7. A file whose tables are damaged is refused, and not cut wrongly.

## Other rules
- A range includes its start and leaves out its end, and can't be empty. A cut needs at least one.
- Ranges may overlap or repeat. Each is stored in full, and none are merged or sorted.
- Ranges on the command line come before those from `--clips`.
- A line of `--clips` may end in LF, CR LF, CR or any of Unicode's other line ends.
- A highlight's times are those that a viewer sees, so cutting it again never shows a lead-in. A range
  that crosses a join becomes an edit for each side, and each is stored from its own keyframe.
- Commentary is stored from its own last keyframe, which in a generated match is any sample.
- Bytes of the match that belong to no sample are allowed, and are never copied to a highlight.
- A highlight's languages come in the order that they're asked for. Naming one twice is refused.
- An option that's given twice is refused.
- `--out` replaces a file that's there, unless it's the match or the `--clips` file. That includes
  `--clips - < FILE`, unless another program has already read part of that input.
- Ctrl-C, SIGTERM or SIGHUP stops a command and removes its unfinished file. That waits until the
  tables are worked out, for at most 5 s. After that, a second Ctrl-C, `kill -9` or a power cut, a
  hidden `.NAME.….saving~` may stay beside `--out`, until the next save under that name.
- A match and `--out` have to be files, and not pipes.
- A generated match has ten wickets, one in each tenth. A wicket's range runs from 12 s before it to
  8 s after, or as much of that as the match has. The same options give the same file.
