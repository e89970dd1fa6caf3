# Notes

## Open questions
- **Is a match cut while it's still being recorded?** SPEC.md wants a clip "moments after" a wicket,
  but says nothing of a file that's growing. This program takes finished files only, and makes the
  cut quick by reading just the tables and the clips' own bytes.
- **What should a range that runs past the end of the match give?** It's refused, since a clip that's
  silently shorter than was asked for could miss the wicket.

## Rules that must always hold
1. Every clip's stored picture begins at the last keyframe at or before the start that I asked for.
2. I see and hear just the ranges that I asked for, in my order. The lead-in is hidden, and nothing
   is missing from the end.
3. Sample bytes are copied unchanged.
4. Picture and commentary never drift apart by more than one sample, however many clips are joined.
5. I get the languages that I asked for, and no others.
6. A cut never harms the match, and never leaves half a highlight file.
7. A file whose tables are damaged is refused, and not cut wrongly.
