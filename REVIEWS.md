# Reviews

## 2027-01-07, at 41aabba
**I found no bug.** I tried the built program on:
- 4,500 cuts and cuts of cuts, with extra play, of files from my own writer, with clocks from 1 to
  2^32 - 1, rare keyframes, split runs and unused bytes. My own reader of FORMAT.md checked every sample.
- 6,000 cuts of the same matches as live ones, whole or cut short. Each gave the plain match's
  highlight, or was refused because its play wasn't recorded.
- 6,000 files with a changed byte in their tables and a mended checksum. None caused a panic.
- Odd times and options, odd text in `--clips`, odd file names, links, pipes and a limit on file size.
- Waits that meet a signal, an overwrite, a move or another cut with the same `--out`, and 50 waits at
  once on one recorder.
- 30 hours, plain and live. Ten wickets took under a second, and 100,000 shuffled clips under 8 s.

### For the owner to decide
I saw each of these. The notes allow them or leave them open, but they could hurt a user. The worst
is first.

1. **Should a recording that's in progress be protected from another command's `--out`?** Run
   README.md's loop that cuts each wicket, and meanwhile `generate --live --seed 2 -o` the same name.
   The first recording is lost, but its recorder goes on printing wickets. Nine of the ten were cut
   from the other match, each with exit code 0. The recorder says so only when it ends, with 1, "no such
   file or folder" and two library warnings about `Disk`. A `cut` with that `--out` loses it too.
2. **Should samples have checksums?** I zeroed the last 4,096 bytes of an unfinished match, as a power
   cut might. Its last second was cut with exit code 0, and the highlight had the zeros. Likewise, a
   plain match that's changed during a cut, and keeps its size and time, gave a changed highlight with 0.
3. **Should a cut look at `--out` again just before it replaces it?** It looks only at the start. With
   `cut match 0-9:00:00 -o k & sleep 0.2; mv match k`, the highlight replaced the only copy of the
   match, with exit code 0. So did a waiting cut, when the move came just before its range was
   recorded. Rule 6 says that a cut never harms the match, but here the user asked to replace `k`.
4. **Is it acceptable that a list can still be overwritten?** Both `cat list | cutter cut match --clips
   - -o list` and `{ read -r heading; cutter cut match --clips - -o list; } < list` replaced the list.
5. **Should a cut's size have a limit?** On 30 hours, ten wickets with `--before 100:00:00 --after
   100:00:00` store the match ten times, and took 1.3 GB of memory. A longer list could use it all up.
6. **Should a cut with no ranges exit with 2?** It exits with 1, and a test expects that. But README.md
   gives 2 for a mistake in the command line or the list, so a script may take it for a bad match.
