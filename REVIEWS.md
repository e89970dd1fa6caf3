# Reviews

## 2027-01-07, at 41aabba
**I found no bug.** I tried the built program on:
- 4,500 cuts and cuts of cuts, with extra play, of files from my own writer, with clocks from 1 to
  2^32 - 1, rare keyframes, split runs and unused bytes. My own reader of FORMAT.md checked every sample.
- 6,000 cuts of the same matches as live ones, whole or cut short. Each gave the plain match's
  highlight, or was refused because its play wasn't recorded.
- 6,000 files with a changed byte in their tables and a mended checksum. None caused a panic.
- Odd times and options, odd text in `--clips`, odd file names, links, pipes and a limit on file size.
- Waits that meet a signal, an overwrite, a move or another cut with the same `--out`, and 50 waits at
  once on one recorder.
- 30 hours, plain and live. Ten wickets took under a second, and 100,000 shuffled clips under 8 s.

### For the owner to decide
I saw each of these. The notes allow them or leave them open, but they could hurt a user. The worst
is first.

1. **Should a recording that's in progress be protected from another command's `--out`?** Run
   README.md's loop that cuts each wicket, and meanwhile `generate --live --seed 2 -o` the same name.
   The first recording is lost, but its recorder goes on printing wickets. Nine of the ten were cut
   from the other match, each with exit code 0. The recorder says so only when it ends, with 1, "no such
   file or folder" and two library warnings about `Disk`. A `cut` with that `--out` loses it too.
2. **Should samples have checksums?** I zeroed the last 4,096 bytes of an unfinished match, as a power
   cut might. Its last second was cut with exit code 0, and the highlight had the zeros. Likewise, a
   plain match that's changed during a cut, and keeps its size and time, gave a changed highlight with 0.
3. **Should a cut look at `--out` again just before it replaces it?** It looks only at the start. With
   `cut match 0-9:00:00 -o k & sleep 0.2; mv match k`, the highlight replaced the only copy of the
   match, with exit code 0. So did a waiting cut, when the move came just before its range was
   recorded. Rule 6 says that a cut never harms the match, but here the user asked to replace `k`.
4. **Is it acceptable that a list can still be overwritten?** Both `cat list | cutter cut match --clips
   - -o list` and `{ read -r heading; cutter cut match --clips - -o list; } < list` replaced the list.
5. **Should a cut's size have a limit?** On 30 hours, ten wickets with `--before 100:00:00 --after
   100:00:00` store the match ten times, and took 1.3 GB of memory. A longer list could use it all up.
6. **Should a cut with no ranges exit with 2?** It exits with 1, and a test expects that. But README.md
   gives 2 for a mistake in the command line or the list, so a script may take it for a bad match.

## 2027-01-07, at a4f9c59
**I found one bug, which is rare but loses data.** I looked where the review above didn't, and tried:
- 6,000 small files with sound checksums, half of them live, with numbers up to 2^64 in their tables,
  or with blocks that were repeated, dropped, shortened or retagged. None caused a panic.
- 3,000 signals at random moments, of which 1,554 stopped a cut, a generator or a recorder. Each left
  the old file, the whole new one or the start of the recording, and no temporary file.
- 200 rounds of eight cuts at once to one `--out`. Each round left one whole highlight.
- 120 hours, plain and live, all 18,252 languages, and a highlight of 200,000 edits that was cut again.
  The slowest run took 17 s. Also samples that are whole matches, after a terabyte of unused bytes.
- Closed standard streams, `nohup`, a suspended wait, the longest `--wait`, `generate` piped into `cut`,
  other spellings of the match as `--out`, and lists in UTF-16 or with a byte order mark.
- A recorder whose file or folder is moved, or whose file is truncated, and cutting what a kill left.

### Bugs
1. **A cut deletes the match that it's cutting, if that's the hidden file of a killed save to the same
   `--out`.** I stopped `generate --length 3:00:00 -o k` with `kill -9` just before it ended, which left
   the whole match in a hidden file. Cutting that file to `k` deleted it. This shows it without a kill:

       cutter generate -o m
       mv m .k.af63e64c8601fd8a.saving~
       cutter cut .k.af63e64c8601fd8a.saving~ 0-11:00 -o k

   - *The right answer* is a refusal that leaves the match as it was. Rule 6 of NOTES.md says that a cut
     never harms the match, and README.md calls it proved that a cut "changes no file but `--out`".
     NOTES.md does let the next save clear such a file, but here it's the cut's own input.
   - *The program* said that the range runs past the end, exited with 1, and left neither the match nor
     `k`. It did the same through a symbolic link to the match. With the range `0-20`, it saved the
     highlight and exited with 0, and the match was gone without a word.

### For the owner to decide
I saw each of these. The six questions above are still open, so these are numbered on from them.

7. **Should the old match stay under a recorder's name until its first second?** With an old match in
   `g`, I started `generate --live --speed 1 --seed 2 -o g`, and half a second later `cut g 5:00-5:20
   --wait 10:00 -o x`. It didn't wait, and gave the old match's play with exit code 0. With no old
   match, a cut that starts with the recorder fails with "no such file or folder", despite `--wait`.
8. **Should there be a way to cut the sound part of a damaged recording?** I added 4,096 zeros to an
   unfinished match, as a power cut might. None of its 100 whole seconds could then be cut. Rule 10 asks
   for that, but the message doesn't say where the damage is, so a user can't tell where to trim it.
9. **Should a list be protected when standard input is open for writing too?** This adds to question 4.
   `cut match --clips - -o list <> list` replaced the list with exit code 0, and so did a Python caller
   with `stdin=open("list", "r+")`. With `< list` it's refused, and NOTES.md doesn't give this exception.
10. **Should a change to the permissions of `--out` survive a wait?** I ran `chmod 400` on an old
    highlight while a cut was waiting to replace it. The new one had the earlier 644, so anyone could
    read it again. That's how the library saves a file, but `--wait` can keep a save open for hours.
