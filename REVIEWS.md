# Reviews

## 2027-01-07, of 83636bd
One bug was found. Everything below was run on the built program.

### What was tried
- 30,000 drawn commands of every kind, in seven zones and around changes of the clocks, with odd names
  and values up to 2^63 - 1. Their output, `flags` and `export` agreed with a separate model, and each
  ledger's export rebuilt it.
- 1,422 kills, I/O errors and full disks at the file calls of a swap, a `strike-swap`, a move and an
  import, with and without a checkpoint. Each left the old ledger or the new one, and running it again
  left the new one. Power cuts weren't tried.
- Twenty writers at once, a folder replaced while a command waited, links, a ledger inside another,
  an export piped into `import`, malformed times and files, ledgers from two earlier builds, and
  slow/largest.sh.
- A ledger's files cut short, changed in one bit, partly zeroed and removed.

### Bug: damage to the last recorded change can drop it, with no warning
With `TZ=UTC`:

    jars room add-string A 42 --at 2026-01-05T08:00
    jars room round A --at 2026-01-05T09:00 $(yes 3500 | head -42)
    jars room round A --at 2026-04-06T09:00 5600 $(yes 3500 | head -41)
    jars room flags                                            # position 1 is a failure, at +600
    printf X | dd of=room/ledger.0 bs=1 seek=400 conv=notrunc  # one byte changes, and the length doesn't
    jars room flags

**The right answer** is "the journal is damaged" and exit code 3, as it is with 41 or 43 jars. README.md
said that a damaged log is refused unless it has lost its end, and this one hasn't.

**What it did:** it printed `42 jars: 0 failure, 0 warning, 42 ok, 0 not measured`, with exit code 0 and
nothing on standard error. April's round, which was reported as recorded, is gone from every report. The
next change is accepted, and moves that round's bytes to ledger.torn, with a line on standard error.

It takes a fault of the disk or of a copy, in the latest change. Of 600 ledgers with 1 to 300 rounds, a
flipped bit in the last round was refused in 575, and dropped the round in 25.

### Gaps for the owner to decide
README.md or NOTES.md allows each of these, but each can hurt a user. The first five hide a failure.
1. **A move past a swap** (NOTES.md's open question). A jar that went in on 1 April reads 3000 in May and
   5600 in December, and is a failure. Moving December's round to 12 February gives the 5600 to the
   retired jar, and `flags` is empty. The move says only "recorded" and its count.
2. **Importing a file again after a move.** A file dates a 3500 in December, which hides June's 5600. The
   move to February uncovers the failure, and importing the file again hides it again.
3. **A copy that was cut short,** or whose last records are zeroed, reads as an earlier
   ledger. Reports exit with 0 and give no warning. The owner has already accepted this for a short copy.
4. **A swap column that isn't recognized,** such as `Event ` with a space, is ignored, so its swaps count
   as skipped rows. A new jar that then reads 2500 and 3900 is a failure at +560, but is judged against
   its predecessor's 3500, and is ok. The only sign is `skipped: 1`.
5. **A latest reading that's far too low is ok.** So 560 typed for 5600 takes a jar off `flags`. A file
   that was cut short in its last value, as `56` for `5600`, is imported without a warning too.
6. **Seconds are dropped before a file's rows are ordered.** A reading of 5600 at 09:03:10 goes to the jar
   that was swapped in at 09:03:50, and is its first baseline. SPEC.md says that no reading goes to a
   jar that wasn't installed at its time, which holds only to the minute.
7. **A file with no offsets is recorded twice** if it's imported again in another zone, as under UTC and
   then Europe/London for a June reading.
8. **A move onto an equal reading can't be undone by moving back,** which takes the other reading along.

Others were settled by the owner, and work as README.md says: a late entry can lower a flag, a jar that's
bad from its first reading is ok, look-alike names are different strings, an export writes a name such as
`=1+1` as it is, and a time in Liberia in 1971 reads back early.

## 2027-01-07, of 95e880f
This review looked where the one above didn't, and found one small bug. The code is the same, and the bug
above is still there. Everything below was run on the built program.

### What was tried
- 15,000 simulated power cuts, three in a row, so that some fell during recovery. Each was built from the
  file calls of a round, a swap, a strike, a `strike-swap`, a move or an import, with some unsynced
  sectors and truncations left out. Each left the old ledger or the new one, and kept what was reported
  as recorded. A harsher model, where a lost truncation also zeroes sectors, at times left a ledger that
  was refused as damaged. That isn't counted as a bug.
- 16,401 changed bytes in five ledgers, most of them just after a checkpoint. Each was refused, or did no
  harm. Also failing reads during reports and dry runs, and closed or full outputs.
- 30,000 files with a few characters changed. None caused a panic, each that was accepted agreed with a
  separate reader, and every dry run agreed with its import.
- Imported and exported times around the clock changes since 1990 in 598 zones, odd settings of `TZ`, odd
  folder names, and arguments that look like options.
- Three earlier builds on newer ledgers. Each read the ledger rightly or refused it, and none harmed it.
- Ten years of daily and hourly readings, 2,000 strings, 20,000 swaps in one position, and 200 moves on
  the longest string.

### Bug: a refused change leaves an empty file in place of the missing records

    jars room add-string A 2 --at 2026-01-05T08:00
    jars room round A --at 2026-01-05T09:00 3500 3500
    mkdir copy && cp room/ledger.1 copy/       # a copy that missed a file
    jars copy flags                            # "its file ledger.0 is missing"
    jars copy swap A 1 --at 2026-02-01T09:00   # refused, with exit code 3
    jars copy flags

**The right answer** is "its file ledger.0 is missing" again, with the folder as it was. NOTES.md says that
what's refused changes nothing (rule 5), and that reports name a missing file.

**What it did:** the refused swap made an empty copy/ledger.0, and said "the journal is damaged … Keep both
files unchanged, and restore a backup". From then on, reports say "the journal is damaged", and name no file.

The program loses nothing itself, and a plain `cp room/* copy/` mends the copy. But the empty file is newer
than the real one. So `cp -u room/* copy/` doesn't mend it, and `cp -u copy/* room/` wipes the only records.

### More gaps for the owner to decide
The documents allow each of these, or say nothing. The first three hide a failure.
1. **A move of an imported round may take only part of it.** A tester's file dates positions 1 and 2 at
   09:03 and position 3 at 09:04, on the wrong day. Moving 09:03 prints `moved: 2`, and position 3's
   misdated 3500 still hides June's 5600. README.md says to move each minute, but the output gives no hint.
2. **A jar that's no longer measured stays ok.** One that was read in 2020 and skipped in 2026 is among
   the "2 ok" of `flags`. Only the other reports give its date.
3. **Ditto marks in a column that's ignored swallow rows.** Under `position,micro_ohms,note`, the lines
   `2,3500,"` and `3,5600,"` are one row with a quoted note, as the format has it. The import is recorded
   with `skipped: 0`, and without the 5600. It takes a file that was written by hand.
4. **A string that's added with the wrong date or size can't be mended.** After 2026-12-02 for 2026-02-12,
   February's round is refused, and so is adding the string again. It takes another name or a new ledger.
5. **Importing older readings behind a very long history slows the later commands.** With nine years of
   hourly readings for 60 jars, `flags` took 2 seconds. After the year before them was imported, `flags`
   and `swap` took about 40 seconds each time. Ten years of daily readings for 240 jars stayed under a
   second, so it takes a monitor's data, and not rounds by hand.
6. **The ledger's files are made for their owner alone** (mode 600), even under umask 002. So technicians
   with separate logins can't share a ledger as it's made. README.md doesn't say so.
