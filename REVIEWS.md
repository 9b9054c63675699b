# Reviews

## 2027-01-07, of 83636bd
One bug was found. Everything below was run on the built program.

### What was tried
- 30,000 drawn commands of every kind, in seven zones and around changes of the clocks, with odd names
  and values up to 2^63 - 1. Their output, `flags` and `export` agreed with a separate model, and each
  ledger's export rebuilt it.
- 1,422 kills, I/O errors and full disks at the file calls of a swap, a `strike-swap`, a move and an
  import, with and without a checkpoint. Each left the old ledger or the new one, and running it again
  left the new one. Power cuts weren't tried.
- Twenty writers at once, a folder replaced while a command waited, links, a ledger inside another,
  an export piped into `import`, malformed times and files, ledgers from two earlier builds, and
  slow/largest.sh.
- A ledger's files cut short, changed in one bit, partly zeroed and removed.

### Bug: damage to the last recorded change can drop it, with no warning
With `TZ=UTC`:

    jars room add-string A 42 --at 2026-01-05T08:00
    jars room round A --at 2026-01-05T09:00 $(yes 3500 | head -42)
    jars room round A --at 2026-04-06T09:00 5600 $(yes 3500 | head -41)
    jars room flags                                            # position 1 is a failure, at +600
    printf X | dd of=room/ledger.0 bs=1 seek=400 conv=notrunc  # one byte changes, and the length doesn't
    jars room flags

**The right answer** is "the journal is damaged" and exit code 3, as it is with 41 or 43 jars. README.md
said that a damaged log is refused unless it has lost its end, and this one hasn't.

**What it did:** it printed `42 jars: 0 failure, 0 warning, 42 ok, 0 not measured`, with exit code 0 and
nothing on standard error. April's round, which was reported as recorded, is gone from every report. The
next change is accepted, and moves that round's bytes to ledger.torn, with a line on standard error.

It takes a fault of the disk or of a copy, in the latest change. Of 600 ledgers with 1 to 300 rounds, a
flipped bit in the last round was refused in 575, and dropped the round in 25.

### Gaps for the owner to decide
README.md or NOTES.md allows each of these, but each can hurt a user. The first five hide a failure.
1. **A move past a swap** (NOTES.md's open question). A jar that went in on 1 April reads 3000 in May and
   5600 in December, and is a failure. Moving December's round to 12 February gives the 5600 to the
   retired jar, and `flags` is empty. The move says only "recorded" and its count.
2. **Importing a file again after a move.** A file dates a 3500 in December, which hides June's 5600. The
   move to February uncovers the failure, and importing the file again hides it again.
3. **A copy that was cut short,** or whose last records are zeroed, reads as an earlier
   ledger. Reports exit with 0 and give no warning. The owner has already accepted this for a short copy.
4. **A swap column that isn't recognized,** such as `Event ` with a space, is ignored, so its swaps count
   as skipped rows. A new jar that then reads 2500 and 3900 is a failure at +560, but is judged against
   its predecessor's 3500, and is ok. The only sign is `skipped: 1`.
5. **A latest reading that's far too low is ok.** So 560 typed for 5600 takes a jar off `flags`. A file
   that was cut short in its last value, as `56` for `5600`, is imported without a warning too.
6. **Seconds are dropped before a file's rows are ordered.** A reading of 5600 at 09:03:10 goes to the jar
   that was swapped in at 09:03:50, and is its first baseline. SPEC.md says that no reading goes to a
   jar that wasn't installed at its time, which holds only to the minute.
7. **A file with no offsets is recorded twice** if it's imported again in another zone, as under UTC and
   then Europe/London for a June reading.
8. **A move onto an equal reading can't be undone by moving back,** which takes the other reading along.

Others were settled by the owner, and work as README.md says: a late entry can lower a flag, a jar that's
bad from its first reading is ok, look-alike names are different strings, an export writes a name such as
`=1+1` as it is, and a time in Liberia in 1971 reads back early.
