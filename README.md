# Jar Resistance Ledger

`jars` is a command for technicians who maintain a plant room's backup batteries. A battery is a string
of jars, each in a numbered position, and a jar's internal resistance rises as it fails. You enter the
readings from each round of measurements, and `jars` lists the jars that have drifted too far from their
own baselines. It also records when a jar is swapped, so that the new one starts afresh.

Some mistakes can hide a failing jar, so read [Limits](#limits) before you rely on it.

## Getting started
Build it with `stet release -o out/jars`, and put the folder out/ on your PATH. The first argument of
every command is the folder that holds the ledger. This adds a string called A, with four jars, to a
ledger in the folder `room`:

    jars room add-string A 4 --at 2026-01-05T08:00

There's no ledger there yet, so it prints a notice on standard error before its answer:

    journal: ledger wasn't in room, so a new empty one was created there
    recorded

Now enter some rounds, in micro-ohms, and ask which jars are flagged. A round has an entry for each
position in order, with `-` to skip one, or else `POSITION=VALUE` pairs.

    jars room round A --at 2026-01-05T09:00 3500 3480 3510 3620
    jars room round A --at 2026-04-06T09:00 3520 3490 - 3600
    jars room round A --at 2026-04-07T14:00 3=3530
    jars room round A --at 2026-07-06T09:00 3510 3470 3520 3610
    jars room round A --at 2026-10-05T09:00 3540 5400 3560 4400
    jars room flags

Each round prints "recorded", and `flags` prints this, with your own zone's offset in place of +00:00:

    string  position  measured                baseline  latest  drift  flag
    A              2  2026-10-05T09:00+00:00      3470    5400   +556  failure
    A              4  2026-10-05T09:00+00:00      3600    4400   +222  warning
    4 jars: 1 failure, 1 warning, 2 ok, 0 not measured

When you replace the failed jar, record the swap. The old jar is retired with its readings, and the new
one starts with none:

    jars room swap A 2 --at 2026-10-06T11:30

`show` lists every jar in service, and `history` lists the jars that a position has held, with their
readings:

    jars room show
    jars room history A 2

Times are to the minute, and are in your computer's zone unless they have an offset. The exit code is 1
if the ledger refuses a command, 2 for a bad argument, and 3 if the ledger can't be read or written.
NOTES.md has the finer rules. The examples below carry on from this one.

## Baselines and flags
A jar's baseline is the lowest of its first three readings. Until it has three, it's the lowest so far,
and is shown with `~`. Later readings never move it, even lower ones. A poor probe contact reads high, so
one in three can't spoil a baseline. Rounds may be entered in any order, since a jar's first and latest
readings go by when they were taken.

Drift is how far a reading is from the baseline, in permille, so +200 is a fifth above it. `flags` goes
by each jar's latest reading. A drift of 200 or more is a warning, and 500 or more is a failure, until you
give the string other levels:

    jars room set-levels A --warning 250 --failure 400

## Crashes and backups
**After a crash or a flat battery, run the same command again.** The change was saved whole or not at
all, and it's never recorded twice. If `strike`, `strike-swap` or `move-round` then says that there's no
reading or swap at that time, the first run was saved, which `history` will confirm.

A ledger is two files, ledger.0 and ledger.1. Either may be the one with the records, and the other is a
spare. To back a ledger up, copy its whole folder while no command is running, and compare the copy's
files with the originals. If a copy lacks the file with the records, every command names that file, and
leaves the folder as it was.

## Mending mistakes
### A mistyped reading
Take the reading back with `strike`, and enter the right one:

    jars room strike A 4 --at 2026-10-05T09:00
    jars room round A --at 2026-10-05T09:00 4=4040

### A round at the wrong time
A round that went in under the wrong date can pass for the latest, and hide a failure. Say that the last
round above was really taken on 10 May:

    jars room move-round A --from 2026-10-05T09:00 --to 2026-05-10T09:00

That prints:

    recorded
    moved: 4

Every reading that the string has in the minute `--from` gets the time `--to`, whether it was typed or
imported. Baselines, drifts and flags then go by the corrected times, and flags may rise or fall.

`--to` may be earlier or later, but not in the future or before the string was installed. If a position
already has the same value at `--to`, the two become one, which counts as moved. If it has another, the
whole move is refused, and the message names the position.

### A swap at the wrong position
Take the swap back with `strike-swap`, and enter it at the right position:

    jars room strike-swap A 2 --at 2026-10-06T11:30
    jars room swap A 4 --at 2026-10-06T11:30

Any of a position's swaps can be struck. That makes one jar of the two that the swap retired and
installed, with every reading of both. Its baseline is the lowest of its first three readings, as for any
jar, so flags may rise or fall.

If the right position has had a reading or a swap since, the new swap is refused. Enter it as a forgotten
swap.

### A forgotten swap
A swap has to come after all of its position's other swaps and readings, so take those back first, and
enter them again afterwards:
1. Save what `jars room history A 2` prints. It's your only copy of what you're about to strike.
2. Take back each of the position's later swaps, with `strike-swap`.
3. Take back each of its readings from the minute of the forgotten swap on, with `strike`.
4. Enter the forgotten swap, and then the later ones, oldest first.
5. Enter the readings again at their own times, as in `jars room round A --at 2026-07-06T09:00 2=3470`.
   Each goes to the jar that was there when it was taken.

## Importing and exporting
`import` enters a comma-separated file in UTF-8. Say that a tester wrote this, as tester.csv:

    Position,Volts,Milliohms,Time
    1,13.52,3.55,2026-12-07 09:03:27
    3,13.11,4.3,2026-12-07 09:04:31

It has no column for the string, so name that. Try it first with `--dry-run`, which saves nothing, and
also prints what `flags` would afterwards:

    jars room import tester.csv --string A --dry-run
    jars room import tester.csv --string A

The second of those prints:

    recorded
    new readings: 2, new swaps: 0, repeats: 0, skipped: 0

The first line of a file names its columns, in any order and letter case, with or without white space at
their ends. These are the columns that are read, and any others are ignored:

| Column | What it holds |
|-|-|
| `string` | A string that exists already. If there's no such column, give `--string NAME`. |
| `position` | The position's number. |
| `time` | A time as for `--at`, which may have a space for the T, and seconds, which aren't kept. If there's no such column, give `--at TIME`. |
| `micro_ohms` or `milliohms` | The reading. Milliohms have up to three decimals. A reading with no value is skipped, and a swap can't have one. |
| `event`, if you need it | `swap`, or else `reading` or nothing. |

The rows may come in any order, and their cells aren't trimmed. They take effect by time, with a minute's
swaps before its readings, under the rules of `round` and `swap`. So a new swap is refused if the ledger
already has a later reading there, and you should import the oldest file first. One bad row refuses the
whole file, and the message gives its line. The exit code is 2 if the file is at fault, and 1 if the
ledger refuses a row, as when two rows disagree.

A ledger keeps whole minutes, and a reading in a swap's minute is the new jar's. So a file is refused if a
reading is earlier than a swap of the same string and position within one minute. A time with no seconds
counts as 00. Give the old jar's reading the minute before, or the new jar's the time of its swap.

Don't write `"` as a ditto mark. Two of them quote all that lies between, and would hide a row. So a file
is refused if a cell of an ignored column, even in a skipped row, has a line break and at least as many
commas as separate the header's columns. Any other quoted cell is taken as it stands.

`export` prints every reading and swap, with each reading's baseline, drift and flag. It covers all of
the strings, or the one that you name:

    jars room export > all.csv
    jars room export A > a.csv

## Limits
### Flags
- A jar that's already bad at its first reading can't be detected from its own drift.
- A fall in resistance is shown as a negative drift, but isn't flagged. So a latest reading that's far too
  low, such as 560 for 5600, is ok. A file that was cut short in its last value can give such a reading.
- If one of a jar's first three readings is mistyped too low, a healthy jar is flagged until that reading
  is struck. That's the safer mistake.
- A jar that's no longer measured keeps its last flag. If that was ok, `flags` counts it as ok, and only
  the other reports give its date.
- A reading that's entered late can change a baseline, and so lower a flag.

### Strings
- A string's date and size can't be mended, and a string can't be removed. Add it again under another
  name, or start a new ledger.
- A new string's name can't begin or end with white space, though one that a ledger already holds still
  works. Names are otherwise matched exactly, so other look-alikes are different strings, such as a Latin
  and a Cyrillic A, or names with different spaces inside.

### Moves
- A move takes the readings of just one minute, so a tester's file that spans several needs a move for each.
- Swaps don't move. A reading that passes one goes to the jar that was in its position at `--to`.
- Moving a round back also takes along any readings that were at `--to` already.

### Imports
- Swaps under any heading but `event` count as skipped rows, and the new jar's readings then go to the old
  one. Check the counts.
- Seconds are only compared within one file. If a swap is typed, or comes from another file, a reading in
  its minute is the new jar's, whatever its seconds.
- Only the ignored columns are checked for ditto marks, a cell at a time. So the marks can still hide a
  row if they're spread over several ignored columns, or if they're in a column that's read and the row
  that they make has no value, and is skipped.
- Importing an old file again brings back whatever was struck since. Rows that the ledger still holds are
  only repeats, but a struck one is new again. If it no longer fits, as when its reading was replaced by
  another, the file is refused. A round that was moved comes back at the file's time too, as well as
  staying at its new one. So mend the file too, or check the counts of a dry run first.
- A file whose times have no offsets is recorded twice if it's imported in two zones.
- Importing older readings behind years of hourly ones makes later commands much slower. With nine years
  of hourly readings for 60 jars, `flags` took 2 seconds, and about 40 once the year before them had been
  imported. Ten years of daily readings for 240 jars stayed under a second.

### Exports
- An export doesn't list the strings or their levels. To rebuild a ledger from one, enter those first.
- Names are written as they are, so a spreadsheet may take one that begins with `=` for a formula.
- An export may not read back exactly for dates when the computer's zone was offset by part of a minute,
  as Liberia's was until 1972. The offset is written without its seconds, so such a time can come back as
  much as a minute off.

### The ledger's files
- Only their owner can read the ledger's files, so technicians with separate logins can't share a ledger
  as it's made.
- A ledger that has lost its end, as in a copy that was cut short, reads as an earlier ledger. There's no
  warning, and it can leave out a failure.
- Each change is followed by a seal, an empty record that tells damage to the change from an interrupted
  write. So a ledger also reads as an earlier one if damage takes in both its last change and that
  change's seal, or if the last change is damaged while it has no seal. It has none if an earlier version
  made it, or its command was interrupted. The next "recorded" or "already recorded" seals it, as does
  running that command again.
- If all that's left of a ledger is an empty file, or none, that counts as no ledger, and `add-string`
  starts a new one. An interrupted first `add-string` leaves the same thing.
- An older build may refuse a ledger that this one has changed. A build from before `import` may do so
  after any change, and one from before `strike-swap` or `move-round` once that command has been used.

## What's proved
The proofs cover the rules themselves. Except where a rule below says otherwise, **the work around them is
only tested:** loading the ledger, reading arguments and files, passing those to the rules, printing the
answer, and recovering from a crash. A bad argument, such as a time in the future, is turned away before
these rules apply.

### Jars and changes
- From a string's installation on, each position held exactly one jar at every moment. A jar only
  holds readings from its time in service, and the minute of a swap is the new jar's.
- A round stores each of its readings with the jar that was in that position at the time, and changes
  nothing else. It's refused just when it has the wrong number of entries, names a position that had
  no jar then, or contradicts a recorded reading.
- A strike removes the one reading that it names, and is refused only if there's none.
- A swap installs a jar with no readings, retires the old one with its whole history, and touches no
  other jar. It's recorded just when it comes after the old jar's installation and all its readings.
- `strike-swap` removes the one swap that it names, and is refused just when there's none, as on a
  repeat. Every position keeps its other swaps and exactly its readings, and the levels stay.
- A move leaves each of the string's readings from `--from` at its own position, with its value, at
  `--to`, and none at `--from`. No other reading changes, and nor do the swaps or the levels. No position
  loses a value, or gains one that it never read. The count is of the positions that had such a reading.
- A move is refused just when there's no such string or reading, as on a repeat, when `--to` is before
  the string's installation, or when a position has different values at the two times.
- A string's installation, swaps and readings alone decide its jars. So after `strike-swap`, the jars
  are those of a ledger that never had that swap.
- A new string has no readings or retired jars, and the default levels. Setting levels changes only
  the levels.
- A change reaches no other string. One that's refused, or already recorded, leaves the ledger as it
  was, and making a change twice in a row never records it twice.
- When a round's entries are read, each value gets the position that it was typed for. That a
  well-formed round is never rejected as a bad argument is only tested.

### Imports
- The rows are put in time order, with a minute's swaps first. Each then follows the rules above for a
  round or a swap, and the import is refused just when one of them is.
- Afterwards each position has the readings and swaps that it had, and those of the rows, and no others,
  whatever their order. The strings and their levels stay. Importing the same rows again is accepted,
  and records nothing.
- No reading of an accepted file takes effect after a swap of its position that the file puts later, to
  the second. The check finds the first such reading in the file, and nothing if there's none. Reading
  the seconds is only tested.
- A value in milliohms that's accepted is converted exactly. Which are accepted is only tested.

### Drift and flags
- A jar's baseline is the lowest of its own first three readings, or the lowest so far while it has
  fewer. Its drift is the exact number of whole permille from that.
- The flag never falls as drift grows, and rounding never changes it.
- While the levels stay the same, a reading that's taken after all of a jar's others never lowers the
  flag of an earlier one. If it's no lower than the last, it never lowers the jar's drift or flag either.
  A flag can still fall when you enter an older reading, move a round, or strike a reading or a swap.
- `flags` has one row for each jar in service whose latest reading is past a level, and no others.
  Failures come first, then the greater drifts, and ties go by string and position. The proof covers
  the string and position that each row names. Writing out its other cells is only tested.

### Saving
The ledger's files hold a log of its changes, with a seal after each command's. Now and then the log is
replaced by a checkpoint, which is a list of changes that rebuilds the ledger. These rules cover what's
handed to the log, and not how the log keeps it on disk.
- A command saves its changes as one record, and only once all of them have been accepted. The record's
  bytes read back as the same changes.
- A command only prints "recorded" once the log has taken that record, and then a seal.
- Nothing else is written but seals, a checkpoint, the folder and the log's own upkeep. A report, an
  export or a dry run writes nothing.
- A checkpoint's changes rebuild every string with the same levels, and every position with the same
  jars and readings. That all of them reach the log is only tested.

## What's only tested
- The ledger recovers from a crash. A simulation tries a kill, a power cut and a failing disk at the file
  operations of every kind of change, and of a checkpoint that's set off by a round, a swap, a
  `strike-swap`, a move or an import. Commands are also run at the same time, during a checkpoint too,
  and on a log that's damaged or has lost a file.
- No command writes to a ledger that lacks the file with its records, and a change puts back a missing
  spare.
- One changed byte either does no harm, or has the ledger refused as damaged, and a repeat seals a log
  that lacks its seal. The tests change bytes all through both files, in new and older ledgers, and after
  checkpoints and crashes.
- Times and the other arguments are read rightly, and passed to the proved rules. A time that's in the
  future or lacks a digit is refused, and so is a new name with white space at an end.
- A file's headings and rows are read rightly, and passed to the proved rules, and a cell that could hide
  a row is refused. The tests also cover the line in a message, the counts, and what a dry run prints. On
  random files, they compare an import with typing its rows in time order.
- A move's count reaches the screen unchanged, and its refusal names the right position. On random
  histories, the reports after moves are compared with those of a ledger that had the right times.
- After `strike-swap`, the printed reports are those of a ledger that never had that swap.
- An export gives the same reports in another ledger, and ten years of 1,000 jars go through.
- A ledger from before `strike-swap` opens, and gives the same reports.
- What `show`, `history` and `export` list agrees with a plain model, and the reports' totals are right.

The tests of whole commands are in src/scenes/, with a file for each subject. `stet prove` checks the
proofs, and `stet test --scripts` runs the tests.

## What's checked at run time
Whenever the ledger is loaded, each saved change is checked again, by the same rules as a new one.
