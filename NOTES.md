# Notes

## Rules that must always hold
1. A reading only ever belongs to the jar that was in its position when it was taken. An import never
   gives one to a jar that its own file says wasn't installed yet.
2. A jar's drift is measured against a baseline that comes from its own first three readings alone,
   never a predecessor's or a neighbour's.
3. More drift never gives a lower flag, and a jar that's past a level is always flagged.
4. While a string's levels stay the same, a reading that's taken after all of a jar's others never lowers
   the flag of an earlier one. If it's no lower than the last, it never lowers the jar's drift or flag.
5. Every change is recorded whole or not at all, even an import that touches several strings. So after a
   swap, even an interrupted one, the position holds the old jar with its whole history, or the new jar
   with no readings.
6. What the tool says is recorded survives a crash or a flat battery. What it refuses changes nothing.
7. Running a command again, even an interrupted one, never makes its change twice.
8. The reports go by the strings, levels, swaps and readings that a ledger holds, and never by the order
   in which they were entered, or by what was struck.
9. Striking a swap loses, changes or doubles no reading, and leaves the other swaps. A move leaves each
   moved value at its own position, at the new time and not the old, and changes no other reading.
10. Whatever the order of a file's rows, importing it does what typing the rows in time order would,
    with a minute's swaps before its readings.
11. Importing an export into a ledger that has only the same strings and levels gives the same reports,
    except for dates when the computer's zone was offset by part of a minute.
12. A dry run writes nothing, and nor does any command if the ledger lacks the file with its records.
13. One changed byte in a ledger's files either leaves every report as it was, or has the ledger refused
    as damaged. That covers every change that was reported as "recorded" or "already recorded", and an
    older ledger from its next such change on.
14. Every ledger that an earlier version could open still opens, and gives the same reports.

## Other rules
### Times and names
- A local time that the clocks skipped or showed twice is refused, and so is a date with no time of day.
- A time's year needs four digits, and its month, day, hour and minute exactly two each. A space isn't
  a digit. An offset is written as `Z`, `+01`, `+0100` or `+01:00`.
- A new string, a round or a swap that's later than the computer's clock is refused. A strike's time and
  a move's `--from` may be later.
- White space, which a new name can't begin or end with and a heading is matched without, is what Unicode
  calls that. So it includes the no-break spaces, but not the characters that have no width, such as
  U+200B and U+FEFF.
- `add-string` refuses such a name even as a repeat, in a ledger that already holds it.

### Changes
- A string has at most 65,535 positions, so that a mistyped count can't fill memory.
- A position has at most one reading at a time. The same value again is a repeat, and another value
  is refused, along with the rest of its round.
- A second swap of a position at the same time is a repeat.
- A repeated change prints "already recorded" and exits with 0. A repeated `strike`, `strike-swap` or
  `move-round` is refused, since it can't be told from one with a mistyped time.
- A string's installation isn't a swap, so `strike-swap` refuses it. A struck swap may be entered again
  like any other.
- If several positions stand in a move's way, the message names the lowest.
- A move is refused if `--from` and `--to` are the same moment, whatever their offsets.
- A strike or a move only finds a reading from when the zone was offset by part of a minute by its local
  time, with no offset.

### Reports
- Drift is rounded toward zero. A drift that equals a level counts as past it.
- `flags` exits with 0 whatever it lists.
- A string's present levels apply to all of its readings, including those of retired jars.

### The ledger's files
- Only `add-string` starts a ledger. Commands on the same ledger wait for each other.
- If only the spare is missing, reports and dry runs are still refused, and name it, until a change puts
  it back.
- If the disk fails after a change is written but before it's sealed, the command exits with 3, and
  says to run it again. That seals it, even if it's then refused as a repeated strike or move.

### Imports
- A file's rows each need as many cells as its header. A line that holds only spaces isn't blank.
- A column that `import` reads can't be named twice, as by `time` and `Time `, though any other can.
  `reading` and `swap` have to be in lower case.
- Milliohms are digits, with one to three more after a point. So `.5`, `3.`, `3.5100` and `1e3` are
  refused. A time's seconds go from 00 to 59.
- If a file swaps a position twice in one minute, that's one swap, and the file's readings there can't
  come before the later of the two.
- A skipped row's string, position and time aren't checked, so `,,,` or a row with no time and no value
  is just skipped.
- An ignored column's heading is checked for a hidden row like its other cells. A carriage return on its
  own counts as a line break there.
- A file with a header and no rows is refused like one whose rows are all skipped. That includes the
  export of a ledger with no readings or swaps.
- A file is checked in full before the ledger is opened: first that it's UTF-8, then line by line, and
  then for a reading before a swap in its minute. Of the rows that the ledger refuses, the earliest in
  time is reported, and of two that disagree, the later in the file. A row that runs over several lines
  goes by its first.
- A dry run prints "not saved" even if nothing is new, and the flags of every string, even with
  `--string`.
