# Notes

## Open questions about the spec
1. Should the check for ditto marks cover the columns that `import` reads, too? The ticket names only the
   ignored ones. So under `string,position,micro_ohms`, the lines `",2,5600` and `",3,` are one row with
   no value, and the 5600 is counted as skipped.

## Rules that must always hold
1. A reading only ever belongs to the jar that was in its position when it was taken.
2. A jar's drift is measured against a baseline that comes from its own first three readings alone,
   never a predecessor's or a neighbour's.
3. More drift never gives a lower flag, and a jar that's past a level is always flagged.
4. After a swap, even an interrupted one, the position holds the old jar with its whole history, or
   the new jar with no readings. It never holds both, or neither.
5. What the tool says is recorded survives a crash or a flat battery. What it refuses changes nothing.
6. Running an interrupted command again never records it twice.
7. While a string's levels stay the same, a jar's next reading, if it's no lower than its last, never
   lowers its drift or its flag.
8. A jar's next reading, whatever it is, never lowers the flag of one of its earlier readings.
9. After a swap is struck, every report is what it would be if the ledger held the same readings and
   other swaps, but not that one. No reading is lost, changed or doubled.
10. After an interrupted `strike-swap`, the position holds both jars as they were, or the one joined
    jar, never a mix. Running it again never takes back a second swap.
11. Every ledger that an earlier version could open still opens, and gives the same reports.
12. An import is one change, however many strings it touches. After a refusal, a crash or a flat
    battery, the ledger holds all of the file or is as it was. Running it again records nothing twice.
13. Whatever the order of a file's rows, the reports after its import are those that typing the rows
    in time order would give, with a minute's swaps before its readings.
14. Importing an export into a ledger that has only the same strings and levels gives the same reports,
    except for dates when the computer's zone was offset by part of a minute.
15. A dry run writes nothing.
16. A move leaves each moved value at its own position, at the new time, and none at the old time. No
    other reading's time or value changes.
17. After a refusal, a crash or a flat battery, the whole round is at its old time or the whole round
    is at its new one.
18. One changed byte in a ledger's files either leaves every report as it was, or has the ledger refused
    as damaged. That covers every change that was reported as "recorded" or "already recorded", and an
    older ledger from its next such change on.
19. An import never gives a reading to a jar that its own file says wasn't installed yet.
20. If a ledger lacks the file with its records, no command writes anything.

## Other rules
- Times are to the minute, in the computer's zone unless they have an offset. A local time that the
  clocks skipped or showed twice is refused, and so is a date with no time of day.
- A time's year needs four digits, and its month, day, hour and minute exactly two each. A space isn't
  a digit. An offset is written as `Z`, `+01`, `+0100` or `+01:00`.
- A new string, a round, a swap or a move's `--to` that's later than the computer's clock is refused.
  A move's `--from` may be later, as a strike's time may.
- A reading taken in the very minute of a swap is the new jar's. If a file swaps a position twice in one
  minute, that's one swap, and the file's readings there can't come before the later of the two.
- Rounds may be entered in any order. A jar's first and latest readings go by when they were taken.
  Reports never depend on the order of entry, so a reading that's entered late may lower a flag. Rules
  7 and 8 are about a reading that was taken after all of the jar's others.
- A position's swaps are entered in order. A second swap there at the same time is a repeat.
- A swap at or before one of the old jar's readings is refused. If those readings are of the new jar,
  strike them, record the swap, and enter them again.
- `strike-swap` is refused unless the position has a swap in that minute, and the string's installation
  isn't one. A struck swap leaves no trace in the reports, and may be entered again like any other.
- A move to before the string's installation is refused, as a round at that time is. If several
  positions stand in a move's way, the message names the lowest.
- A move's `--from` and `--to` are the same minute if they're the same moment, whatever their offsets.
  As for `strike`, a reading from when the zone was offset by part of a minute is only found by its
  local time, with no offset.
- A string can't be undone.
- A position has at most one reading at a time. The same value again is a repeat, and another value
  is refused, along with the rest of its round.
- A repeated change prints "already recorded" and exits with 0. A repeated `strike`, `strike-swap` or
  `move-round` is refused, since it can't be told from one with a mistyped time.
- If the disk fails after a change is written but before it's sealed, the command exits with 3, and
  says to run it again. That seals it, even if it's then refused as a repeated strike or move.
- A round that's entered in order is refused unless it has exactly one entry for each position.
- Drift is rounded toward zero. A drift that equals a level counts as past it.
- A fall in resistance is shown, as a negative drift, but isn't flagged.
- `flags` goes by each jar's latest reading, and exits with 0 whatever it lists. It lists failures
  before warnings, and then the greatest drift first. Equal drifts go by string name, then position.
- A string's present levels apply to all of its readings, including those of retired jars.
- A string starts with a jar in each position, all installed at once. It has at most 65,535 positions,
  so that a mistyped count can't fill memory.
- White space, which a new name can't begin or end with and a heading is matched without, is what Unicode
  calls that. So it includes the no-break spaces, but not the characters that have no width, such as
  U+200B and U+FEFF.
- `add-string` refuses such a name even as a repeat, in a ledger that already holds it.
- Only `add-string` starts a ledger. Commands on the same ledger wait for each other.
- A ledger is two files, ledger.0 and ledger.1. If one is missing, reports are refused, and name it. A
  change puts it back if it was the spare, and is otherwise refused in the same words. An empty file on
  its own counts as no ledger, since an interrupted first `add-string` leaves that.
- A file's rows each need as many cells as its header. A line that holds only spaces isn't blank.
- A column that `import` reads can't be named twice, as by `time` and `Time `, though any other can.
  `reading` and `swap` have to be in lower case.
- Milliohms are digits, with one to three more after a point. So `.5`, `3.`, `3.5100` and `1e3` are
  refused. A time's seconds go from 00 to 59.
- A skipped row's string, position and time aren't checked, so `,,,` or a row with no time and no value
  is just skipped.
- An ignored column's heading is checked for a hidden row like its other cells. A carriage return on its
  own counts as a line break there.
- A file with a header and no rows is refused like one whose rows are all skipped. That includes the
  export of a ledger with no readings or swaps.
- A file is checked in full before the ledger is opened: first that it's UTF-8, then line by line, and
  then for a reading before a swap in its minute. Of the rows that the ledger refuses, the earliest in
  time is reported, and of two that disagree, the later in the file. A row that runs over several lines
  goes by its first.
- A dry run prints "not saved" even if nothing is new, and the flags of every string, even with
  `--string`. It needs both of the ledger's files, as a report does.
