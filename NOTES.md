# Notes

## Open questions about the spec
- **How many readings set a baseline, and how?** The spec says only "its first readings". Here it's
  the median of the first three, so that one bad probe contact can't skew it. Before the third, it's
  the lowest so far. A jar that's already bad for two of those three gets a bad baseline.
- **What are the warning and failure levels?** The spec gives none. They start at 200 and 500
  permille, and can be set for each string. A drift that equals a level counts as past it.
- **Should a fall in resistance be flagged?** It can mean a shorted cell. But the flag may never
  fall as drift grows, so a negative drift is shown and isn't flagged.
- **What if a swap is recorded after readings that were taken later?** The old jar can't keep them,
  and the new one may not inherit them, so the swap is refused. The spec has no way to correct a
  reading, so `strike` was added: strike those readings, record the swap, and enter them again.
- **Should a swap or a string that was entered by mistake be undone?** The spec doesn't provide for
  it, and neither can be. A swap at the wrong position restarts that jar's baseline.

## Rules that must always hold
1. A reading only ever belongs to the jar that was in its position when it was taken.
2. A jar's drift is measured against its own first readings, never a predecessor's or a neighbour's.
3. More drift never gives a lower flag, and a jar that's past a level is always flagged.
4. After a swap, even an interrupted one, the position holds the old jar with its whole history, or
   the new jar with no readings. It never holds both, or neither.
5. What the tool says is recorded survives a crash or a flat battery. What it refuses changes nothing.
6. Running an interrupted command again never records it twice.

## Other rules
- Times are to the minute, in the computer's zone unless they have an offset. A local time that the
  clocks skipped or showed twice is refused, and so is a date with no time of day.
- A new string, a round or a swap that's later than the computer's clock is refused.
- A reading taken in the very minute of a swap is the new jar's.
- Rounds may be entered in any order. A jar's first and latest readings go by when they were taken.
- A position's swaps are entered in order. A second swap there at the same time is a repeat.
- A position has at most one reading at a time. The same value again is a repeat, and another value
  is refused, along with the rest of its round.
- A repeated change prints "already recorded" and exits with 0. A repeated strike is refused, since
  it can't be told from one with a mistyped time.
- A round that's entered in order is refused unless it has exactly one entry for each position.
- Drift is rounded toward zero.
- `flags` goes by each jar's latest reading, and exits with 0 whatever it lists.
- A string's present levels apply to all of its readings, including those of retired jars.
- A string starts with a jar in each position, all installed at once. It has at most 65,535 positions,
  so that a mistyped count can't fill memory. Its name is matched exactly.
- Only `add-string` starts a ledger. Commands on the same ledger wait for each other.
