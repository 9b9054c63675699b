# Notes

## Open questions about the spec
- **How many readings set a baseline, and how?** The spec says only "its first readings". Here it's
  the median of the first three, so that one bad probe contact can't skew it. Before the third, it's
  the lowest so far. A jar that's already bad for two of those three gets a bad baseline.
- **What are the warning and failure levels?** The spec gives none. They start at 200 and 500
  permille, and can be set for each string. A drift that equals a level counts as past it.
- **Should a fall in resistance be flagged?** It can mean a shorted cell. But the flag may never
  fall as drift grows, so a negative drift is shown and isn't flagged.
- **What if a swap is recorded after readings that were taken later?** The old jar can't keep them,
  and the new one may not inherit them, so the swap is refused. The spec has no way to correct a
  reading, so `strike` was added: strike those readings, record the swap, and enter them again.

## Rules that must always hold
1. A reading only ever belongs to the jar that was in its position when it was taken.
2. A jar's drift is measured against its own first readings, never a predecessor's or a neighbour's.
3. More drift never gives a lower flag, and a jar that's past a level is always flagged.
4. After a swap, even an interrupted one, the position holds the old jar with its whole history, or
   the new jar with no readings. It never holds both, or neither.
5. What the tool says is recorded survives a crash or a flat battery. What it refuses changes nothing.
6. Running an interrupted command again never records it twice.
