# Notes

## Rules that must always hold
1. No item is lost or duplicated, even if my test fails partway.
2. Items of one class keep their order, and the boundaries that I get back enclose exactly that class.
3. Unless my test fails, I get the same result whatever scratch I offer, including none.
4. Nothing is allocated behind my back, even by a call that fails.
5. My test runs exactly once for each item, or at most once if the call fails.
6. If my array is already grouped, nothing is written to it.
7. Every kind of gather, and putting back, writes only between the position and the farthest selected item on each side. It takes at most 4 swaps for each item there, as long as at most 16,000 items are selected or the scratch has room for them all. Otherwise each doubling of the selection beyond 16,000, or part of one, may add one more. Gathering rows and putting back don't read beyond that stretch either.
8. When gathering rows or a recording gather succeeds, the list and the span are exactly what gathering gives me for the same selection.
9. Putting back the rows that I gathered or recorded, at the same position, gives me exactly the list that I had. So does gathering rows after putting them back, whatever scratch each call is offered.
10. A mark that I follow, either way, still points at the same item.
11. A refused call, or a recording gather whose test fails, changes no item, no scratch and no mark. It leaves no new row number in my record, so any rows that I kept there are either just as they were, or refused as a move.

## Other rules
- The size of a block with no scratch, which is at most 262,144 items, is a limit that tuning mustn't raise.
- Scratch may be left unused, and a block is never cut down to fit it. `group` uses it for a block of up to 1,024 items that fits there, or for a longer block's buffer. `partition` and `gather` park the items that they carry there if it has room for them all, but on a slice of over 16,320 items it has to be at least that long.
- `rotate_with` uses its scratch only if the shorter side fits there, and is at most a sixteenth of the slice.
- A class with no items has two equal boundaries. If nothing is selected, `gather` returns an empty span at the position.
- Following takes any length that an Int holds. No position fits a negative one, so that's reported as a position outside the list.
- Following a million marks with 100,000 selected rows takes under a second, however long the list.
- A recording gather records its rows even if no item has to move.
