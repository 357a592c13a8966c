# Notes

## Open questions about the spec
None.

## Rules that must always hold
1. No item is lost or duplicated, even if my test fails partway.
2. Items of one class keep their order, and the boundaries that I get back enclose exactly that class.
3. Unless my test fails, I get the same result whatever scratch I offer, including none. Nothing is allocated behind my back.
4. My test runs exactly once for each item.
5. If my array is already grouped, nothing is written to it.
6. Gathering writes only between the position and the farthest selected item on each side, and takes at most 4 swaps for each item there, as long as at most 16,000 items are selected or the scratch has room for them all. Otherwise each doubling of the selection beyond 16,000, or part of one, may add one more. Gathering rows and putting back keep the same limits, and don't read beyond that stretch either. A recording gather keeps the limits on writes and swaps.
7. Putting back after gathering rows gives me exactly the list that I had, and so does gathering rows after putting back, whatever scratch each is offered.
8. A mark that I follow, either way, still points at the same item.
9. A refused call changes nothing: no item, no scratch and no mark. Only a record may change, as rule 12 says.
10. When a recording gather succeeds, the list and the span are exactly what gathering gives me with the same test.
11. Putting back the recorded rows, at the same position, gives me exactly the list that I had.
12. A recording gather that fails leaves no new row number in my record. So any rows that I kept there are either just as they were, or refused as a move. It changes no item and no scratch, runs my test at most once for each item, and allocates nothing.

## Other rules
- A block has at most 262,144 items when there's no scratch, and that shouldn't grow.
- Scratch may be left unused, and a block is never cut down to fit it. `group` uses it for a block of up to 1,024 items that fits there, or for a longer block's buffer. `partition` and `gather` park the items that they carry there if it has room for them all, but on a slice of over 16,320 items it has to be at least that long.
- `rotate_with` uses its scratch only if the shorter side fits there, and is at most a sixteenth of the slice.
- A class with no items has two equal boundaries. If nothing is selected, `gather` returns an empty span at the position.
- Gathering rows leaves the items, and returns the span, as `gather` does with a test that selects those rows. Putting back goes by place alone, so it works on any list that the move fits. If no item has to move, neither writes anything, and their time doesn't grow with the rest of the list.
- A bad move is a failure, and only its first fault is reported. The position is checked first, then the rows from first to last (outside the list, else not above the row before), and then the marks from first to last.
- Following takes any length that an Int holds. No position fits a negative one, so that's reported as a position outside the list.
- Following a million marks with 100,000 selected rows takes under a second, however long the list.
- A recording gather writes the selected rows at the start of the record, ascending and as they were before the call, and leaves the rest of the record alone. It does so even if no item has to move.
- It refuses a position outside the list before it runs the test, with the same failure as for a move. It refuses a record that's too small only once the test has seen every item, and says how many were selected in all. So if the test fails on any item, that's the failure, however small the record.
