# Notes

## Open questions about the spec
- Does "identical for every scratch size" cover a call whose test fails? We take it not to. Each class stays in order, but how far the grouping got depends on the scratch. Making that the same would mean finishing the work on exactly the items that were tested.
- Must the slice survive a panic in the test, or a class that's out of range? We take it that it needn't: a class may be left out of order, or items in the scratch. A class that's out of range could be a failure instead, and leave the slice whole, but then every caller of `group` would have a failure to handle.
- How small is a "small block"? We take up to 262,144 items with no scratch, dealt out through a buffer of at most 4,096. Longer blocks would save joins on a million items, but would leave little of the spec's joining by rotation.
- How few are "a few classes"? We take from 1 to 256, and the number is fixed when the caller is built, so that nothing needs the heap.
- How few are "few moves"? We take it to mean rule 6.
- What is scratch space? We take it to be a slice of the same type as the items.

## Rules that must always hold
1. No item is lost or duplicated, even if my test fails partway.
2. Items of one class keep their order, and the boundaries that I get back enclose exactly that class.
3. Unless my test fails, I get the same result whatever scratch I offer, including none. Nothing is allocated behind my back.
4. My test runs exactly once for each item.
5. If my array is already grouped, nothing is written to it.
6. Gathering writes only between the position and the farthest selected item on each side, and takes at most 4 swaps for each item there, as long as at most 16,000 items are selected or the scratch has room for them all. Otherwise each doubling of the selection beyond 16,000, or part of one, may add one more.

## Other rules
- Scratch may be left unused, and a block is never cut down to fit it. `group` uses it for a block of up to 1,024 items that fits there, or for a longer block's buffer. `partition` and `gather` park the items that they carry there if it has room for them all, but on a slice of over 16,320 items it has to be at least that long.
- `rotate_with` uses its scratch only if the shorter side fits there, and is at most a sixteenth of the slice.
- A class with no items has two equal boundaries. If nothing is selected, `gather` returns an empty span at the position.
