# Reviews

## 2027-01-07, at 470bd3a: no bug found

**Tried,** in optimized builds of programs that call the package:
- About 28,000 generated lists of up to 600,000 items, against plain versions, through every call but `rotate_with`. The lists were shuffled, sorted, reversed, periodic or in bursts, with sizes and scratch around each block's limit. The items were numbers, Bools, optionals, Texts, small records and empty ones, in 1 to 255 classes. The tests kept state, and some failed partway.
- Rule 4, by counting swaps on tens of thousands of lists, some built to be costly. `gather` and `gather_rows` stayed nearly one swap for each item under the limit, and `put_back` nearly two.
- Following in a list of `Int.max_value()` rows, marks that are the move's own rows, moves with two faults, NaNs, and a test that calls the package itself.
- Times on up to 40 million numbers, with from all to one in 100,000 selected. The slowest call took 2.3 s (`group`, 256 classes).
- Rule 6's stack, with records of about 170 bytes and 4 KB, which stayed within it. Items of 256 KB were grouped, partitioned and rotated without running out.

**For the owner to decide.** These follow README.md or the ticket, but could hurt a user:
1. **A refused recording gather can spoil the last undo, with no warning.** Gather the odd numbers of 7 2 9 4 3 8 6 at position 0, with a record of 3, which becomes 0, 2, 4. With the same record, gather those above 2. That's refused, and leaves the record as 0, 1, 2. Those rows are a valid move, so `put_back` succeeds and leaves 7 9 3 2 4 8 6, and the first order is lost. The README says to offer other room, though its example uses the same record again.
2. **A stale move is only refused if it no longer fits.** Gather rows 0, 2 and 6 of A B C D E F G at position 4, insert X at the front, and put back. That succeeds, and gives D X A B G E C F. The README says that `put_back` goes by place alone, but its example's comment, "A stale move is refused", could be read as promising more.
3. **A panic can leave items in the scratch.** Group 20,000 numbers in 3 classes, with scratch of 1,000, where the last has class 3. After the panic, 192 of the list's items had been replaced by the scratch's values. That only matters to a caller that survives the panic and keeps the list, as this C host did.
