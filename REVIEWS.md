# Reviews

## 2027-01-07, at 470bd3a: no bug found

**Tried,** in optimized builds of programs that call the package:
- About 28,000 generated lists of up to 600,000 items, against plain versions, through every call but `rotate_with`. The lists were shuffled, sorted, reversed, periodic or in bursts, with sizes and scratch around each block's limit. The items were numbers, Bools, optionals, Texts, small records and empty ones, in 1 to 255 classes. The tests kept state, and some failed partway.
- Rule 4, by counting swaps on tens of thousands of lists, some built to be costly. `gather` and `gather_rows` stayed nearly one swap for each item under the limit, and `put_back` nearly two.
- Following in a list of `Int.max_value()` rows, marks that are the move's own rows, moves with two faults, NaNs, and a test that calls the package itself.
- Times on up to 40 million numbers, with from all to one in 100,000 selected. The slowest call took 2.3 s (`group`, 256 classes).
- Rule 6's stack, with records of about 170 bytes and 4 KB, which stayed within it. Items of 256 KB were grouped, partitioned and rotated without running out.

**For the owner to decide.** These follow README.md or the ticket, but could hurt a user:
1. **A refused recording gather can spoil the last undo, with no warning.** Gather the odd numbers of 7 2 9 4 3 8 6 at position 0, with a record of 3, which becomes 0, 2, 4. With the same record, gather those above 2. That's refused, and leaves the record as 0, 1, 2. Those rows are a valid move, so `put_back` succeeds and leaves 7 9 3 2 4 8 6, and the first order is lost. The README says to offer other room, though its example uses the same record again.
2. **A stale move is only refused if it no longer fits.** Gather rows 0, 2 and 6 of A B C D E F G at position 4, insert X at the front, and put back. That succeeds, and gives D X A B G E C F. The README says that `put_back` goes by place alone, but its example's comment, "A stale move is refused", could be read as promising more.
3. **A panic can leave items in the scratch.** Group 20,000 numbers in 3 classes, with scratch of 1,000, where the last has class 3. After the panic, 192 of the list's items had been replaced by the scratch's values. That only matters to a caller that survives the panic and keeps the list, as this C host did.

## 2027-01-07, at 8e5c590: no wrong result, but one figure under Speed doesn't hold

**Tried,** in programs that add the package, where the review above didn't look:
- About 30,000 calls of `rotate_with`, on Ints, bytes, arrays of three bytes and optional records, with sides and scratch around each limit. Nothing beside the slice or the scratch changed.
- Other builds: JavaScript, Wasm, development and without AVX-512, as well as the usual one. About 30,000 generated lists in all went through grouping in 3 and 65 classes, or through partitioning, gathering, recording, following and putting back. The scratch kept its values even when the test failed.
- Slices of 4.4 billion bytes, which is past 2^32, through `group_with`, `partition_with`, `gather_recording_with`, `put_back_with` and `rotate_with`. The slowest call took 56 s (`group_with`, 4 classes, empty scratch).
- Tests that wait, in eight tasks at once, and one that fails at a deadline. Items with a cleanup, each of which ran once. Calls in a constant, at build time.
- Misuse, which the compiler refuses: a test that reads the list or the record, rows that are part of the list, scratch that overlaps it, and scratch that outlives borrowed items.
- Rule 6 on 160 million items, which the gate doesn't measure. Each doubling added under 0.2 KB, or about 3 KB with 256 classes, as it says.
- The README's three examples, slow/claims.sh, and `stet release` of a program that adds the package.

**Minor bug: `gather_recording` is slower than README.md says.**
- Input: ten million random Ints below 2^30, position 5,000,000, and a record as long as the list, in an optimized build. Each time is the best of seven, and the ranges are over two runs.
- Right answer: "On ten million Ints, that takes up to about three times as long as `gather`."
- What it did: it kept to that on shuffled selections with no scratch, unless everything was selected, but not in the cases below. No call took a quarter of a second.

| Test | Scratch | `gather_with` | `gather_recording_with` | Ratio |
|-|-|-:|-:|-:|
| `n & 1023 < 512`, which selects half | As long as the list | 36 to 40 ms | 169 to 230 ms | 5 to 6 |
| `n & 1023 < 1024`, which selects all | Empty | 6 to 8 ms | 45 to 63 ms | 7 to 8 |

**For the owner to decide.** Nothing new. The three points above are still open.
