#!/usr/bin/env python3
# Counts every byte that the optimized package writes to the items and the scratch, by any route.
# swaps.tests only sees the swaps that call `note_swap`, and can only record a million or so.
#
# A limit is in swaps for each item, where a swap is two items' worth of bytes.
import json
import os
import shutil
import subprocess
import tempfile
from concurrent.futures import ThreadPoolExecutor


def cases():
    """Yields (kind, call, shape, size, scratch size, position, least, most)."""
    # With no scratch, a block has 2^18 items in 3 classes, or 2^16 in 256. A level of joins moves
    # half of a shuffled list for each halving of the classes. Joining the blocks one after another
    # would exceed these limits from 8 blocks on.
    for levels in range(5):
        yield "numbers", "group", "mixed", 1 << 18 + levels, 0, 0, 1, 3.05 + levels * 0.85
        yield "numbers", "group_many", "mixed", 1 << 16 + levels, 0, 0, 1, 6.15 + levels * 4
    yield "numbers", "group", "mixed", (1 << 20) + 1, 0, 0, 1, 3.05 + 3 * 0.85
    yield "numbers", "group", "descending", 1 << 20, 0, 0, 0.5, 3.05 + 2 * 0.85
    yield "tasks", "group", "mixed", 1 << 19, 0, 0, 1, 3.05 + 0.85

    # With n/1,024 items of scratch for each class, the slice is one block. Only its head is joined
    # from smaller ones, and that's a noticeable share only if there are many classes.
    for size in [1 << 18, (1 << 20) + 1, 1 << 22]:
        yield "numbers", "group", "mixed", size, 3 * size // 1024, 0, 1, 3.05
    yield "tasks", "group", "alternating", 1 << 19, 3 * 512, 0, 1, 3.05
    for doublings in [0, 3]:
        size = 1 << 18 + doublings
        yield "numbers", "group_many", "mixed", size, size // 4, 0, 1, 6.15 + doublings * 0.25

    # One side is small, so a longer slice takes no more swaps for each item.
    for shape in ["bursts_of_first", "bursts_of_last"]:
        for size in [1 << 18, 1 << 22]:
            yield "numbers", "partition", shape, size, 0, 0, 0.5, 2.25

    # These come closest to the README's limit on a gather's swaps. The shape's name has the number
    # of selected items.
    yield "numbers", "gather", "spread_16000", 5_131_800, 0, 0, 2.9, 3.05
    yield "numbers", "gather", "spread_16335", 5_239_300, 16_335, 0, 2.9, 3.05
    yield "numbers", "gather", "spread_16335", 5_239_300, 0, 0, 2.9, 4.05

    # Moving rows has the same limits. In a crowded end, each level of putting back moves nearly all
    # the items. These have 16,000 selected rows, and then 16 times as many.
    for call in ["gather_rows", "put_back"]:
        yield "numbers", call, "spread_16000", 5_131_800, 0, 0, 1, 3.05
        yield "numbers", call, "crowded_end", 16 * 16_016, 0, 0, 0.5, 2
        yield "numbers", call, "crowded_end", 256 * 16_016, 256_000, 0, 0.5, 2
        yield "numbers", call, "crowded_end", 256 * 16_016, 0, 0, 0.5, 2 + 4
        yield "tasks", call, "alternating", 512_000, 0, 512_000, 0.5, 1.5 + 4 / 2

    for kind in ["numbers", "tasks"]:
        yield kind, "group", "mixed", 16_384, 0, 0, 0.5, 1
        yield kind, "group", "grouped", 100_000, 1000, 0, 0, 0
        for middle, most in [(1, 1), (15, 1.03), (100, 1), (33_333, 1)]:
            yield kind, "rotate", "mixed", 100_000, 0, middle, 0.5, most

        # Every other item is selected. These are all within the limit on a gather's swaps.
        for position in [0, 32_000]:
            yield kind, "gather", "alternating", 32_000, 0, position, 0.5, 1.5
        yield kind, "gather", "alternating", 512_000, 256_000, 0, 0.5, 2
        for doublings in [1, 4]:
            size = 32_000 << doublings
            yield kind, "gather", "alternating", size, 0, 0, 0.5, 1.5 + doublings / 2
            yield kind, "partition", "mixed", size, 0, 0, 0.5, 1.05 + doublings / 2


def build(kind, folder):
    out = f"{folder}/{kind}"
    library = ["--lib", "c", f"hosts/c/{kind}.stet", "--name", "items", "-o", out]
    subprocess.run(["stet", "build", *library], check=True)
    sources = ["hosts/c/one_call.c", f"{out}/items_rt.c", f"{out}/libitems.a"]
    flags = ["-O1", f"-I{out}", "-pthread", f"-D{kind.upper()}"]
    subprocess.run(["cc", *flags, *sources, "-o", f"{out}/one_call"], check=True)


def check(case):
    """Returns a complaint if the case isn't within its limits."""
    kind, call, shape, size, scratch_size, position, least, most = case
    with tempfile.NamedTemporaryFile() as report:
        watcher = ["valgrind", "-q", "--tool=dhat", f"--dhat-out-file={report.name}"]
        args = [call, shape, str(size), str(scratch_size), str(position)]
        subprocess.run([*watcher, f"dist/writes/{kind}/one_call", *args], check=True)
        block = max(json.load(report)["pps"], key=lambda allocation: allocation["tb"])

    # one_call.c has written the whole allocation once.
    allocated, written = block["tb"], block["wb"]
    item_size = allocated // (size + scratch_size)
    swaps = (written - allocated) / (2 * item_size * size)
    if not least <= swaps <= most:
        return f"{kind} {' '.join(args)}: {swaps:.3f} swaps for each item, outside {least}..{most}"


def main():
    if not shutil.which("valgrind"):
        with open(os.environ["SKIP_FILE"], "w") as reason:
            reason.write("valgrind isn't installed")
        return

    for kind in ["numbers", "tasks"]:
        build(kind, "dist/writes")

    with ThreadPoolExecutor(4) as pool:
        complaints = [complaint for complaint in pool.map(check, cases()) if complaint]
    if complaints:
        raise SystemExit("\n".join(complaints))


main()
