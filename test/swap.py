#!/usr/bin/env python3
"""Runs the built program on long lists with and without swaps, and compares the printed text."""
import os
import random
import re
import subprocess

SIZES = [(3, 3), (2, 5), (4, 6)]


def run(lines, options):
    """Returns the summary, the table's rows as words, and the sewing order."""
    summary, _drawing, table, order = subprocess.check_output(
        [os.environ["PROGRAM"], "--effort", "0", *options], input="\n".join(lines), encoding="utf-8"
    ).split("\n\n")
    return summary, [row.split() for row in table.splitlines()[1:]], order


def compare(count, swap_count, options):
    rng = random.Random(count)
    sizes = ["{}x{}".format(*rng.sample(SIZES[n % 3], 2)) for n in range(count)]
    patches = [f"patch p{n} {size} red" for n, size in enumerate(sizes)]
    pairs = [rng.sample(range(rng.randrange(3), count, 3), 2) for _ in range(swap_count)]
    summary, rows, order = run(patches, options)

    places = [row[3:6] for row in rows]
    for a, b in pairs:
        places[a], places[b] = places[b], places[a]
    for n, size in enumerate(sizes):
        places[n] += ["turned"] * (places[n][0] != size)
    new_rows = [row[:3] + place for row, place in zip(rows, places)]

    # The sewing order names whichever patch now has the same column and row.
    old_corners = {f"{row[0]} ({row[1]})": (row[4], row[5]) for row in rows}
    new_names = {(row[4], row[5]): f"{row[0]} ({row[1]})" for row in new_rows}
    new_order = re.sub(r"[A-Z]+ \(p\d+\)", lambda old: new_names[old_corners[old[0]]], order)

    swaps = [f"swap p{a} p{b}" for a, b in pairs]
    assert run(swaps + patches, options) == (summary, new_rows, new_order)


compare(100_000, 200_000, [])
compare(20_000, 5_000, "--sashing 2 --border 3".split())
