#!/usr/bin/env python3
"""Packs a dozen typical lists at the default effort, on every core and on one. Each output has to
be the one that the plain search gave. To see the times, run `PROGRAM=tmp/main test/load.py`."""
import hashlib
import math
import os
import random
import subprocess
import time

COLORS = "red blue green white gold gray pink brown".split()

# The number of patches, their shortest and longest sides, and the start of the output's SHA-256.
LISTS = [
    (10, 4, 16, "b7ed5222c3d10231"),
    (15, 4, 16, "c5ba8990ade74e7e"),
    (20, 4, 16, "b198ec788312b4ea"),
    (30, 4, 16, "fecc7f366cc11fe4"),
    (40, 4, 16, "71bb71d2f846c030"),
    (50, 4, 16, "a7d604e329a4d256"),
    (70, 4, 16, "8e624f573f2044cc"),
    (90, 4, 16, "11700841dc4dd835"),
    (120, 4, 16, "01b86127686b38d9"),
    (150, 4, 16, "50a67ae2e6b5fc6d"),
    (10, 16, 60, "87a6afbdf7809e72"),
    (40, 16, 60, "3f555048ce1e63e9"),
]


def shirts(number, count, low, high):
    """Every second list keeps each color apart from itself, and every second pair is squarish."""
    rng = random.Random(number)
    patches = [
        (rng.randint(low, high), rng.randint(low, high), rng.choice(COLORS), rng.random() < 0.4)
        for _ in range(count)
    ]
    lines = [f"patch p{i} {w}x{h} {c} {'upright' * up}" for i, (w, h, c, up) in enumerate(patches)]
    if number % 2:
        lines += [f"apart {c} {c}" for c in COLORS if any(patch[2] == c for patch in patches)]
    side = math.isqrt(sum(w * h for w, h, _, _ in patches) * 2 // 3)
    return "\n".join(lines), ["--width", f"{side}-", "--height", f"{side}-"] * (number // 2 % 2)


for cores, setting in [("every core", {}), ("one core", {"STET_CORES": "1"})]:
    total = 0
    for number, (count, low, high, expected) in enumerate(LISTS):
        text, options = shirts(number, count, low, high)
        start = time.monotonic()
        output = subprocess.check_output(
            [os.environ["PROGRAM"], *options], input=text.encode(), env={**os.environ, **setting}
        )
        seconds = time.monotonic() - start
        total += seconds
        print(f"{count:3} patches of {low} to {high}: {seconds:.3f} s")
        assert hashlib.sha256(output).hexdigest()[:16] == expected, output.decode()
    print(f"on {cores}: {total:.3f} s")
