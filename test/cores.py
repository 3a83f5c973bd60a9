#!/usr/bin/env python3
"""Packs generated lists with real threads, on two, three and four cores, and expects just what one
core gives. To try more lists than the gate does, run `PROGRAM=tmp/main test/cores.py 500`."""
import math
import os
import random
import subprocess
import sys
from concurrent.futures import ThreadPoolExecutor

COLORS = "red blue green white gold gray".split()

# The fewest and most patches, their shortest and longest sides, and how many apart lines there are.
KINDS = [
    (9, 12, 2, 14, 0),  # Sizes are often ruled out, which drops the scouts' plans.
    (5, 7, 1, 7, 4),  # The likely places for filler run out, and the search is widened.
    (14, 30, 2, 12, 3),
    (8, 14, 40, 70, 2),  # Sides are on both sides of 57 and 63 squares.
    (10, 20, 100, 260, 2),  # Sides are too long to rank in bytes.
    (60, 100, 3, 20, 0),
    (250, 350, 3, 40, 4),  # There are more shapes than are ranked at once.
    (1000, 1000, 1, 90, 0),  # This is the longest list that scouts are sent for.
]


def generate(number):
    """Returns a list and its options."""
    rng = random.Random(number)
    fewest, most, low, high, rule_count = KINDS[number % len(KINDS)]
    patches = [
        (rng.randint(low, high), rng.randint(low, high), rng.choice(COLORS), rng.random() < 0.3)
        for _ in range(rng.randint(fewest, most))
    ]
    lines = [f"patch p{i} {w}x{h} {c} {'upright' * up}" for i, (w, h, c, up) in enumerate(patches)]
    lines += [f"apart {rng.choice(patches)[2]} {rng.choice(patches)[2]}" for _ in range(rule_count)]

    # With only one width, some searches are longer than a scout may go.
    side = max(high, math.isqrt(sum(w * h for w, h, _, _ in patches)))
    bounds = [[], ["--width", f"{side}"], ["--width", f"{side * 3 // 4}-", "--height", f"{side * 3 // 4}-"]]
    options = bounds[number % len(bounds)]

    # The last of every four rounds is framed, with room to spare for its margins.
    if number // len(KINDS) % 4 == 3:
        bed = f"{side * 3 // 2 + 8}-"
        options = ["--sashing", f"{number % 2}", "--border", "2", "--width", bed, "--height", bed]
    return "\n".join(lines), ["--effort", "1", *options]


def pack(text, options, cores):
    run = subprocess.run(
        [os.environ["PROGRAM"], *options],
        input=text, capture_output=True, encoding="utf-8",
        env={**os.environ, "STET_CORES": str(cores)},
    )
    assert run.returncode == 0, f"{options} on {cores} cores: {run.stderr}\n{text}"
    return run.stdout


# The runs compete for the cores, so that threads are held up at times that no test could plan.
with ThreadPoolExecutor(4) as pool:
    for number in range(int(sys.argv[1]) if len(sys.argv) > 1 else 4 * len(KINDS)):
        text, options = generate(number)
        alone, *together = pool.map(lambda cores: pack(text, options, cores), [1, 2, 3, 4])
        for cores, output in enumerate(together, 2):
            assert output == alone, f"list {number}, {options}, differs on {cores} cores:\n{text}"
        print(f"list {number}, {' '.join(options)}: {' '.join(alone.splitlines()[:2])}")
