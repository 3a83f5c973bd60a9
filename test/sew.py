#!/usr/bin/env python3
"""Runs the built program on large lists, and sews each quilt from nothing but the printed text."""
import os
import random
import re
import subprocess

COLORS = ["red", "blue", "green", "white", "gold", "gray"]
STEP = re.compile(
    r" *(\d+)\. Sew (block \d+|\w+)(?: \(\S+\))? (below|to the right of) (block \d+|\w+)"
    r"(?: \(\S+\))? with a seam of (\d+), to make (block \d+|the quilt) \((\d+)x(\d+)\)\."
)


def sew(patches, apart, options, max_filler_percent):
    """Each patch is a name, a width, a height, a color and whether it's upright."""
    lines = [f"patch {n} {w}x{h} {c} {'upright' * up}" for n, w, h, c, up in patches]
    lines += [f"apart {a} {b}" for a, b in apart]
    summary, _drawing, table, order = subprocess.run(
        [os.environ["PROGRAM"], *options],
        input="\n".join(lines), stdout=subprocess.PIPE, encoding="utf-8", check=True,
    ).stdout.split("\n\n")

    size = re.match(r"The quilt is (\d+) wide and (\d+) tall, and needs (\S+)", summary)
    width, height = int(size[1]), int(size[2])
    filler = 0 if size[3] == "no" else int(size[3].replace(",", ""))
    assert filler == width * height - sum(w * h for _, w, h, _, _ in patches)
    assert 100 * filler <= max_filler_percent * width * height, summary

    loose, owner = {}, {}
    rows = [row.split() for row in table.splitlines()[1:]]
    for number, (label, name, color, size, column, row, *notes) in enumerate(rows):
        w, h = map(int, size.split("x"))
        x, y = int(column) - 1, int(row) - 1
        assert label not in loose
        loose[label] = (x, y, w, h)
        if number < len(patches):
            is_turned = notes == ["turned"]
            listed = (name, *((h, w) if is_turned else (w, h)), color, notes == ["upright"])
            assert listed == patches[number]
        else:
            assert name == "filler"
        if apart:
            owner.update({(x + i, y + j): (name, color) for i in range(w) for j in range(h)})
    assert len(rows) >= len(patches)

    for line in order.splitlines()[1:]:
        number, second, place, first, seam, made, w, h = STEP.fullmatch(line).groups()
        assert made in (f"block {number}", "the quilt")
        (x1, y1, w1, h1), (x2, y2, w2, h2) = loose.pop(first), loose.pop(second)
        if place == "below":
            assert w1 == w2 == int(seam) and (x2, y2) == (x1, y1 + h1), line
            loose[made] = (x1, y1, w1, h1 + h2)
        else:
            assert h1 == h2 == int(seam) and (x2, y2) == (x1 + w1, y1), line
            loose[made] = (x1, y1, w1 + w2, h1)
        assert loose[made][2:] == (int(w), int(h)), line
    assert loose == {"the quilt": (0, 0, width, height)}

    forbidden = set(apart) | {(b, a) for a, b in apart}
    for (x, y), here in owner.items():
        for there in (owner.get((x + 1, y), here), owner.get((x, y + 1), here)):
            assert here == there or not any((a, b) in forbidden for a in here for b in there)


def shirts(count, low, high):
    rng = random.Random(count)
    return [
        (f"p{i}", rng.randint(low, high), rng.randint(low, high), COLORS[i % 6], i % 4 == 0)
        for i in range(count)
    ]


same_colors = [(color, color) for color in COLORS]
sew(shirts(25, 2, 10), [("p1", "p2"), ("red", "red")], [], 1)
sew(shirts(60, 2, 10), same_colors + [("red", "green")], ["--width", "40-50"], 3)
sew(shirts(40, 2, 10), same_colors, ["--height", "14"], 6)
sew(shirts(80, 5, 30), [], [], 3)
sew(shirts(3000, 2, 12), same_colors, ["--effort", "0"], 1)
sew(shirts(20000, 1, 8), [], ["--effort", "0"], 1)

# These only fit in the largest quilt that there can be.
sew([(f"p{i}", 2048, 1024, "red", False) for i in range(8)], [], [], 0)
