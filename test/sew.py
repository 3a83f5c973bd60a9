#!/usr/bin/env python3
"""Runs the built program on large lists, and sews each quilt from nothing but the printed text."""
import os
import random
import subprocess

import printout
from printout import Patch

COLORS = ["red", "blue", "green", "white", "gold", "gray"]


def option(options, name):
    return int(options[options.index(name) + 1]) if name in options else 0


def run(patches, apart, options):
    lines = [f"patch {n} {w}x{h} {c} {'upright' * up}" for n, w, h, c, up in patches]
    lines += [f"apart {a} {b}" for a, b in apart]
    return subprocess.check_output(
        [os.environ["PROGRAM"], *options], input="\n".join(lines), encoding="utf-8"
    )


def sew(patches, apart, command_line, max_filler_percent=100, min_margin=0):
    """Packs the patches, checks the printout, and returns the quilt's width and height."""
    options = command_line.split()
    quilt = printout.read(run(patches, apart, options))
    printout.check(quilt, patches, apart, option(options, "--sashing"), option(options, "--border"))
    assert 100 * quilt.filler <= max_filler_percent * quilt.width * quilt.height, quilt[:3]
    if min_margin:
        printout.check_margins(quilt, len(patches), min_margin)
    return quilt.width, quilt.height


def shirts(count, low, high):
    rng = random.Random(count)
    return [
        Patch(f"p{i}", rng.randint(low, high), rng.randint(low, high), COLORS[i % 6], i % 4 == 0)
        for i in range(count)
    ]


def listed(text):
    """Reads patches such as `4x6 red upright`, with commas between them."""
    return [
        Patch(f"shirt{i}", *map(int, size.split("x")), color, notes == ["upright"])
        for i, (size, color, *notes) in enumerate(patch.split() for patch in text.split(","))
    ]


def like_colors(patches):
    """Returns the apart lines that keep each of their colors from itself."""
    return [(color, color) for color in sorted({patch.color for patch in patches})]


SAME_COLORS = [(color, color) for color in COLORS]

THROW = listed("""
    45x46 red upright, 49x53 green, 45x49 gold, 60x55 gold, 45x44 green, 54x56 gold,
    60x49 blue upright, 44x49 green upright, 60x60 green, 49x58 gold, 55x55 green, 58x49 gold,
    58x60 blue, 59x60 green, 58x58 green, 58x59 blue, 49x52 gold upright, 60x60 gold upright,
    50x59 green, 46x54 red, 50x47 red, 45x52 blue, 47x60 blue, 51x50 red, 45x45 green upright
""")


def test_generated_lists_need_little_filler():
    sew(shirts(25, 2, 10), [("p1", "p2"), ("red", "red")], "", max_filler_percent=1)
    sew(shirts(60, 2, 10), SAME_COLORS + [("red", "green")], "--width 40-50", max_filler_percent=3)
    sew(shirts(40, 2, 10), SAME_COLORS, "--height 14", max_filler_percent=6)
    sew(shirts(80, 5, 30), [], "", max_filler_percent=3)
    sew(shirts(3000, 2, 12), SAME_COLORS, "--effort 0", max_filler_percent=1)
    sew(shirts(20000, 1, 8), [], "--effort 0", max_filler_percent=1)


def test_patches_can_fill_the_largest_quilt():
    sew([Patch(f"p{i}", 2048, 1024, "red", False) for i in range(8)], [], "", max_filler_percent=0)


def test_a_throw_gets_the_sizes_that_plain_rows_or_columns_fit():
    apart = like_colors(THROW)
    on_its_side = [patch._replace(width=patch.height, height=patch.width) for patch in THROW]
    assert sew(THROW, apart, "--width 240 --height 320") == (240, 320)
    assert sew(on_its_side, apart, "--width 319 --height 240 --effort 0") == (319, 240)
    assert sew(THROW, [], "--width 240 --height 316") == (240, 316)
    width, height = sew(THROW, apart, "--width 240")
    assert width == 240 and height <= 319


def test_large_patches_do_as_well_as_plain_rows():
    patches = listed("""
        134x245 red upright, 226x215 gold, 153x124 gold upright, 199x210 red, 168x158 red, 107x105 red,
        102x197 blue, 107x235 blue, 226x241 blue upright, 156x217 green, 206x242 red upright,
        175x130 green, 228x208 blue upright, 250x227 gold, 108x222 blue, 203x206 blue upright,
        195x122 gold, 127x141 gold upright, 107x220 red upright, 248x200 blue upright, 158x103 blue,
        240x159 gold, 247x190 gold, 240x101 gold, 231x133 blue, 114x223 green, 151x229 gold,
        191x206 green upright, 238x184 gold, 158x145 blue
    """)
    width, height = sew(patches, like_colors(patches), "--width 900-1200 --height 900-940")
    assert 900 <= width <= 1200 and 900 <= height <= 940 and width * height <= 1178 * 933
    width, height = sew(patches, like_colors(patches), "")
    assert width * height <= 1178 * 933


def test_three_patches_that_simply_stack_get_a_layout():
    patches = listed("60x55 red upright, 68x55 blue, 58x67 red upright")
    width, height = sew(patches, [("red", "red")], "--width 1-68 --height 1-177")
    assert width <= 68 and height <= 177


def test_no_sashing_fits_the_sizes_that_sashing_of_1_fills():
    patches = listed("""
        34x34 red, 48x30 blue, 44x44 red, 48x44 blue, 50x36 red, 56x42 blue, 30x20 red, 50x44 blue,
        32x28 red, 56x46 blue, 54x60 red, 18x32 blue, 22x26 red, 48x24 blue, 58x22 red, 24x60 blue,
        38x38 red, 52x56 blue, 38x54 red, 30x56 blue, 30x40 red, 44x46 blue, 18x60 red, 24x16 blue
    """)
    apart = [("red", "red"), ("blue", "blue")]
    assert sew(patches, apart, "--width 170 --height 244") == (170, 244)
    width, height = sew(patches, apart, "--width 170")
    assert width == 170 and height <= 242


def test_a_border_alone_fits_a_size_that_sashing_of_1_fills():
    patches = listed("""
        57x50 blue, 42x35 green, 41x31 red upright, 50x40 green, 49x32 green upright, 36x33 green,
        37x45 green upright, 28x43 blue upright, 54x33 green, 56x45 red, 60x27 green upright,
        54x47 green, 49x39 red, 39x57 blue upright, 28x41 red, 59x58 green, 40x43 blue upright,
        45x30 green, 41x45 red upright, 46x25 blue, 54x27 green upright, 40x28 green, 55x25 green,
        32x49 blue, 49x35 red
    """)
    assert sew(patches, like_colors(patches), "--border 4 --width 208 --height 253") == (208, 253)


def test_patches_that_only_fit_corner_to_corner_get_a_layout():
    for count, side, length in [(5, 12, 36), (2, 48, 96)]:
        patches = listed(",".join([f"{side}x{side} red"] * count))
        assert sew(patches, [("red", "red")], f"--width {length} --height {length}") == (length, length)


def test_a_border_counts_as_filler():
    width, height = sew(listed(",".join(["2x2 red"] * 5)), [], "--border 3")
    assert width * height == 20 + 100


def test_spare_room_goes_into_the_narrowest_margin():
    patches = listed("""
        12x13 red, 11x8 green upright, 15x11 gray, 11x8 gold, 10x14 green, 9x10 pink upright,
        8x8 gold, 10x10 white upright, 11x11 green, 11x14 white upright, 14x10 green upright,
        13x12 red, 13x9 white upright, 12x15 navy upright, 15x10 red upright, 8x13 gray upright,
        14x13 gray, 8x15 red, 11x9 gold, 15x13 navy
    """)
    sew(patches, like_colors(patches), "--border 1 --width 54 --height 66", min_margin=3)
    options = "--sashing 4 --border 4 --width 300 --height 380 --effort 0"
    sew(THROW, like_colors(THROW), options, min_margin=22)


def test_a_patch_may_be_thinner_than_the_sashing():
    patches = listed("5x3 red upright, 4x1 red upright")
    sew(patches, [("red", "red")], "--sashing 2 --width 9 --height 10")


def test_long_lists_can_be_framed():
    sew(shirts(20000, 1, 8), [], "--sashing 3 --border 5 --effort 0")
    sew(shirts(3000, 2, 12), [], "--sashing 2 --width 4096 --height 4096", min_margin=1790)


def test_generated_frames_keep_every_rule():
    """The sashing is often wider than the patches, and the quilt often has room to spare."""
    rng = random.Random(0)
    for count in range(1, 121):
        options = f"--effort 0 --sashing {count % 7} --border {rng.randint(0, 2)}"
        for side in ["--width", "--height"]:
            options += rng.choice(["", f" {side} {rng.randint(1, 200)}-"])
        sew(shirts(count, 1, rng.choice([3, 9, 20])), [("p0", "red")] * (count % 2), options)


for name, test in list(globals().items()):
    if name.startswith("test_"):
        print(name, flush=True)
        test()
