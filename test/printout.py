"""Reads the program's printed text, and checks it against each rule. It doesn't look at the drawing."""
import re
from collections import namedtuple

Patch = namedtuple("Patch", "name width height color is_upright")

# A spot is a left, a top, a width and a height, counted from 0.
Piece = namedtuple("Piece", "label name color spot notes")
Step = namedtuple("Step", "number second place first seam made size")
Quilt = namedtuple("Quilt", "width height filler pieces steps")

STEP = re.compile(
    r" *(\d+)\. Sew (block \d+|\w+)(?: \(\S+\))? (below|to the right of) (block \d+|\w+)"
    r"(?: \(\S+\))? with a seam of (\d+), to make (block \d+|the quilt) \((\d+)x(\d+)\)\."
)


def read(text):
    summary, _drawing, table, order = text.split("\n\n")
    width, height, filler = re.match(
        r"The quilt is (\d+) wide and (\d+) tall, and needs (\S+)", summary
    ).groups()
    return Quilt(
        int(width),
        int(height),
        0 if filler == "no" else int(filler.replace(",", "")),
        [read_piece(line) for line in table.splitlines()[1:]],
        [read_step(line) for line in order.splitlines()[1:]],
    )


def read_piece(line):
    label, name, color, size, column, row, *notes = line.split()
    return Piece(label, name, color, (int(column) - 1, int(row) - 1, *map(int, size.split("x"))), notes)


def read_step(line):
    number, second, place, first, seam, made, width, height = STEP.fullmatch(line).groups()
    return Step(number, second, place, first, int(seam), made, (int(width), int(height)))


def check(quilt, patches, apart, sashing, border):
    check_table(quilt, patches, border)
    check_sewing(quilt)
    if apart:
        check_apart(quilt, apart)
    if sashing or border:
        check_margins(quilt, len(patches), sashing + border)
    if border:
        check_border(quilt, len(patches), sashing)
    if sashing:
        check_bands(quilt, len(patches), sashing)
        check_slivers(quilt, len(patches), sashing, border)


def check_table(quilt, patches, border):
    """The patches come first, as they were listed, and then the filler and any border."""
    assert quilt.filler == quilt.width * quilt.height - sum(p.width * p.height for p in patches)
    assert len({piece.label for piece in quilt.pieces}) == len(quilt.pieces) >= len(patches)
    for piece, patch in zip(quilt.pieces, patches):
        _, _, w, h = piece.spot
        size = (h, w) if piece.notes == ["turned"] else (w, h)
        assert Patch(piece.name, *size, piece.color, piece.notes == ["upright"]) == patch

    for number in range(len(patches), len(quilt.pieces)):
        is_border = border and number >= len(quilt.pieces) - 4
        assert quilt.pieces[number].name == ("border" if is_border else "filler")


def check_sewing(quilt):
    """Each step joins two loose parts along whole sides, and only the quilt is left."""
    loose = {piece.label: piece.spot for piece in quilt.pieces}
    for step in quilt.steps:
        assert step.made in (f"block {step.number}", "the quilt")
        (x1, y1, w1, h1), (x2, y2, w2, h2) = loose.pop(step.first), loose.pop(step.second)
        if step.place == "below":
            assert w1 == w2 == step.seam and (x2, y2) == (x1, y1 + h1), step
            loose[step.made] = (x1, y1, w1, h1 + h2)
        else:
            assert h1 == h2 == step.seam and (x2, y2) == (x1 + w1, y1), step
            loose[step.made] = (x1, y1, w1 + w2, h1)
        assert loose[step.made][2:] == step.size, step
    assert loose == {"the quilt": (0, 0, quilt.width, quilt.height)}


def check_apart(quilt, apart):
    """No square lies beside or above one that it's kept apart from."""
    owner = {}
    for _, name, color, (x, y, w, h), _ in quilt.pieces:
        owner.update({(x + i, y + j): (name, color) for i in range(w) for j in range(h)})

    forbidden = set(apart) | {(b, a) for a, b in apart}
    for (x, y), here in owner.items():
        for there in (owner.get((x + 1, y), here), owner.get((x, y + 1), here)):
            assert here == there or not any((a, b) in forbidden for a in here for b in there)


def edges(spots):
    """Returns the left, top, right and bottom of the smallest rectangle that holds them all."""
    return (
        min(x for x, _, _, _ in spots), min(y for _, y, _, _ in spots),
        max(x + w for x, _, w, _ in spots), max(y + h for _, y, _, h in spots),
    )


def patch_edges(quilt, patch_count):
    return edges([piece.spot for piece in quilt.pieces[:patch_count]])


def check_margins(quilt, patch_count, least):
    """The patches are centered, and no margin is under `least`."""
    left, top, right, bottom = patch_edges(quilt, patch_count)
    assert min(left, top) >= least, f"the narrowest margin is {min(left, top)}"
    assert quilt.width - right - left in (0, 1) and quilt.height - bottom - top in (0, 1)


def check_border(quilt, patch_count, sashing):
    """The last four pieces are strips round the patches and their sashing, and are sewn on last."""
    left, top, right, bottom = patch_edges(quilt, patch_count)
    left, top, right, bottom = left - sashing, top - sashing, right + sashing, bottom + sashing
    strips = quilt.pieces[-4:]
    assert [strip.spot for strip in strips] == [
        (0, top, left, bottom - top), (right, top, quilt.width - right, bottom - top),
        (0, 0, quilt.width, top), (0, bottom, quilt.width, quilt.height - bottom),
    ]
    assert all(strip.label in (step.first, step.second) for strip, step in zip(strips, quilt.steps[-4:]))


def check_bands(quilt, patch_count, sashing):
    """Each seam has the sashing's width between the patches on its two sides."""
    hulls = {piece.label: piece.spot for piece in quilt.pieces[:patch_count]}
    for step in quilt.steps:
        way = int(step.place == "below")
        held = [hulls[part] for part in (step.first, step.second) if part in hulls]
        if len(held) == 2:
            assert held[0][way] + held[0][2 + way] + sashing <= held[1][way], step
        if held:
            x, y, far_x, far_y = edges(held)
            hulls[step.made] = (x, y, far_x - x, far_y - y)


def check_slivers(quilt, patch_count, sashing, border):
    """There isn't too much filler, and none is thinner than the sashing, except along a patch."""
    patches = {piece.label for piece in quilt.pieces[:patch_count]}
    filler = {piece.label: piece.spot for piece in quilt.pieces[patch_count : -4 if border else None]}
    assert len(filler) <= 2 * patch_count + 2
    for step in quilt.steps:
        way = int(step.place == "below")
        for own, other in [(step.first, step.second), (step.second, step.first)]:
            if own in filler:
                assert filler[own][2 + way] >= sashing, own
                assert filler[own][3 - way] >= sashing or other in patches, own
