# Memory Quilt Packer

Packs keepsake patches into one rectangular quilt that can be sewn with full straight seams. It
prints the layout with the least plain filler that it found, and the order in which to sew it.

    stet build
    tmp/main attic.txt --width 9- --height 9-

```text
The quilt is 10 wide and 14 tall, and needs 11 squares of filler.
No layout of a size that you allowed needs less.

┌───────────────┬───────────────────────┐
│               │                       │
│               │                       │
│       E       │           A           │
│    wedding    │         plaid         │
│     white     │          red          │
│               │                       │
│               │                       │
├───────────────┴───┬───────────────────┤
│                   │         F         │
│                   │       apron       │
│                   │       green       │
│         B         ├───────────┬───────┤
│      jersey       │           │░░░░░░░│
│       blue        │     G     │░░░░░░░│
│                   │  pajamas  │░░f1░░░│
│                   │   gold    │░░░░░░░│
│                   │           │░░░░░░░│
├───────────────────┴───────┬───┴───────┤
│                           │           │
│             D             │           │
│           denim           │     C     │
│           blue            │  gingham  │
│                           │    red    │
├───────────────────────┬───┤           │
│           H           │░░░│           │
│        scouts         │f2░├───────────┤
│         green         │░░░│░░░░f3░░░░░│
└───────────────────────┴───┴───────────┘

Piece  Name     Color  Size  Column  Row
A      plaid    red    6x4        5    1  upright
B      jersey   blue   5x5        1    5  upright
C      gingham  red    3x4        8   10  turned
…

Sewing order
 1. Sew A (plaid) to the right of E (wedding) with a seam of 4, to make block 1 (10x4).
 2. Sew f1 to the right of G (pajamas) with a seam of 3, to make block 2 (5x3).
…
```

## The list
It comes from a file or from standard input. attic.txt is a sample.

| Line | Meaning |
|-|-|
| `patch denim 7x3 blue` | A name, a width and a height in grid squares, and a color. It may be turned. |
| `patch plaid 6x4 red upright` | This one is never turned. |
| `apart plaid denim` | These two never share an edge, though they may meet at a corner. |
| `apart red red` | A color stands for every patch of that color. |

Names and colors are single words, and a word that begins with `#` starts a comment.

## Options
- `--width` and `--height` take `40`, `30-40`, or `30-` for at least 30. Without them, the quilt is
  whatever size needs the least filler, which may be a long strip. A side is at most 4,096 squares.
- `--effort N` sets how long it searches, and is 2 by default. Each unit takes about a tenth of a
  second on four cores, or a third of a second on one, and the layout is the same either way. The
  search stops sooner if it has ruled out every better layout, as it usually does for up to ten
  patches with no `apart` lines. A very long list takes longer: 10,000 patches took under a second,
  and 300,000 took 3.

It uses up to four cores, or as few as the environment's `STET_CORES` says. On lists of up to 150
small patches it takes 8 to 13 MB.

It exits with 1 if it has no layout, 2 for a mistake in the list or the options, and 3 if the output
couldn't be written.

## How it works
| File in src/ | What it does |
|-|-|
| basket.stet | Reads the list |
| packer.stet, sizes.stet, order.stet | Plans many short searches, each in a size that would beat the best so far |
| search.stet, walk.stet, moves.stet | The depth-first search in one size, and the order of its moves |
| block.stet | Prunes a patch that would cross an edge-to-edge seam |
| rows.stet | A bitmask per row for the gaps that are left. Rows that are alike share one |
| board.stet, neighbors.stet | A bitmask per row for the edges of the patches to keep apart |
| stock.stet, sums.stet, rack.stet | Bitmasks of the lengths that the remaining patches can make, and of those that fit |
| dead_ends.stet | The 1.5 MB table of failed remainders |
| crew.stet, trail.stet, paged.stet | Scouts make searches ahead on other cores, and their trails are checked against the table |
| sewing.stet, pattern.stet | Works out the filler and the sewing order, and checks them |
| instructions.stet, drawing.stet | Writes the result |

## What's proved, and what's tested
The search itself isn't proved. Instead, its layout is **checked on every run** before anything is
printed, and the program stops if the check fails. That check is **proved** to pass only if:
- Each patch has a piece of its own, at its own size, and an upright one isn't turned.
- Every square of the quilt is under exactly one patch or piece of filler, and nothing sticks out.
- Each step joins two finished rectangles along whole sides of equal length, none is used twice, and
  the last step makes the quilt.
- Patches that are kept apart share no edge.

These are **only tested**:
- Reading the list, which includes finding the patches that an `apart` line means.
- Printing. test/sew.py sews quilts of up to 20,000 patches from the printed text alone.
- That a layout is found, and that it's within `--width` and `--height`.
- That "No layout needs less" and "can't be sewn" are true. They're compared with two plain models
  on lists of up to six patches. They also assume that no two remainders, and no two sets of
  patches, share a 64-bit fingerprint.
- That the layout is the same on any number of cores, and is the one that the plain search in
  src/plain.tests finds. The two are compared on generated lists, and test/load.py checks the
  recorded outputs of a dozen typical ones.
