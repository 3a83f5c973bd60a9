# Notes

## Open questions
- **How large is the quilt?** SPEC.md gives no size, so the program chooses the one that needs the
  least filler, even if that's a long strip, and the squarer one on a tie. `--width` and `--height`
  narrow the choice.
- **Is there a largest quilt?** SPEC.md gives none, but the bitboards need one. A side can be up to
  4,096 squares. The number of patches has no limit of its own.

## What must always hold
1. Every one of my patches is in the quilt exactly once, at its own size.
2. A patch that I marked upright is never turned.
3. My patches and the filler cover the whole quilt, with no hole and no overlap.
4. Each sewing step joins two rectangles that I've already finished, along sides of equal length.
5. Patches that I asked to keep apart never share an edge.
6. I'm only told that no layout needs less filler, or that none exists, when that's true.
