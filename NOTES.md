# Notes

## Open questions
- **How large is the quilt?** SPEC.md gives no size, so the program chooses the one that needs the
  least filler, even if that's a long strip, and the squarer one on a tie. `--width` and `--height`
  narrow the choice.
- **Is there a largest quilt?** SPEC.md gives none, but the bitboards need one. A side can be up to
  4,096 squares. The number of patches has no limit of its own.
- **Does "a bitmask per row" mean a separate one for each?** The search keeps one mask for each run
  of rows that are alike, which covers a gap of up to 63 squares. Only the bitboards for `apart`
  lines have a separate mask for every row.
- **How good does a layout have to be?** SPEC.md asks only for the least filler that was found. With
  sides of up to 30 squares, the search did about as well as plain rows or better on every list that
  was tried. With 25 or more larger patches, above all under `apart` lines, rows can make a quilt up
  to 30% smaller, or fit bounds that the search gives up on. Starting from rows would prevent that.
- **Should a color that only one patch has get a warning?** It gets none, so a patch that's misspelled
  as `rde` escapes `apart red red`. So does the Turkish `KIRMIZI` beside `kırmızı`, since I is
  paired with i.

## What must always hold
1. Every one of my patches is in the quilt exactly once, at its own size.
2. A patch that I marked upright is never turned.
3. My patches and the filler cover the whole quilt, with no hole and no overlap.
4. Each sewing step joins two rectangles that I've already finished, along sides of equal length.
5. Patches that I asked to keep apart never share an edge.
6. I'm only told that no layout needs less filler, or that none exists, when that's true.
7. The quilt is within the `--width` and `--height` that I gave.

## Other rules
- Names and colors are matched without regard to case, or to characters that can't be seen, such as a
  zero-width space. No two patches may share a name.
- Any kind of space parts two words, even a no-break space.
- A word in an `apart` line that's both a name and a color means all of those patches. One that's
  neither is a mistake, so that a misspelling can't drop a rule. The line may come before its patches.
- Color affects the layout only through `apart` lines.
- A color can't have the word `upright` in it, so that a missing color or space can't let a patch turn.
- Lines end with LF or CR LF. Any other line break in the middle of one is refused, even in a comment.
- A list with no patches, or with a control character in a word, is refused.
- The same list and options always give the same output, on any machine and any number of cores.
- Even at `--effort 0` it makes up to 24 short searches, so that a long list still gets a layout.
  If those find none, it goes on until it has one, or has spent a hundredth of a unit of effort.
- "No layout needs less" is about quilts of up to 4,096 squares a side.
- A quilt that's smaller than `--width` or `--height` asks for is padded with filler.
- If no size was given and the quilt is more than twice as long as it's wide, the output suggests
  bounds for a squarer one, unless this one already meets them.
- Columns and rows are counted from 1 at the top left, and a size is given as the piece lies.
- The drawing stretches a piece that's too small for its label, and leaves out a name or a color that
  doesn't fit. The table of pieces is always exact.
