# Notes

## Open questions
None.

## What must always hold
1. Every one of my patches is in the quilt exactly once, at its own size.
2. A patch that I marked upright is never turned.
3. My patches and the filler cover the whole quilt, with no hole and no overlap.
4. Each sewing step joins two rectangles that I've already finished, along sides of equal length.
5. Patches that I asked to keep apart never share an edge.
6. I'm only told that no layout needs less filler, or that none exists, when that's true.
7. The quilt is within the `--width` and `--height` that I gave.
8. My quilt never needs more filler than plain rows or columns of a size that I allowed, and I always
   get a layout when those fit, even at `--effort 0`.
9. However a layout was found, it keeps every rule here, and is checked before it's printed.

For a given width, these are plain rows:
- A patch that may turn lies with its longer side across, unless that's wider than the quilt. If any
  patch is still too wide, this width has no plain rows.
- The patches are taken tallest first as they lie, then widest first, then as listed.
- They go from left to right with their tops level. One square of filler parts two neighbors that are
  kept apart. When the next patch doesn't fit, it begins a new row at the left edge.
- A row is as tall as its first patch. A strip of filler one square tall goes between two rows only if
  patches that are kept apart would otherwise share an edge there.
- The quilt is padded to the least height allowed. Rows that are taller than allowed don't count.

Plain columns are the same, with across and down swapped. An upright patch stays upright in both.

## Other rules
- The least filler wins, even in a long strip, and the squarer quilt wins a tie. But plain rows or
  columns only replace the search's layout if they need less filler, however square they are.
- Names and colors are matched without regard to case, or to characters that can't be seen, such as a
  zero-width space. No two patches may share a name.
- Any kind of space parts two words, even a no-break space.
- A word in an `apart` line that's both a name and a color means all of those patches. One that's
  neither is a mistake, so that a misspelling can't drop a rule. The line may come before its patches.
- Color affects the layout only through `apart` lines.
- A color can't have the word `upright` in it, so that a missing color or space can't let a patch turn.
- Lines end with LF or CR LF. Any other line break in the middle of one is refused, even in a comment.
- A list with no patches, or with a control character in a word, is refused.
- The same list and options always give the same output, on any machine and any number of cores.
- Even at `--effort 0` it makes up to 24 short searches, so that a long list still gets a layout.
  If those find none, it goes on until it has one, or has spent a hundredth of a unit of effort.
- "No layout needs less" is about quilts of up to 4,096 squares a side.
- A quilt that's smaller than `--width` or `--height` asks for is padded with filler.
- If no size was given and the quilt is more than twice as long as it's wide, the output suggests
  bounds for a squarer one, unless this one already meets them.
- Columns and rows are counted from 1 at the top left, and a size is given as the piece lies.
- The drawing stretches a piece that's too small for its label, and leaves out a name or a color that
  doesn't fit. The table of pieces is always exact.
