# Notes

## What must always hold
1. Every one of my patches is in the quilt exactly once, at its own size.
2. A patch that I marked upright is never turned.
3. My patches and the filler cover the whole quilt, with no hole and no overlap.
4. Each sewing step joins two rectangles that I've already finished, along sides of equal length.
5. Patches that I asked to keep apart never share an edge.
6. I'm only told that no layout needs less filler, or that none exists, when that's true of quilts
   with the sashing and border that I asked for.
7. The whole quilt, with any sashing and border, is within the `--width` and `--height` that I gave.
8. My quilt never needs more filler than plain rows or columns of a size that I allowed, and I always
   get a layout when those fit, even at `--effort 0`.
9. However a layout was found, it keeps every rule here, and is checked before it's printed.

With `--sashing S` or `--border B` above 0, the quilt is framed, and these hold as well. A margin is
the distance from an edge of the quilt to the patch nearest that edge.

10. Each margin is at least S + B. My patches are centered: the right margin equals the left or is
    one more, and the bottom margin equals the top or is one more.
11. Where a step joins two parts that both hold patches, a band of filler at least S wide lies
    between their patches, along the whole seam. So no two patches are closer than S.
12. With sashing, no piece of filler is under S wide or tall, except to match a single patch that it's
    sewn directly to. There are at most two pieces for each patch, and two more. Border strips don't
    count in this rule.
13. A border is four whole strips, each at least B wide, round the smallest rectangle that holds the
    patches with S squares all round. The left and right ones are as tall as that, and the top and
    bottom ones are as wide as the quilt. They're the last four steps and the last four pieces, in
    the order left, right, top, bottom.
14. My narrowest margin is never less than plain rows or columns would leave, laid to any width or
    height and centered in my quilt.

With `swap` lines, these hold as well.

15. The layout is found just as it would be without them, and then they're carried out from top to
    bottom.
16. A swap changes only where its two patches lie. Every other piece, the quilt's size, its filler,
    the verdict and the seams stay as they were, and each patch keeps its letter and its row.

With `apart` lines and no sashing, these hold as well, before any swaps.

17. I get a layout whenever the same request gets one with `--sashing 1`, and it needs no more filler
    than that one would without its outer strips, padded to a size that I allowed.
18. That layout only replaces the one that's found for my own request if it needs less filler, however
    square it is and however wide its margins are.

With no sashing or border, this holds as well.

19. If all my patches' sides share a factor, I get a layout whenever the same request gets one on the
    coarsest such grid, with my bounds rounded down.

For a given width, these are plain rows:
- A patch that may turn lies with its longer side across, unless that's wider than the quilt. If any
  patch is still too wide, this width has no plain rows.
- The patches are taken tallest first as they lie, then widest first, then as listed.
- They go from left to right with their tops level. One square of filler parts two neighbors that are
  kept apart. When the next patch doesn't fit, it begins a new row at the left edge.
- A row is as tall as its first patch. A strip of filler one square tall goes between two rows only if
  patches that are kept apart would otherwise share an edge there.
- The quilt is padded to the least height allowed. Rows that are taller than allowed don't count.

Plain columns are the same, with across and down swapped. An upright patch stays upright in both.

In a framed quilt, they're laid inside margins of S + B. With sashing, there are S squares between all
neighbors and between rows, in place of the single squares above.

## Other rules
- The least filler wins, even in a long strip, and the squarer quilt wins a tie. But plain rows or
  columns only replace the search's layout if they need less filler, however square they are.
- The coarsest grid is only tried if there's no other layout, so it's never used just to save filler.
- A layout that was found with sashing of 1 or on a coarser grid is only said to need the least filler
  if its quilt is the smallest that's allowed.
- Sashing and border count as filler. Among framed layouts of the chosen size, the widest narrowest
  margin that's found wins, even if it's that of plain rows. "No layout needs less" says nothing of it.
- In a framed quilt, rows may be laid to less than the least width allowed, and then centered.
- Names and colors are matched without regard to case, or to characters that can't be seen, such as a
  zero-width space. No two patches may share a name.
- Any kind of space parts two words, even a no-break space.
- A word in an `apart` line that's both a name and a color means all of those patches. One that's
  neither is a mistake, so that a misspelling can't drop a rule. The line may come before its patches.
- A word in a `swap` line is only ever a name, even if it's a color too.
- If the swaps leave an upright patch turned, or two patches together that are kept apart, no other
  layout is tried. The line that's reported is the last to move that patch, or either of the two. Of
  several such lines, it's the first. If there's no layout at all, that's reported instead.
- Color affects the layout only through `apart` lines.
- A color can't have the word `upright` in it, so that a missing color or space can't let a patch turn.
- Lines end with LF or CR LF. Any other line break in the middle of one is refused, even in a comment.
- A list with no patches, or with a control character in a word, is refused.
- The same list and options always give the same output, on any machine and any number of cores.
- Even at `--effort 0` it makes up to 24 short searches, so that a long list still gets a layout.
  If those find none, it goes on until it has one, or has spent a hundredth of a unit of effort.
- "No layout needs less" is about quilts of up to 4,096 squares a side.
- A quilt that's smaller than `--width` or `--height` asks for is padded with filler.
- If no size was given and the quilt is more than twice as long as it's wide, the output suggests
  bounds for a squarer one, unless this one already meets them. They allow for sashing and border.
- A message that there's no layout names the sashing and the border, if they're above 0.
- Columns and rows are counted from 1 at the top left, and a size is given as the piece lies.
- The drawing stretches a piece that's too small for its label, and leaves out a name or a color that
  doesn't fit. The table of pieces is always exact.
