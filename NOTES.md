# Notes

## What must always hold
These hold however a layout was found.

1. Every one of my patches is in the quilt exactly once, at its own size, and one that I marked upright
   is never turned.
2. My patches and the filler cover the whole quilt, with no hole and no overlap.
3. Each sewing step joins two rectangles that I've already finished, along sides of equal length.
4. Patches that I asked to keep apart never share an edge.
5. The whole quilt, with any sashing and border, is within the `--width` and `--height` that I gave.
6. I'm only told that no layout needs less filler, or that none exists, when that's true of quilts of
   up to 4,096 squares a side, with the sashing and border that I asked for.
7. Before any swaps, and even at `--effort 0`, I get a layout whenever one of these does:
   - Plain rows or columns of a size that I allowed. My quilt needs no more filler than they do.
   - The same request with `--sashing 1`, if I have `apart` lines and no sashing. My quilt needs no more
     filler than that one would without its outer strips, padded to a size that I allowed.
   - The same request on the coarsest grid that my patches' sides share, with my bounds rounded down,
     if I have no sashing or border.
8. Swaps are carried out from top to bottom, on the layout that I'd get without them. Each changes only
   where its two patches lie, and not their letters, their rows in the table, the seams or the verdict.
9. The same list and options always give the same output, on any machine and any number of cores.

With `--sashing S` or `--border B` above 0, the quilt is framed, and these hold as well. A margin is
the distance from an edge of the quilt to the patch nearest that edge.

10. Each margin is at least S + B. My patches are centered: the right margin equals the left or is
    one more, and the bottom margin equals the top or is one more.
11. Where a step joins two parts that both hold patches, a band of filler at least S wide lies
    between their patches, along the whole seam. So no two patches are closer than S.
12. With sashing, no piece of filler is under S wide or tall, except to match a single patch that it's
    sewn directly to. There are at most two pieces for each patch, and two more. Border strips don't
    count in this rule.
13. A border is four whole strips, each at least B wide, round the smallest rectangle that holds the
    patches with S squares all round. The left and right ones are as tall as that, and the top and
    bottom ones are as wide as the quilt. They're the last four steps and the last four pieces, in
    the order left, right, top, bottom.
14. My narrowest margin is never less than plain rows or columns would leave, laid to any width or
    height and centered in my quilt.

### Plain rows
For a given width, these are plain rows:
- A patch that may turn lies with its longer side across, unless that's wider than the quilt. If any
  patch is still too wide, this width has no plain rows.
- The patches are taken tallest first as they lie, then widest first, then as listed.
- They go from left to right with their tops level. One square of filler parts two neighbors that are
  kept apart. When the next patch doesn't fit, it begins a new row at the left edge.
- A row is as tall as its first patch. A strip of filler one square tall goes between two rows only if
  patches that are kept apart would otherwise share an edge there.
- The quilt is padded to the least height allowed. Rows that are taller than allowed don't count.

Plain columns are the same, with across and down exchanged. An upright patch stays upright in both.

In a framed quilt, they're laid inside margins of S + B, and may be laid to less than the least width
allowed and then centered. With sashing, there are S squares between all neighbors and between rows,
in place of the single squares above.

## Other rules
### Choosing a layout
- The least filler wins, and among the search's layouts the squarer quilt wins a tie. Plain rows or
  columns, and then the layout for `--sashing 1`, only replace the one so far if they need less filler,
  however square they are or wide their margins. The coarsest grid's layout never replaces another.
- Among framed layouts of the chosen size, the widest narrowest margin that's found wins, even if it's
  that of plain rows. "No layout needs less" says nothing of it.
- Even at `--effort 0` it makes up to 24 short searches, so that a long list still gets a layout.
  If those find none, it goes on until it has one, or has spent a hundredth of a unit of effort.

### Reading the list
- Names and colors are matched without regard to case, or to characters that can't be seen, such as a
  zero-width space.
- Any kind of space parts two words, even a no-break space.
- The list is UTF-8, and may begin with a byte order mark. Lines end with LF or CR LF. Any other line
  break in the middle of one is refused, even in a comment.
- A list with no patches, or with a control character in a word, is refused.
- A word in an `apart` line that's both a name and a color means all of those patches. One that's
  neither is a mistake, so that a misspelling can't drop a rule. A word in a `swap` line is only ever a
  name, even if it's a color too.
- If the swaps leave an upright patch turned, or two patches together that are kept apart, no other
  layout is tried. The line that's reported is the last to move that patch, or either of the two. Of
  several such lines, it's the first. If there's no layout at all, that's reported instead.

### The output
- If no size was given and the quilt is more than twice as long as it's wide, the output suggests
  bounds for a squarer one, unless this one already meets them. They allow for sashing and border.
- A message that there's no layout names the sashing and the border, if they're above 0.
- The drawing stretches a piece that's too small for its label, and leaves out a name or a color that
  doesn't fit. The table of pieces is always exact.
