# Reviews

## 2027-01-09, a second look after `swap` was added
**One bug was found.**

### Bug: with like colors kept apart, minutes of search miss a quilt that `--sashing 1` finds at once
These are 24 shirts in two colors, of 4 to 15 inches a side on a quarter-inch grid.

```sh
n=0
for size in 34x34 48x30 44x44 48x44 50x36 56x42 30x20 50x44 32x28 56x46 54x60 18x32 \
    22x26 48x24 58x22 24x60 38x38 52x56 38x54 30x56 30x40 44x46 18x60 24x16; do
  n=$((n + 1))
  if [ $((n % 2)) = 1 ]; then echo "patch p$n $size red"; else echo "patch p$n $size blue"; fi
done > shirts.txt
printf 'apart red red\napart blue blue\n' >> shirts.txt
```

| Options | What the program did | Time on four cores |
|-|-|-|
| `--width 170 --height 244` | "no layout was found", exit 1 | 0.3 s |
| the same, with `--effort 2000` | "no layout was found", exit 1 | 6 minutes |
| the same size, with `--sashing 1` | a quilt with 3,380 squares of filler | 0.4 s |
| `--width 170` | 170 by 266, with 7,120 | 0.2 s |
| the same, with `--effort 1000` | 170 by 254, with 5,080 | 2.5 minutes |
| the same width, with `--sashing 1` | 170 by 244, with 3,380 | 0.2 s |

**The right answer** is a quilt of 170 by 244, or one with less filler, within seconds. Sashing only
asks for more, so the sashed quilt keeps every rule of the plain request, as a separate script
confirmed. The messages are true and no rule in NOTES.md is broken. It counts because it's minutes of
work where seconds would do, on an ordinary list, and the advice to raise `--effort` doesn't get there.

It's common once sides pass about 15 squares. Unlike item 4 of the review below, there's room to spare.
- 208 lists had 8 to 60 patches, sides of up to 30 or 60, and one to three colors, each kept apart from
  itself. In a size that `--sashing 1` filled, 111 got no layout, and 89 still had none at `--effort 20`.
  All of 92 such lists with sides of up to 15 got one.
- Of 200 lists like the one above, at a fixed width, 147 needed more filler without sashing than with it.

### For the owner to decide
1. **Hebrew names can show in each other's patches.** Take `patch אבא 4x4 אדום` and
   `patch סבתא 4x4 כחול`, with `--width 8`. The characters are printed in the right order. But under
   Unicode's rules for right-to-left text, B's name and color are shown in A's box and A's in B's, and
   the table's `4x4` is split in two. This was seen through FriBidi, and not on a terminal.
2. **An option that's given twice keeps its last value, with no warning.** `--width 6 --width 9`, as a
   slip for `--height 9`, gives a quilt that's 9 wide.

### What else was tried, with nothing found
The checks share no code with the program or its tests.
- 2,000 lists of up to 100 patches at efforts 0, 1 and 2, with the drawing, the table, the sewing order
  and rules 10 to 13 read back from the text. More effort never gave more filler or a narrower margin,
  there or on 200 sashed lists of up to 2,500 patches.
- 2,500 lists of 4 to 11 patches, each written four ways: as it was, shuffled, with colors spelled out
  as pairs of names, and with rows and columns exchanged. 1,670 got a firm verdict, and no other way of
  writing the list beat it. Some had sides of around 64 and 191.
- 1,689 lists with swaps, of which 339 were rightly refused, on the right line.
- 300 lists with no `swap` line gave the same text as the program before swaps, in the same time.
- 120 lists gave the same text under valgrind, which has no AVX-512, as on a processor that has it.
- The advice for a squarer quilt was followed 462 times, and always gave a squarer one.
- 300 bed quilts of 12x12 blocks, some of them pieced, were all found at their exact size.
- Staircases that fill 4,096 by 4,096, with and without a frame, took about 2 s. Also the largest
  frames, UTF-16, closed input and output, odd file names, and odd values of `STET_CORES`.

## 2027-01-09, after `swap` was added
**No bug was found.**

### What was tried
The generated lists were judged by scripts that share no code with the program or its tests.
- 8,000 lists of up to 7 small patches, with `apart` lines, bounds and frames, against plain rows and
  columns and their margins. Trying every square confirmed 7,362 verdicts of "no layout needs less",
  "no filler" or "can't be sewn", and refuted none. It ran out of time on 19, and 619 made no claim.
- 4,000 lists of up to 300 patches, with sides of up to 2,000, for panics and slow runs. Where they
  applied, these were also checked: swaps and their refusals, one core against four, plain rows for
  up to 40 patches, and the exact best size for up to 9.
- 3,000 quilts cut into up to 18 patches, with `apart` lines that the cut allows. None was wrongly
  ruled out. In 74, the search at `--effort 1` fell short of the cut, and said that it might have.
- 110 runs on shirts of one size with like colors apart. Each found a full grid.
- Odd text and options: accents, emoji, unseen characters, CR LF, names such as `f1` and `filler`,
  a list twice over, one cut short, a link, the program's own output, a full disk, and the limits.
- Large lists: 10,000 patches in ten ways, in under 5 s each, a staircase of 3,998, and the most that
  fit, 16,777,216 with a swap, which took 40 s and 12 GB.

### For the owner to decide
README.md or NOTES.md allows each of these, but it could hurt a user.
1. **A slip in a color drops an `apart` rule with no warning.** With `patch a 2x2 red#old`,
   `patch b 2x2 red` and `apart red red`, a is sewn to b, since a comment needs a space before it.
   The same goes for `ΚΟΚΚΙΝΟ` and `κόκκινο`, and for a `red` that ends in the blank U+2800.
2. **A number after `#` can hide `upright`.** `patch jersey 4x6 blue #12 upright` with `--width 6` is
   turned. Only the word `turned` in the table shows it.
3. **Two patches that are listed alike may not be swappable.** With `--width 6`, the list
   `patch a 4x6 red upright`, `patch b 4x6 blue`, `patch c 2x2 tan`, `swap a b` exits with 2, because
   the search turned b. This is the open question in NOTES.md.
4. **Patches that only fit corner to corner can get no layout.** Five 12x12 red patches with
   `apart red red` fit `--width 36 --height 36`, in the corners and the middle. It says that none was
   found and that a higher effort may find one, even at `--effort 100`. Two 48x48 ones in 96 by 96
   fail at `--effort 20`. Plain rows don't fit either quilt, so no rule is broken.
5. **`apart` lines are costly on very long lists.** 1,000 patches of 40 to 60 squares a side, each
   kept apart from the next by name, took 3 GB. 100,000 of one color kept apart from itself took 15 s.

### What's called proved
In a scratch copy, `stet prove` passed with these five slips at once. The tests weren't run on them.
README.md now says that these jobs aren't proved.
- Keeping the earlier failures once the search is widened. Five 3x3 red patches with `apart red red`
  then "can't be sewn" in 9 by 9, though they can. README.md called this proved.
- Treating a list with one `apart` line as needing no wider search. README.md called this proved.
- Giving the choice of sizes half of what the frame adds.
- Mixing up `--sashing` and `--border` before they reach the packer and its check.
- Letting two patches share a name.
