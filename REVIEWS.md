# Reviews

## 2027-01-09, after `swap` was added
**No bug was found.**

### What was tried
The generated lists were judged by scripts that share no code with the program or its tests.
- 8,000 lists of up to 7 small patches, with `apart` lines, bounds and frames, against plain rows and
  columns and their margins. Trying every square confirmed 7,362 verdicts of "no layout needs less",
  "no filler" or "can't be sewn", and refuted none. It ran out of time on 19, and 619 made no claim.
- 4,000 lists of up to 300 patches, with sides of up to 2,000, for panics and slow runs. Where they
  applied, these were also checked: swaps and their refusals, one core against four, plain rows for
  up to 40 patches, and the exact best size for up to 9.
- 3,000 quilts cut into up to 18 patches, with `apart` lines that the cut allows. None was wrongly
  ruled out. In 74, the search at `--effort 1` fell short of the cut, and said that it might have.
- 110 runs on shirts of one size with like colors apart. Each found a full grid.
- Odd text and options: accents, emoji, unseen characters, CR LF, names such as `f1` and `filler`,
  a list twice over, one cut short, a link, the program's own output, a full disk, and the limits.
- Large lists: 10,000 patches in ten ways, in under 5 s each, a staircase of 3,998, and the most that
  fit, 16,777,216 with a swap, which took 40 s and 12 GB.

### For the owner to decide
README.md or NOTES.md allows each of these, but it could hurt a user.
1. **A slip in a color drops an `apart` rule with no warning.** With `patch a 2x2 red#old`,
   `patch b 2x2 red` and `apart red red`, a is sewn to b, since a comment needs a space before it.
   The same goes for `ΚΟΚΚΙΝΟ` and `κόκκινο`, and for a `red` that ends in the blank U+2800.
2. **A number after `#` can hide `upright`.** `patch jersey 4x6 blue #12 upright` with `--width 6` is
   turned. Only the word `turned` in the table shows it.
3. **Two patches that are listed alike may not be swappable.** With `--width 6`, the list
   `patch a 4x6 red upright`, `patch b 4x6 blue`, `patch c 2x2 tan`, `swap a b` exits with 2, because
   the search turned b. This is the open question in NOTES.md.
4. **Patches that only fit corner to corner can get no layout.** Five 12x12 red patches with
   `apart red red` fit `--width 36 --height 36`, in the corners and the middle. It says that none was
   found and that a higher effort may find one, even at `--effort 100`. Two 48x48 ones in 96 by 96
   fail at `--effort 20`. Plain rows don't fit either quilt, so no rule is broken.
5. **`apart` lines are costly on very long lists.** 1,000 patches of 40 to 60 squares a side, each
   kept apart from the next by name, took 3 GB. 100,000 of one color kept apart from itself took 15 s.

### What's called proved
In a scratch copy, `stet prove` passed with these five slips at once. The tests weren't run on them.
README.md now says that these jobs aren't proved.
- Keeping the earlier failures once the search is widened. Five 3x3 red patches with `apart red red`
  then "can't be sewn" in 9 by 9, though they can. README.md called this proved.
- Treating a list with one `apart` line as needing no wider search. README.md called this proved.
- Giving the choice of sizes half of what the frame adds.
- Mixing up `--sashing` and `--border` before they reach the packer and its check.
- Letting two patches share a name.
