# Memory Quilt Packer

This command packs keepsake patches, such as those cut from old shirts, into one rectangular quilt that
can be sewn with full straight seams. You list each patch's size and color, and say which must stay
upright and which must be kept apart. It prints the layout with the least plain filler that it found,
and the order in which to sew it.

## Making a quilt
Write your patches in a file, with their sizes in grid squares. This is the sample, attic.txt:

```text
# patch NAME WIDTHxHEIGHT COLOR, and then upright if it mustn't be turned
patch plaid    6x4 red   upright  # Grandpa's work shirt
patch jersey   5x5 blue  upright  # the number has to read the right way up
patch gingham  4x3 red
patch denim    7x3 blue
patch wedding  4x4 white
patch apron    5x2 green
patch pajamas  3x3 gold
patch scouts   6x2 green

apart red red      # no two red patches side by side
apart wedding denim
```

Build the program, and ask for a quilt that's at least 9 squares each way:

```sh
stet build
tmp/main attic.txt --width 9- --height 9-
```

```text
The quilt is 10 wide and 14 tall, and needs 11 squares of filler.
No layout of a size that you allowed needs less.

┌───────────────┬───────────────────────┐
│               │                       │
│               │                       │
│       E       │           A           │
│    wedding    │         plaid         │
│     white     │          red          │
│               │                       │
│               │                       │
├───────────────┴───┬───────────────────┤
│                   │         F         │
│                   │       apron       │
│                   │       green       │
│         B         ├───────────┬───────┤
│      jersey       │           │░░░░░░░│
│       blue        │     G     │░░░░░░░│
│                   │  pajamas  │░░f1░░░│
│                   │   gold    │░░░░░░░│
│                   │           │░░░░░░░│
├───────────────────┴───────┬───┴───────┤
│                           │           │
│             D             │           │
│           denim           │     C     │
│           blue            │  gingham  │
│                           │    red    │
├───────────────────────┬───┤           │
│           H           │░░░│           │
│        scouts         │f2░├───────────┤
│         green         │░░░│░░░░f3░░░░░│
└───────────────────────┴───┴───────────┘

Piece  Name     Color  Size  Column  Row
A      plaid    red    6x4        5    1  upright
B      jersey   blue   5x5        1    5  upright
C      gingham  red    3x4        8   10  turned
D      denim    blue   7x3        1   10
E      wedding  white  4x4        1    1
F      apron    green  5x2        6    5
G      pajamas  gold   3x3        6    7
H      scouts   green  6x2        1   13
f1     filler   plain  2x3        9    7
f2     filler   plain  1x2        7   13
f3     filler   plain  3x1        8   14

Sewing order
 1. Sew A (plaid) to the right of E (wedding) with a seam of 4, to make block 1 (10x4).
 2. Sew f1 to the right of G (pajamas) with a seam of 3, to make block 2 (5x3).
 3. Sew block 2 below F (apron) with a seam of 5, to make block 3 (5x5).
 4. Sew block 3 to the right of B (jersey) with a seam of 5, to make block 4 (10x5).
 5. Sew f2 to the right of H (scouts) with a seam of 2, to make block 5 (7x2).
 6. Sew block 5 below D (denim) with a seam of 7, to make block 6 (7x5).
 7. Sew f3 below C (gingham) with a seam of 3, to make block 7 (3x5).
 8. Sew block 7 to the right of block 6 with a seam of 5, to make block 8 (10x5).
 9. Sew block 4 below block 1 with a seam of 10, to make block 9 (10x9).
10. Sew block 8 below block 9 with a seam of 10, to make the quilt (10x14).
```

In the table, columns and rows are counted from 1 at the top left, and a size is given as the piece lies.

The command exits with 1 if it has no layout, 2 for a mistake in the list or the options, and 3 if the
output couldn't be written.

## What you can rely on
Every layout is **checked on every run** before it's printed, and that check is **proved** to pass only
if all of these hold:
- Each patch is there once, at its own size, and an upright one isn't turned.
- The patches and the filler cover the quilt exactly.
- Each sewing step joins two finished rectangles along whole sides of equal length.
- Patches that you keep apart share no edge.
- The quilt has a size that you allowed, and the sashing and border that you asked for.

These are **only tested**:
- It finds a layout, and never needs more filler than plain rows or columns, which NOTES.md defines.
- It's right when it says that no layout needs less, or that the patches can't be sewn.
- It reads your words, numbers and options correctly, and the printed text shows the checked layout.
- The output is the same on any number of cores.

[The last section](#whats-proved-and-whats-tested) says just where each proof stops.

## Options
| Option | What it does |
|-|-|
| `--width W`, `--height H` | Each takes `40`, `30-40`, or `30-` for at least 30. A side is at most 4,096 squares. |
| `--sashing S` | It puts at least S squares of plain filler between the patches and round them. S is 0 to 4096, and 0 by default. |
| `--border B` | It adds four strips round the outside, each at least B wide. B is 0 to 4096, and 0 by default. |
| `--effort N` | It sets how long to search, and is 2 by default. |

Without `--width` and `--height`, the quilt is whatever size needs the least filler, which may be a long
strip. A quilt that would be smaller than you asked for is padded with filler.

Sashing and a border make a *frame*. With either, the patches are centered, and spare room goes into the
narrowest margin. Both count as filler, and `--width`, `--height` and the limit of 4,096 are about the
whole quilt. No piece of sashing is thinner than S, unless it's sewn straight onto a patch that's as thin.

Giving one of these options twice is a mistake, even with the same value.

## The list
The list comes from a file or from standard input.

| Line | Meaning |
|-|-|
| `patch denim 7x3 blue` | A name, a width and a height in grid squares, and a color. It may be turned. |
| `patch plaid 6x4 red upright` | This one is never turned. |
| `apart plaid denim` | These two never share an edge, though they may meet at a corner. |
| `apart red red` | A color stands for every patch of that color. |
| `swap wedding denim` | These two trade places, once the layout has been found as usual. |

An `apart` or `swap` line may come before its patches. No two patches may share a name, and color
affects the layout only through `apart` lines.

Names and colors are single words, and a word that begins with `#` starts a comment. So that a slip
can't drop a rule, these are mistakes in the list:
- A color with the word `upright` in it, as when the color or a space was left out.
- A color with `#` in it, such as `red#old`. A name may have one.
- A patch that isn't marked upright, but has `upright` anywhere in its line's comment, in any case, as
  in `patch jersey 4x6 blue #12 upright`.

A `swap` line takes the names of two patches of the same size, where a 4x6 and a 6x4 count as the
same. Everything else stays where it was, and each patch keeps its letter. Several swaps are carried
out from top to bottom. It's a mistake in the list if, after the last of them, an upright patch would be
turned or two that are kept apart would share an edge.

Check how you've spelled each color. A misspelled color is a different color, and so escapes an `apart`
line with no warning. A patch that's `rde` may touch a red one despite `apart red red`. The Turkish
`KIRMIZI` isn't `kırmızı` either, since I is paired with i.

In the drawing, the table and the sewing order, a name or a color with a letter of the Hebrew or Arabic
script has a left-to-right mark (U+200E) just before and after it, so that a viewer shows it in its own
place. The marks take no room. That covers Yiddish, Persian, Urdu and other languages in those two
scripts. Other right-to-left scripts, such as Syriac, Thaana and N'Ko, get no marks, and nor does a
word that has Arabic digits but no such letter.

## How it searches
It makes many short searches, until it has spent its effort or has ruled out every better layout. It
usually rules them out for up to ten patches with no `apart` lines. It also tries these:
- It lays plain rows and columns. So at every effort, even 0, you get a layout if those fit a size that
  you allowed.
- With a frame, once the patches fit the smallest size that you allowed, it spends up to as much effort
  again on wider margins. With no frame, it would stop there.
- With `apart` lines and no sashing, it also tries `--sashing 1`, leaves off the outer strips where your
  sizes allow, and takes that layout if it needs less filler.
- If no layout is found, there's no frame, and all the patches' sides share a factor, it tries again on
  the coarsest such grid, with your sizes rounded down. That's how five 12x12 patches that are kept
  apart fit 36 by 36, corner to corner. Other corner-to-corner layouts can still be missed, such as
  those with a border, or whose sides share no factor.

## Time and memory
It uses up to four cores, or as few as the environment's `STET_CORES` says, and the layout is the same
either way. Each unit of effort takes about a tenth of a second on four cores, or a third of a second on
one. Sides of over 191 squares can take a few times as long.

Trying the coarsest grid can double the time. Trying `--sashing 1` often doubles it, and can do worse:
10,000 patches with sides of 2 to 12, in six colors each kept apart from itself, took 1.9 seconds with
that second search and 0.5 without.

A very long list takes longer, and how much depends on its patches. These times are examples and not
limits, and on a slower machine some took twice as long or more.

| List | Time |
|-|-|
| 10,000 small patches | up to about a second, or 5 with `apart` lines |
| 10,000 long, thin patches of up to 1500x2 | 6 seconds |
| 300,000 small patches | a second |
| 300,000 small patches in six colors, each kept apart from itself | 40 seconds, since every pair is checked |

With sashing, long lists took up to four times as long.

On lists of up to 150 small patches it takes 8 to 13 MB, and the 10,000 long, thin ones took 280 MB.
Each name or color in an `apart` line adds about a byte for each square of the quilt, which came to 5 GB
for 1,000 names in a quilt of 2,000 by 2,500.

## Working on the code
To check a change, run `stet prove --thorough` and then `stet test --thorough --scripts`. Without
`--thorough`, the scripts run on a build that isn't optimized, and take over ten minutes. NOTES.md has
the rules that must always hold.

| File in src/ | What it does |
|-|-|
| main.stet, bounds.stet, goal.stet | Reads the options, and reports any failure |
| parser.stet, mistakes.stet, basket.stet | Reads the list into a basket of patches, or says what's wrong with it |
| grid.stet, rect.stet | Defines lengths and rectangles |
| packer.stet | Gets a layout, carries out the swaps and checks the result. Start reading here |
| fallbacks.stet | Tries sashing of 1, and the coarsest grid |
| as_asked.stet, margins.stet | Packs one request, in its frame if it has one, and widens the margins |
| layout.stet, target.stet | Runs the searches and then plain rows, and transposes a wide quilt |
| sizes.stet, aim.stet, order.stet | Plans many short searches, each in a size that would beat the best so far |
| search.stet, walk.stet, moves.stet | Makes the depth-first search in one size, and orders its moves |
| block.stet | Prunes a patch that would cross an edge-to-edge seam |
| rows.stet | Keeps a bitmask per row for the gaps that are left. Rows that are alike share one |
| feuds.stet | Numbers the groups of patches that are kept apart |
| board.stet, neighbors.stet | Keeps a bitmask per row for the edges of the patches to keep apart |
| stock.stet, sums.stet, rack.stet | Keeps bitmasks of the lengths that the remaining patches can make, and of those that fit |
| dead_ends.stet | Holds the 1.5 MB table of failed remainders |
| crew.stet, trail.stet, paged.stet | Sends scouts to search ahead on other cores, and checks their trails against the table |
| plain_rows.stet, foes.stet | Tries plain rows and columns at every allowed size, in case they beat the search |
| sewing.stet, pattern.stet | Works out the filler and the sewing order, and checks them |
| framing.stet, sashing.stet | Enlarges the patches by the sashing for the search, fills in the sashing, and checks the frame |
| swapping.stet | Carries out the swaps before the check, and finds the line at fault if that fails |
| instructions.stet, drawing.stet, columns.stet, right_to_left.stet | Writes the result |

A module's tests are beside it, and those in src/command/ run the whole command, one feature to a file.
src/samples.tests draws the random lists. The slow models are in model.tests, sliding.tests,
by_hand.tests, plain.tests and reader.tests. They repeat the code's work on purpose, so don't merge them
with it. The scripts in test/ run the built program.

## What's proved, and what's tested
### The layout
Neither the search nor the laying of plain rows is proved. Instead, the layout is **checked on every
run** before anything is printed, and the program stops if the check fails. That check is **proved** to
pass only if:
- Each patch has a piece of its own, at its own size, and an upright one isn't turned.
- Every square of the quilt is under exactly one patch or piece of filler, and nothing sticks out.
- Each step joins two finished rectangles along whole sides of equal length, none is used twice, and
  the last step makes the quilt.
- Patches that are kept apart share no edge.
- The whole quilt is within `--width` and `--height`.

With sashing or a border, it's also **proved** to pass only if:
- The patches are centered, and no margin is less than the sashing and the border together.
- No two patches are closer than the sashing, and each seam has that much between the patches on its
  two sides.
- With sashing, no step sews on filler that's thinner than the sashing, except along its seam with a
  single patch. There are at most two pieces of filler for each patch, and two more. Border strips
  don't count.
- A border is four whole strips, each at least as wide as you asked, round the patches and their
  sashing. They're the last four pieces and steps, in the order left, right, top, bottom.

That a layout is found, and that it passes the check, is **only tested**. So is that it's never worse
than plain rows or columns, and that the search's layout is kept when it's as good. The tests compare
it with src/by_hand.tests, which lays them a patch at a time at every allowed size.

It's **proved** that the layout for `--sashing 1` only replaces the one for your own request if its
quilt is smaller, and that the coarsest grid is only tried when there's no other layout. That a list
with `apart` lines never does worse than with `--sashing 1` is **only tested**, and so is that a finer
grid loses no layout that the coarsest one gets.

How wide the margins are beyond that is **only tested**: against those rows at every width, and for up
to six patches against the first two models below.

### The list and the options
It's **proved** that no patch and no `apart` line is lost once its line has been read, and that each
word of an `apart` line stands for just the patches with that name or color.

These are **only tested**:
- Reading the words and numbers on a line, and which spellings count as one word.
- Reading the options, and passing them on to the search and the check.
- Refusing a name that's used twice, a color with `upright` or `#` in it, a comment that hides
  `upright`, and an unusual line break, after which a comment could hide the next line.

### Swaps
It's **proved** that no `swap` line is lost or put out of order once it has been read, and that each
stands for the two patches with those names, which are different and of the same size. Carrying them
out is **proved** to trade those patches' places from top to bottom, and to leave every other piece,
the quilt's size and each seam as they were. The layout's check comes after the swaps, so all that it
proves holds of the swapped quilt.

That `swap` lines don't change the layout that's found or the verdict, and that they're all passed on
to be carried out, is **only tested**. So is that a swap is only refused for a good reason, and which
line is reported. test/swap.py compares the printed text with and without up to 200,000 swaps.

### "No layout needs less" and "can't be sewn"
As a whole, these are **only tested**. They also assume that no two remainders, and no two sets of
patches, share a 64-bit fingerprint. A remainder is the room and the patches that are left partway
through a search.

With `apart` lines, the first searches try filler only in likely places, so their failures settle
nothing. For a failure to count, the search must first be *widened* to try filler everywhere, and the
earlier failures forgotten.

Some parts are proved, each by itself. Giving each part the right input, and turning its answer into
the printed verdict, are only tested.

| What's proved | Where the proof stops |
|-|-|
| The choice of sizes only finishes once every allowed size that would beat the best is ruled out. Either the patches' area or one patch is too large for it, or a search failed in a quilt as wide and at least as tall. | It believes what it's told of each search. Transposing a low quilt is only tested. That each layout beats the last is checked on every run. |
| If a search is marked as needing to be widened, its failures can't finish the choice of sizes until it has been. That holds when plain rows win, too. | That every list with `apart` lines is marked, and that the earlier failures are forgotten after widening, are only tested. |
| With a frame, sizes are compared with the frame added. The sizes allowed inside it are just those that make a whole quilt of a size that you allowed. | How much the frame adds, and that enlarging each patch by the sashing loses no layout, are only tested. |
| Trying `--sashing 1` or the coarsest grid never leads to "can't be sewn". Their layouts are only called the best in the smallest quilt that you allowed. | It believes the verdict for your own request. |
| The search works out every length under 64 that the unplaced patches can make end to end. | Counting which patches are unplaced, and the table that remembers the lengths, are only tested. |
| Given those lengths, it never overestimates the filler that one gap needs. A gap of 64 squares or more is taken to need none. | Adding that up over the rest of the quilt is only tested. |
| It offers every available patch that fits a space, unless the two gaps that it would leave there need more filler than is spare. | Which patches are available and which ways round, where the spaces are, and trying each offer are only tested. |
| The table of dead ends is empty at first and after widening, and adding a fingerprint makes it have no other new one. | That only real dead ends are added is only tested. |

That the moves reach every layout, and that the `apart` bitboards refuse no more than they should,
are only tested too. The tests compare the search with models that share none of its reasoning:

| Model | Patches | Sides | `apart` lines |
|-|-|-|-|
| Trying every square | up to 6 | up to 3 | yes |
| Joining every two sets of patches | up to 6 | up to 50 | no |
| Sliding the patches along every set of cuts | up to 4 | around 57, 63, 114 and 191 | yes |
| Cutting up a quilt, so that a layout is known | up to 8 | up to 400 | yes |

With long sides and `apart` lines, a search is only run to its end if the quilt has up to 12 squares
of filler. With up to 200, the test is that a short search doesn't rule the size out.

### The printed text
It's **proved** that the text is only written for a layout that keeps the rules listed under "The
layout", and that stretching the drawing to fit its labels keeps the seams in order. What the text
says and shows is **only tested**. On generated lists, src/reader.tests reads it back, follows the
sewing order, and finds each piece in the drawing where the table puts it. test/sew.py sews quilts of
up to 20,000 patches from the printed text, without looking at the drawing, and checks any frame.
Where the left-to-right marks go is only tested too, on generated names.

### Any number of cores
That the output is the same on any number of cores is **only tested**.
- src/crew.tests and src/search.tests finish jobs in random orders, and follow scouts that are wrong.
- test/threads.stet runs real threads on generated lists, and compares their layout, their work and
  their whole table of dead ends with those of the same searches made in turn.
- test/cores.py compares the output on one, two, three and four cores, for generated lists.
- The search has to make the same moves as the plain one in src/plain.tests, and test/load.py checks
  the recorded outputs of a dozen typical lists.
