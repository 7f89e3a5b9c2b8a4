# Will the Carpet Hold

Some weaves look sound even though a group of threads could be lifted clean off the rest. This command
makes a page of three such puzzles for a weaving class. Each is a look-alike pair of swatches, one sound
and one separable. Students color the loose layer in two of them, and mend the third by changing one
crossing. The answer key lists every repair, and shows the layers pulled apart. It also checks weaves
that students design.

    stet build
    tmp/main
    tmp/main --level hard --size 10 --seed 7 --out class

Each run saves two SVG pages and prints their names, here `class/carpet-hard-10x10-7-key.svg` and
`class/carpet-hard-10x10-7-sheet.svg`. Print them from a browser, on A4 or US Letter.

| `--level` | Default size | What's loose |
|-|-|-|
| `easy` | 6 × 6 | One thread, which never goes under |
| `medium` (the default) | 7 × 7 | Two warps and two wefts, woven only with each other |
| `hard` | 8 × 8 | One of two interleaved cloths, or one of three in the third pair |

`--size` is from 6 to 12. Without `--seed` you get new puzzles, and the page shows the seed that makes
them again. An option that's given twice is refused.

## One task for a whole sheet
    tmp/main --seed 3 --task color
    tmp/main --seed 3 --task mend

All three rows then set that task. The swatches are the same as without `--task`, so a class can mend
those that it colored the week before. The task is in the top corner of both pages, and in their names,
as in `carpet-medium-7x7-3-mend-sheet.svg`.

A hard sheet's third swatch has three layers, so the top two together are loose too. With `--task color`
that row asks for only the top layer, the smallest group that lifts off, so that it has one right answer.

## Checking a weave of your own
    tmp/main --check double.txt --out class

A run checks one file, which gives 2 to 24 warps and 2 to 24 wefts in either of two forms. A grid has a
line for each weft from the top, with `x` where the warp is on top and `.` where the weft is:

    x...
    xxx.
    ..x.
    x.xx

A loom draft gives each warp's shaft from the left, the shafts that each treadle raises (`-` for none),
and each weft's treadle from the top, or several joined by `+`. Shafts and treadles run from 1 to 24.
The report ends with such a draft, and then the name of a page that shows the weave and its answers:

    4 warps, 4 wefts: lifts apart
    layer 1: A C 1 3
    layer 2: B D 2 4
    repairs: A2 A4 B1 B3 C2 C4 D1 D3
    threading: 1 2 3 4
    tie-up: 1 1+2+3 3 1+3+4
    treadling: 1 2 3 4
    class/carpet-check-double.svg

A weave that `holds together` has no layers or repairs listed. The page also lists any stray threads,
which are layers by themselves.

### Slips that are caught, and those that aren't
A bad file gets no report and no page, and the message names the first line at fault. These rules keep
one weave from being taken for another, but each has a limit:
- **A file holds one grid.** A blank line between two rows is refused. Blank lines before or after a
  grid, or anywhere in a draft, are ignored. Grids with no gap between them are one grid.
- **Write `.` where the weft is on top.** A grid with no dot is refused if a row has a space or a tab,
  even at either end. Spaces among dots are ignored, as in `x . x .`, even if they were meant as dots. A
  line of spaces alone is a blank line, and not a weft.
- **Shafts are joined by `+`.** A tie-up is refused if it names a shaft from 10 to 24 that has no warp,
  even for a treadle that's never used. Shafts 1 to 9 may be empty. `13` is shaft 13 if a warp is on it,
  and in the treadling it's treadle 13 if the tie-up has that many.
- **Each student keeps a page.** It's saved as `carpet-check-NAME.svg`, and shows NAME, which is the last
  folder in the path as typed, a hyphen, and the file's name without its last extension. So
  `anna/weave.txt` gives `anna-weave`. A folder that's `.` or `..` is left out, and one that would take
  NAME past 238 bytes is cut short. Checking a file again replaces its page. Files that come to the same
  NAME share a page, as `week1/anna/weave.txt`, `week2/anna/weave.txt` and `anna-weave.txt` do.

## What's proved
The proofs cover what the program works out, and the order in which it saves and prints. Reading the
options or a student's file, drawing the pages and wording the report are only tested.

A group of threads is loose if it lies on top at every crossing with the rest. For any weave, these
answers are always found, and are right:
- It holds together exactly when no group is loose.
- Each thread is in one layer, no layer is held down by a lower one, and none could be pulled apart
  further. So the top one of several is loose, and the top one of two is the only loose group.
- The repairs are exactly the crossings where one swap makes it hold, each given once.

For any weave that's checked:
- The report and the page are made from those answers.
- The stray threads are exactly the layers of one thread. They include every thread that can be lifted
  off alone.
- The draft that's worked out weaves exactly that cloth, crossing for crossing.
- No report is printed until a page has been saved, and no page is saved for a file that's refused.

For any level, size and seed:
- The search for puzzles ends, either with an error or with three puzzles of that size: two to color
  and then one to mend, or all with the task that was chosen. That their loose layers fit the level, as
  in the table above, is only tested.
- The pairs are the same with either task as with none, in the same order and on the same sides.
- The file names that are worked out for one task differ from those for the other, and from those for
  none. That the pages are saved under those names, and so don't replace each other, is only tested.
- A sheet is drawn only after the key to the same puzzles has been saved.
- Nothing goes to standard output while those two are being saved, so a closed pipe can't cost a page.

A sheet's three puzzles aren't proved to differ, and on a rare sheet two have the same swatch.

## What's checked on every run
The swatches are random, so each pair is checked before it's drawn, and the program stops if one fails.
It's proved that no pair can skip this check, and that in one that passes:
- One swatch holds and the other doesn't, and there's at least one repair.
- The two are of one size, show the same amount of warp, and differ at just four crossings, of which one
  is a repair.
- A row to color has one right answer. Either its swatch has just one loose group, or the row is to ask
  for the top layer, which is part of every loose group. The second happens only with `--task color`.
- On a hard sheet, each thread of both swatches goes both over and under.

## What's only tested
- That the pages show those weaves and answers. test/sheets.py, which needs Python 3.10 or later, solves
  sheets of each level, size and task from the drawn ribbons alone. By where each mark lands on the
  page, it checks the top corner, that the directions leave one way to color, and the key's tasks, sides,
  lists, dots, colors and order of layers. It checks that each line of text fits, in Helvetica or Arial,
  and that the labels are upright and apart. It doesn't render the page.
- That a student's file is read rightly, that a bad one is refused at its first fault, and that the
  printed draft reads back as the same weave. That includes the three slips above. For a grid, it's
  proved that there are as many wefts as rows, and as lines from the first row to the last. Finding the
  rows and their line numbers is only tested.
- That each student's page has its own name and weave, even when several are checked at once.
- That a check's report and page give its answers, with tied layers and strays in order and the draft
  numbered by first use. test/checks.py compares both with its own solver, for about 50 weaves. Those
  include the fullest pages and the slowest weaves known, which have to take under two seconds.
- That each thread is drawn from end to end, with a sheen, and with shadows where it goes under.
- That a pair which passes the check is always found, that its layers are as the table above says, and
  that a hard pair's longest floats are alike, for a few pairs of each size. A rare pair's aren't.
- That a seed's puzzles don't change unnoticed, for a seed at each level's default size, at size 6, and
  on a hard sheet at size 12.
- The options, the wording of the file names and the exit codes, and that a crash or a failing disk never leaves half
  a page, or a sheet without its key.
