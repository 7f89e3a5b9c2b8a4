# Will the Carpet Hold

This command makes puzzles for a weaving class, and checks the weaves that students design.

Cloth has two sets of threads. The **warps** run from top to bottom, and the **wefts** run across them.
Wherever a warp and a weft cross, one of them lies on top. This program letters the warps from the left
and numbers the wefts from the top, so C4 is where the third warp crosses the fourth weft.

Some weaves look sound even though a group of threads could be lifted clean off the rest. Such a group is
**loose**, which means that it lies on top at every crossing with the other threads. A weave with no loose
group **holds together**, and any other weave **lifts apart** into layers. A **repair** is a crossing
where swapping over and under makes the whole weave hold.

## Making a sheet
Run these commands in the project's folder. The first builds the program as `tmp/main`.

```sh
stet build
tmp/main --level hard --size 10 --seed 7 --out class
```

The program saves an answer key and a sheet, and prints their names. Open them in a browser, and print
them on A4 or US Letter.

```text
class/carpet-hard-10x10-7-key.svg
class/carpet-hard-10x10-7-sheet.svg
```

The sheet has three puzzles. Each is a pair of square swatches that look alike, but only one of the two
holds together. Students color the loose layer in the first two puzzles, and mend the third by finding a
repair. The key lists every repair, and shows the layers pulled apart.

You can leave out any option, but you can't give one twice. `--size` is the number of threads each way,
from 6 to 12. Without `--seed` you get new puzzles, and the page shows the seed that makes them again.
Without `--out` the pages go in the current folder. `--level` sets how well the loose layer is hidden:

| `--level` | Default size | What's loose |
|-|-|-|
| `easy` | 6 × 6 | One thread, which never goes under |
| `medium` (the default) | 7 × 7 | Two warps and two wefts, woven only with each other |
| `hard` | 8 × 8 | One of two interleaved cloths, or one of three in the third pair |

### One task for a whole sheet
```sh
tmp/main --seed 3 --task color --out class
tmp/main --seed 3 --task mend --out class
```

With `--task`, all three puzzles set that task. The swatches are the same as without it, so a class can
mend those that it colored the week before. The task follows the seed in the top corner of both pages, as
in `seed 3, all to mend`, and in their names, as in `carpet-medium-7x7-3-mend-sheet.svg`.

A hard sheet's third swatch has three layers, so the top two together are loose too. With `--task color`
that puzzle asks for only the top layer, the smallest group that lifts off, so that it has one right answer.

## Checking a weave
Write the weave in a file, as a grid or as a loom draft. It can have 2 to 24 warps and 2 to 24 wefts.

A **grid** has a line for each weft from the top, with `x` where the warp is on top and `.` where the weft
is. These commands write a grid and check it:

```sh
cat > double.txt <<EOF
x...
xxx.
..x.
x.xx
EOF
tmp/main --check double.txt --out class
```

The report gives the verdict, the layers from the top down, the repairs, and a loom draft for the weave.
Its last line names a page that shows the weave and its answers. The page also lists any stray threads,
which are threads that are layers by themselves.

```text
4 warps, 4 wefts: lifts apart
layer 1: A C 1 3
layer 2: B D 2 4
repairs: A2 A4 B1 B3 C2 C4 D1 D3
threading: 1 2 3 4
tie-up: 1 1+2+3 3 1+3+4
treadling: 1 2 3 4
class/carpet-check-double.svg
```

A **loom draft** says how to set up a loom, where each warp is threaded on a shaft, and pressing a treadle
raises some of the shafts. Shafts and treadles are numbered from 1 to 24. A draft has three lines:
- The threading gives each warp's shaft, from the left.
- The tie-up gives the shafts that each treadle raises, joined by `+`, or `-` if it raises none.
- The treadling gives each weft's treadle, from the top, or several treadles joined by `+`.

```sh
cat > twill.txt <<EOF
threading: 1 2 3 4 1 2
tie-up: 1+2 2+3 3+4 1+4
treadling: 1 2 3 4
EOF
tmp/main --check twill.txt --out class
```

This weave holds together, so its report has no layers or repairs.

```text
6 warps, 4 wefts: holds together
threading: 1 2 3 4 1 2
tie-up: 1+2 2+3 3+4 1+4
treadling: 1 2 3 4
class/carpet-check-twill.svg
```

### Slips that are caught, and those that aren't
A bad file gets no report and no page, and the message names the first line at fault. These rules keep
one weave from being taken for another, but each has a limit:
- **A file holds one grid.** A blank line between two rows is refused. Blank lines before or after a
  grid, or anywhere in a draft, are ignored. Grids with no gap between them are one grid.
- **Write `.` where the weft is on top.** A grid with no dot is refused if a row has a space or a tab,
  even at either end. Spaces among dots are ignored, as in `x . x .`, even if they were meant as dots. A
  line of spaces alone is a blank line, and not a weft.
- **Shafts are joined by `+`.** A tie-up is refused if it names a shaft from 10 to 24 that has no warp,
  even for a treadle that's never used. Shafts 1 to 9 may be empty. `13` is shaft 13 if a warp is on it,
  and in the treadling it's treadle 13 if the tie-up has that many.
- **Each student keeps a page.** It's saved as `carpet-check-NAME.svg`, and shows NAME, which is the last
  folder in the path as typed, a hyphen, and the file's name without its last extension. So
  `anna/weave.txt` gives `anna-weave`. A folder that's `.` or `..` is left out, and one that would take
  NAME past 238 bytes is cut short. Checking a file again replaces its page. Files that come to the same
  NAME share a page, as `week1/anna/weave.txt`, `week2/anna/weave.txt` and `anna-weave.txt` do.

## How far you can trust it
What the program works out is proved, and what it reads, draws and words is only tested. `stet prove`
checks the proofs, and `stet test --scripts` runs the tests, for which you need Python 3.10 or later.

### What's proved
- **The answers.** For any weave, the verdict, the layers and the repairs are always found, and are right.
  Each thread is in one layer, no layer is held down by a lower one, and none could be pulled apart
  further. Every repair is given once, and nothing else is given as one.
- **A check.** The stray threads are exactly the layers of one thread, and include every thread that can be
  lifted off alone. The loom draft that's worked out weaves exactly the cloth that was read.
- **The puzzles.** The search for them ends, either with an error or with three puzzles of the size and
  tasks that were asked for. `--task` changes no swatch, nor its order or side, and the file names that
  are worked out for one task differ from those for the other, or for none.
- **The order of saving.** A sheet is drawn only after its key has been saved, and nothing goes to standard
  output while the two are being saved. A check prints no report until a page has been saved, and saves no
  page for a file that's refused.

### What's checked on every run
The swatches are random, so each pair is checked before it's drawn, and the program stops if one fails.
It's proved that no pair can skip this check, and that these are true of one that passes:
- **The pair is fair.** One swatch holds, and the other lifts apart and has a repair. They're of one size,
  show the same amount of warp, and differ at just four crossings, of which one is a repair.
- **There's one right way to color it.** Either the swatch has just one loose group, or the puzzle is to
  ask for the top layer, which is part of every loose group. That happens only with `--task color`.
- **A hard pair has no obvious thread.** Each thread of both swatches goes both over and under.

### What's only tested
- **Reading.** Tests cover the options, the exit codes and the reading of a student's file, with its slips.
  They also read printed drafts back. It's proved that a grid has a weft for each line from its first row
  to its last, but finding those rows is only tested.
- **The pages and the report.** test/sheets.py solves sheets of every level, size and task from the drawn
  ribbons alone, and checks their keys. test/checks.py compares about 50 reports and pages with the same
  separate solver, and allows each two seconds. Both check that the text fits, but neither renders a page.
- **The choice of puzzles.** For a few seeds, tests check that a fair pair is found, that its layers fit its
  level, and that the puzzles are those of earlier versions. They also check that a hard pair isn't given
  away by its longest float, which is a stretch where a thread stays over or under. A rare pair is, and a
  rare sheet repeats a swatch (hard, size 6, seed 16804).
- **Saving.** Tests check that each page is saved under its own name, even when several runs save at once,
  and that a crash or a failing disk never leaves half a page, or a sheet without its key.
