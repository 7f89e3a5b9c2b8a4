# Notes

## Open questions about the spec
- **What should a page be called when its folder and file together are too long for a name?** A disk
  takes 255 bytes, which leaves 238 for NAME. With its whole folder such a page couldn't be saved, and
  the file would lose its report, against rule 14. So the folder is cut short to fit, or left out if
  there's no room. The other way is to exit with 1.
- **Is a line of spaces at the top or bottom of a grid with no dot a row, or a blank line?** It could be
  a weft that's on top all the way across, typed with spaces. It's taken as blank and ignored, so `xx`,
  `xx` and a line of two spaces get a verdict on two wefts. Refusing it would turn away files that just
  end with a stray space on a line of its own.

## Rules that must always hold
1. In every pair, one swatch holds together and the other lifts apart, and the key says which.
2. A group is called loose only if it lies on top at every crossing with the remaining threads.
3. The key lists every single-crossing repair, and nothing that isn't one.
4. On a hard sheet, each thread goes both over and under.
5. A student who is asked to color the loose layer has just one right answer.
6. The pictures show the weaves that the key is about, crossing for crossing.
7. For any weave that's checked, the verdict, layers and repairs are right by the key's rules, in the
   report and on the page alike.
8. The printed draft weaves exactly the cloth that was given, crossing for crossing.
9. Every seed gives the same puzzles from version to version, so a key fits a sheet printed earlier.
10. A seed gives the same swatches with either task as with none, in the same order and on the same sides.
11. Pages made for one task never replace those made for the other, or those made without `--task`.
12. A file with one of these slips gets no verdict and no page:
    - a grid with a blank line between two rows
    - a grid with no dot, but with a space or a tab in a row
    - a tie-up that names a shaft from 10 to 24 on which no warp is threaded
13. A printed draft is always accepted back.
14. Any other file that an earlier version accepted gets the same report, but for its page's name.

## Other rules
Puzzles
- A swatch is square. One that lifts apart has two layers, except that a hard sheet's third has three.
  Every hard row to mend warns of more than two, and so does that third row if it's to be colored.
- With `--level hard --task color`, the third row asks for only the top layer, which keeps rule 5.
- Every key lists the repairs, whatever the task.
- With `--task`, all three rows set that task. It follows the seed in both files' names, and in the top
  corner of both pages, as in `seed 3, all to mend`.
- The two swatches of a pair differ at four crossings, of which one is a repair, and show the same
  amount of warp. Except on an easy sheet, they have the same longest float. In the rare case that no
  such twin is found (hard, size 8, seed 77), the closest is used.
- A pair isn't matched in how many of its threads are identical.
- Each pair is woven without regard to the others, so a rare page repeats a swatch (hard, size 6, seed
  16804). Which side lifts apart is random too, so a page may have all three on one side.
- Each row of the key says whether its task was to color or to mend.
- The key is saved before the sheet.
- A search that finds no fair pair gives up, saves nothing and exits with 101. No seed is known to do that.

Checking a weave
- The report comes within two seconds, and exits with 0 whatever the verdict.
- A file is read whole before it's judged, however large it is.
- Where several layers could come next, the earliest letter or number goes first.
- The printed draft has one treadle for each weft. Identical warps share a shaft, and identical wefts a
  treadle. Both are numbered in order of first use, and a treadle's shafts ascend.
- Any weave fits one printed page, and can be read. With more than three layers, the third tray and its
  list hold all the rest, and say so.
- The page lists under "Stray threads" each thread that is a layer by itself, even one in the middle or
  at the bottom: letters and then numbers, each in order. With none there's no list. The report has none.
- A failure prints no report and saves nothing. A file that can't be read exits with 1, and a bad one
  with 2. The message names the file, and the first line at fault, counting blank lines. A file that
  just ends too soon has no such line. A grid's first row sets how long the others have to be.
- Where a line has several faults, the message is about rule 12's slips first, in that order.
- If the `--out` folder was made and the page then can't be saved, the empty folder stays.
- Spaces and tabs that don't part one number from the next are ignored, as in `1 + 2`, and in a grid that
  has a dot. So is a byte-order mark. A capital `X` is refused.
- `-` is refused in the treadling. A weft that's over every warp needs a treadle that raises nothing.
- A number that's repeated, as in `1+1`, counts once.
- A dot that begins a file's name doesn't start an extension.
- The folder in a page's name is the last as typed, so `anna//weave.txt` gives `anna-weave`, and
  `anna/./weave.txt` gives `weave`.
- `--check` with `--level`, `--size`, `--seed` or `--task` exits with 2, and names that option. Of
  several it names one, which is `--task` if that's among them.

Both
- Warps are lettered from the left and wefts numbered from the top, so a crossing has a name like C4.
- A tray's labels are upright. A weft's number is at its left end, or its right where that's crowded.
- A file of the same name is replaced, and a missing folder is made. A page's path has one slash after
  the folder, even if `--out` ends with one.
- A link out of the working folder is refused, for `--check` or `--out`. That exits with 1.
- A name that isn't UTF-8 is saved rightly, but isn't printed exactly.
- Nothing is printed until the saving is over, so a closed pipe can't cost a page.
- An option that's given twice, in either spelling, exits with 2 and is named by its long name, even if
  the values agree. `--help` twice still prints the help.
- A wrong option exits with 2, and a page that can't be saved with 1. If the pages are saved but their
  names can't be printed, it exits with 141 for a closed pipe, and otherwise with 101.
