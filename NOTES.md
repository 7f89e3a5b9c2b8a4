# Notes

## Open questions about the spec
There are none.

## Rules that must always hold
1. Every answer is right, on a key and in a check's report and page alike:
   - A group is called loose only if it lies on top at every crossing with the remaining threads.
   - A weave is said to hold together only if no group is loose, and otherwise its true layers are given.
   - Every single-crossing repair is listed, and nothing that isn't one.
   - In every pair, one swatch holds together and the other lifts apart, and the key says which.
2. The pictures show the weaves that the answers are about, crossing for crossing.
3. On a hard sheet, each thread goes both over and under.
4. A student who is asked to color the loose layer has just one right answer.
5. A seed gives the same swatches with either task as with none, in the same order and on the same sides.
6. Pages made for one task never replace those made for the other, or those made without `--task`.
7. A printed draft is always accepted back, and weaves exactly the cloth that was given.
8. A file with one of these slips gets no verdict and no page:
   - a grid with a blank line between two rows
   - a grid with no dot, but with a space or a tab in a row
   - a tie-up that names a shaft from 10 to 24 on which no warp is threaded
9. Every seed gives the same puzzles from version to version, so a key fits a sheet printed earlier.

## Other rules
Sheets and keys
- Every hard row to mend warns that there may be more than two layers, and so does a row that asks for
  only the top layer.
- Each row of the key says what its task was, and lists the repairs whatever that task is.
- Except on an easy sheet, the swatches of a pair have the same longest float. In the rare case that no
  such twin is found (hard, size 8, seed 77), the closest is used.
- A pair isn't matched in how many of its threads are identical.
- Which side lifts apart is random, so a page may have all three on one side.
- A search that finds no fair pair saves nothing and exits with 101. No seed is known to do that.

Reading a student's file
- A file is read whole before it's judged, however large it is.
- Spaces and tabs that don't part one number from the next are ignored, as in `1 + 2`. So is a byte-order
  mark. A capital `X` is refused.
- `-` is refused in the treadling. A weft that's over every warp needs a treadle that raises nothing.
- A number that's repeated, as in `1+1`, counts once.
- A file that can't be read exits with 1, and a bad one with 2. The message names the file, and counts
  blank lines in its line number. It names no line if the file just ends too soon.
- A grid's first row sets how long the others have to be.
- Where a line has several faults, the message is about rule 8's slips first, in that order.

A check's report and page
- The report comes within two seconds, and exits with 0 whatever the verdict.
- Where several layers could come next, the earliest letter or number goes first.
- The printed draft has one treadle for each weft. Identical warps share a shaft, and identical wefts a
  treadle. Both are numbered in order of first use, and a treadle's shafts ascend.
- Any weave fits one printed page, and can be read. With more than three layers, the third tray and its
  list hold all the rest, and say so.
- A tray's labels are upright, here and on a key. A weft's number is at its left end, or its right where
  that's crowded.
- A stray thread is listed even if it's in the middle or at the bottom: letters and then numbers, each in
  order. With none there's no list.
- In a page's name, a dot that begins the file's name doesn't start an extension, and `anna//weave.txt`
  gives `anna-weave`. A folder for which there's no room at all is left out.

Options and saving
- `--check` with `--level`, `--size`, `--seed` or `--task` is a wrong option. Of several, the message
  names one, which is `--task` if that's among them.
- An option that's given twice, in either spelling, is named by its long name, even if the values agree.
  `--help` twice still prints the help.
- A wrong option exits with 2, and a page that can't be saved with 1. If the pages are saved but their
  names can't be printed, it exits with 141 for a closed pipe, and otherwise with 101.
- A file of the same name is replaced, and a missing folder is made. If the page then can't be saved, the
  empty folder stays.
- A link out of the working folder is refused, for `--check` or `--out`. That exits with 1.
- A printed path has one slash after the folder, even if `--out` ends with one. A name that isn't UTF-8 is
  saved rightly, but isn't printed exactly.
