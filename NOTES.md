# Notes

## Open questions about the spec
- **May a page repeat a swatch?** Each pair is woven without regard to the others. So on about one hard
  page in 12,000 at size 6 (seed 16804), and about one in a million at size 8, puzzles 1 and 2 have the
  same separable swatch, which gives both away. Weaving it again would change those seeds' keys.
- **Should a hard pair also be alike in how many threads repeat?** The separable swatch tends to have
  more threads with the very same overs and unders: in 65% of pairs at size 8, against 16% or fewer the
  other way, and in up to 90% at size 12. That hints at the side, but takes counting. Matching on it
  would change the sound swatch of most hard pairs.
- **What is "the loose layer" of a swatch with three layers?** Both the top one and the top two are
  loose groups. So a swatch that students color always has just two layers. Three layers appear only
  where students mend a hard swatch, since in two layers about half of all crossings are repairs.
- **How alike is a look-alike pair?** If the two differed at one crossing, spotting the difference
  would give the repair away. They differ at four, of which one is a repair.
- **How small is a swatch?** It's square, with 6 to 12 threads each way. Three layers need six, and
  more than twelve would be too fine to color.

## Rules that must always hold
1. In every pair, one swatch holds together and the other lifts apart, and the key says which.
2. A group is called loose only if it lies on top at every crossing with the remaining threads.
3. The key lists every single-crossing repair, and nothing that isn't one.
4. On a hard sheet, each thread goes both over and under.
5. A student who is asked to color the loose layer has just one right answer.
6. The pictures show the weaves that the key is about, crossing for crossing.

## Other rules
- The two swatches of a pair show the same amount of warp. Except on an easy sheet, they have the same
  longest float. In the rare case that no such twin is found (hard, size 8, seed 77), the closest is used.
- A seed's key is the same from version to version, so it fits a sheet that was printed earlier.
- Which side lifts apart is random for each pair, so a page may have all three on one side.
- Warps are lettered from the left and wefts numbered from the top, so a crossing has a name like C4.
- The key is saved before the sheet. A file of the same name is replaced, and a missing folder is made.
- The names are printed after the saving is over, so a closed pipe can't cost a page.
- A wrong option exits with 2, and a page that can't be saved with 1. If the pages are saved but their
  names can't be printed, it exits with 141 for a closed pipe, and otherwise with 101.
- A search that finds no fair pair gives up, saves nothing and exits with 101. No seed is known to do that.
