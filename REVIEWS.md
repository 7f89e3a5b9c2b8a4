# Reviews

## 2027-01-09, at 6ee34d8
One small bug. No wrong verdict, layer, repair or draft was found, and no panic or slow run.

### What was tried
- 19,800 sheets, at every level, size and task, solved from their ribbons by a separate solver: the
  sides, the key's swatch and the number of layers, and for 630 of them the repairs.
- 420 seeds and sizes with each task and with none, against the builds from before `--task` and before
  `--check`. The swatches are the same in all of them.
- 6,000 random grids and drafts from 2 × 2 to 24 × 24, with odd spacing, against that solver: the
  verdict, the layers and their order, the repairs, the strays and the printed draft.
- About 30 odd or bad files, files cut short, 200 MB of rows, a report fed back in, odd names and
  options, links, pipes, a full or closed output, and 16 runs at once into one new folder.
- Ten pages in Chromium, among them the thinnest, 48 layers, and 466 repairs with a stray and a
  238-letter name. Each prints on one page.

### Bugs
1. **Minor: for a name that isn't UTF-8, the printed path isn't the page's.** Such a name can come from
   an old Windows zip file.
   - Input, in bash: `printf 'x.\n.x\n' > $'Zo\xeb.txt'; tmp/main --check $'Zo\xeb.txt'`
   - Right answer: the last line names the page that was saved, as README.md says. That's
     `./carpet-check-Zo\xeb.svg`.
   - What it did: it saved that page and exited with 0, but printed
     `./carpet-check-Zo\xf4\x8f\xbb\xab.svg`, which doesn't exist. `--seed 1 --out $'\xe9t\xe9'` likewise
     prints two paths that don't exist.

### For the owner to decide
These follow the rules as they're written, but could hurt a user.
1. **One student's page replaces another's, with no warning.** Checking `anna/weave.txt` and then
   `ben/weave.txt` with `--out class` leaves only Ben's `class/carpet-check-weave.svg`. The page says just
   "weave", so nothing shows whose it is.
2. **A grid with spaces in place of dots can be read as another weave.** The rows `x x `, ` x x`, `x x `
   and ` x x` are meant as a plain weave, which holds. Spaces are ignored, so the report says
   `2 warps, 4 wefts: lifts apart`, and exits with 0.
3. **The coloring key gives away the mending.** The key for `--task color` lists and dots every repair,
   so a class that has seen it has the answers to the next lesson's `--task mend`.
4. **A link to a folder elsewhere is refused.** If `class` is a link out of the working folder, as to a
   shared drive, `--out class` exits with 1, and the message says to edit package.stet. Giving the
   folder's real path works.

The gaps that the owner has already settled are as NOTES.md gives them. Hard, size 6, seed 16804 repeats
a swatch, and in hard, size 8, seed 77 a sound swatch has the longer float. In the third row of a hard
sheet at size 12, the swatch with more identical threads was the one that lifts apart on 375 of 400 sheets.
