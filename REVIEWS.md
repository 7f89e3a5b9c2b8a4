# Reviews

## 2027-01-09, at 6ee34d8
One small bug. No wrong verdict, layer, repair or draft was found, and no panic or slow run.

### What was tried
- 19,800 sheets, at every level, size and task, solved from their ribbons by a separate solver: the
  sides, the key's swatch and the number of layers, and for 630 of them the repairs.
- 420 seeds and sizes with each task and with none, against the builds from before `--task` and before
  `--check`. The swatches are the same in all of them.
- 6,000 random grids and drafts from 2 × 2 to 24 × 24, with odd spacing, against that solver: the
  verdict, the layers and their order, the repairs, the strays and the printed draft.
- About 30 odd or bad files, files cut short, 200 MB of rows, a report fed back in, odd names and
  options, links, pipes, a full or closed output, and 16 runs at once into one new folder.
- Ten pages in Chromium, among them the thinnest, 48 layers, and 466 repairs with a stray and a
  238-letter name. Each prints on one page.

### Bugs
1. **Minor: for a name that isn't UTF-8, the printed path isn't the page's.** Such a name can come from
   an old Windows zip file.
   - Input, in bash: `printf 'x.\n.x\n' > $'Zo\xeb.txt'; tmp/main --check $'Zo\xeb.txt'`
   - Right answer: the last line names the page that was saved, as README.md says. That's
     `./carpet-check-Zo\xeb.svg`.
   - What it did: it saved that page and exited with 0, but printed
     `./carpet-check-Zo\xf4\x8f\xbb\xab.svg`, which doesn't exist. `--seed 1 --out $'\xe9t\xe9'` likewise
     prints two paths that don't exist.

### For the owner to decide
These follow the rules as they're written, but could hurt a user.
1. **One student's page replaces another's, with no warning.** Checking `anna/weave.txt` and then
   `ben/weave.txt` with `--out class` leaves only Ben's `class/carpet-check-weave.svg`. The page says just
   "weave", so nothing shows whose it is.
2. **A grid with spaces in place of dots can be read as another weave.** The rows `x x `, ` x x`, `x x `
   and ` x x` are meant as a plain weave, which holds. Spaces are ignored, so the report says
   `2 warps, 4 wefts: lifts apart`, and exits with 0.
3. **The coloring key gives away the mending.** The key for `--task color` lists and dots every repair,
   so a class that has seen it has the answers to the next lesson's `--task mend`.
4. **A link to a folder elsewhere is refused.** If `class` is a link out of the working folder, as to a
   shared drive, `--out class` exits with 1, and the message says to edit package.stet. Giving the
   folder's real path works.

The gaps that the owner has already settled are as NOTES.md gives them. Hard, size 6, seed 16804 repeats
a swatch, and in hard, size 8, seed 77 a sound swatch has the longer float. In the third row of a hard
sheet at size 12, the swatch with more identical threads was the one that lifts apart on 375 of 400 sheets.

## 2027-01-09, a second look, at 65c2694
No new bug. The code is as it was for the review above, so that one's bug and four points still stand.

### What was tried
- 255,000 seeds, levels and sizes, mostly the small and default sizes, through a scratch caller of
  `Lesson.puzzles`. No search gave up. A separate solver agreed on each verdict, the layers' sizes and the
  number of repairs, and every loose layer fit its level.
- 12,000 grids and drafts with up to three typing slips, against a separate reader. The 9,755 bad ones
  were refused at the right line, if any, with nothing saved. The rest gave a draft of the right cloth.
- 1,635 weaves built from known layers, of every size from 2 × 2 to 24 × 24, and 336 sheets and keys with
  20-digit seeds. The weaves' layers were reported rightly. As Chromium measures the pages, no text
  overlaps other text or leaves the page. A hard sheet at size 12 can be read in gray.
- A search through 1,100 weaves for a slow one. The slowest took 0.17 seconds of processor time.
- 900 runs sent a signal at a random moment, a limit on file size, and a folder, link or pipe at a page's
  own name. None left half a page or a sheet without its key, or harmed the file that was checked.
- About 30 names with markup, control characters or other scripts, other line endings, UTF-16, paths with
  `.` and `..`, and odd or repeated options. Every page that was saved is well-formed XML.

### For the owner to decide
These follow the rules as they're written, but could hurt a user.
1. **A tie-up without its plus signs can get the wrong verdict.** With `threading: 1 2 3 4`,
   `tie-up: 13 24` and `treadling: 1 2 1 2`, a student means a plain weave, which holds. It's read as
   shafts 13 and 24, which have no warps, so the report says `lifts apart`, with eight layers. It exits
   with 0, and its draft has `tie-up: -`, but nothing says that those shafts were empty.
2. **Two grids in one file are judged as one.** README.md's 4 × 4 grid lifts apart. Follow it with a blank
   line and a second weave, `x.x.` and `.x.x`, and the report says `4 warps, 6 wefts: holds together`.
3. **A second `--check` drops the first.** `--check one.txt --check two.txt` checks only two.txt, and exits
   with 0. Only the page's path, on the last line, shows which file the verdict is about.
4. **A wrong file is read in full before it's refused.** 300 MB of random bytes, standing in for a video,
   took 3 seconds and 900 MB of memory to be refused at line 1. `--check /dev/zero` ran until it was killed.

Of the settled gaps, two are rare. One of 30,000 hard sheets at size 6 repeats a swatch (seed 511060), and
8 of 60,000 hard pairs at size 8 differ in their longest float. The other two are common. A quarter of
all sheets have the three answers on one side. At the default hard size, the swatch with more identical
threads lifts apart in 67% of pairs and holds in 13%, and the rest are ties.
