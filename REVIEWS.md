# Reviews
Each is of the commit that it names. The bugs in the first two have been fixed since.

## 2027-01-09, at 5837acd
One bug, in saving. I found no wrong figure and no panic.

### Bug: a study.json that's changed after the last edit goes unnoticed, and the work is lost on quitting
**Input.**
1. Run `tmp/main a --example`, and from another shell `cp a/study.json old.json`.
2. Press `c`, and wait a second. a/study.json now has 7 layers.
3. From the other shell, `cp old.json a/study.json`, as a syncing tool or an editor with an old copy would.
4. Wait a few seconds, turn the pages, press `e`, and then `q`.

**The right answer.** The screen says "Not saved", the 7 layers are kept in unsaved-1.json, and `q` prints them and exits with 1. NOTES.md says "If a save fails, or something else has changed study.json, the screen says so", and rule 7 is "What I've typed isn't lost". README.md said that however the student quits, every edit is in one of the two files. All of that does happen if the student makes one more edit after step 3.

**What it did.** It went on showing 7 layers with no warning, printed nothing, and exited with 0. study.json has 6 layers and there's no unsaved-1.json. If step 3 instead removes study.json or its folder, or cuts the file short, it also exits with 0 and no warning, and the whole study is gone.

### For the owner to decide
The first four are as NOTES.md or README.md says, but could mislead a student.
- **Switching a sand to clay and back changes its well.** In the example, Enter twice on Deep sand's Soil cell takes it from well 3 to well 2, and the surface from 3951 mm to 3290. The message says to check its stiffness and drainage, and doesn't mention the well. Undo does bring it back.
- **A future level can change a scenario's past, and its fit.** In "Hold at 2000", typing 3 m for Deep in 2070 redraws the blank levels from 2007 on, and the miss goes from 425.1 to 461.5. Only the ~ shows it.
- **Entering the newest year first makes it the zero year.** In a new study, add 2020, type 900 mm for it, and add 1980. The zero year stays 2020, so every scenario misses by 900 mm. The page does name the zero year.
- **The surface's permanent compaction can be a millimeter short for each clay,** since each is rounded down. Take 30 clays of 0.5 m at 5 MPa and 2 m²/yr with rebound 0, under a fall of 0.95 m from 2010 to 2500 that has returned by 2510. In 3000 the surface shows 26 mm, none of it permanent and all of it elastic, though none can come back.
- **`e` writes through a link.** If account.csv is a link to study.json, the study is replaced by the account, and `q` exits with 0. Nobody is likely to make such a link.

Harmless: a bias just under zero shows as "-0.0". I also tried README.md's gap in the "too much to trust" warning. There's no warning, as it says, and the owner has settled that.

### What I tried
All of it was with the built program, in a terminal.
- **Figures.** 150 random boreholes with three wells, preloads, blanks and rising water, against a model of my own with 160 slices and 400 steps a year. Beyond a millimeter of rounding, no layer's total or permanent figure was off by more than about 3% of its largest total. 250 more, at the ends of every range, opened and exported.
- **Edits.** 120 runs of 250 random steps over the layers, years, scenarios, wells, zero year, undo and redo, against a model of NOTES.md. Each saved the expected study. I also moved a well and undid it in the study of the ticket's case 3.
- **Text.** Odd numbers, pasted lines, and names with formulas, quotes, wide letters and emoji, on the screen and in account.csv. Screens from 1 by 1 to 300 by 90.
- **Files.** Empty, cut short, doubled, from a newer version, with unknown or repeated fields, and reached through links. Two windows at once, and a folder that's removed or renamed during a run.
- **Signals.** SIGHUP, SIGTERM, SIGINT and SIGQUIT straight after an edit lost nothing that had been shown, even during a long calculation. SIGKILL, SIGUSR1 and SIGALRM lose the edit of the last quarter second.
- **Size.** An edit takes 0.2 s with 30 layers, 6 scenarios and 200 years, and 19 s with 40 layers, 10 scenarios and 10,000 years.

## 2027-01-09, a second review, at b5a3f35
One small bug, in reading keys. I found no wrong figure and no panic. The code is as it was, so the bug above is still open.

### Bug: Esc doesn't cancel if it's typed during a recalculation, and a wrong number is saved
**Input.**
1. Run `tmp/main a --example`. On the Water page add the year 9999, so that an edit takes about 0.6 s.
2. On the Layers page, go to Marine clay's thickness, and type `13` and Enter.
3. Without waiting for the screen, at a key every 0.15 s, type `9`, Esc, Down, `5` and Enter. That's a slip that is canceled, and then the next layer's thickness.

**The right answer.** Marine clay is 13 m thick and Upper sand 5 m. The prompt says "Esc cancels", and NOTES.md's rule 7 is "What I've typed isn't lost". At the same pace with no recalculation under way, Esc does cancel and Upper sand gets its 5.

**What it did.** It saved Marine clay as 95 m, and left Upper sand at 12 m, with no message. Both Esc and the key after it were ignored. With `9`, Esc, `5` and Enter it saved the canceled 9, and not the 5.

It takes a slow edit and a quick typist. With 40 layers I saw it at 6 scenarios and 600 years, but not at 10 scenarios and 200 years. It also happens in the plain example if the keys arrive together, as they can over a slow connection.

### For the owner to decide
- **An arrow doesn't end a cell, as it would in a spreadsheet.** On the Water page, `3`, Down, `4`, Down and Enter puts 34 m in the first cell. The prompt does show the 34. Pasting a number on a cell does nothing, and there's no message.
- **A name that's typed straight onto its cell runs as commands,** though a number that's typed starts an edit. In the example, typing `Mud` on Marine clay deletes that layer. The screen says so, and undo brings it back.
- **A held key freezes the screen in a large study.** With 30 layers, 6 scenarios and 200 years, only 5 new layers had been drawn after `c` was held for 4 seconds, out of 145 presses.

Harmless: a quick edit isn't saved if a very slow one follows within a quarter second, and the window is closed during that. I only got this by deleting the last of 10,000 years and undoing it at once.

### What I tried
All of it was with the built program, in a terminal, and where the first review hadn't looked.
- **"To come" and "90% in".** 300 random boreholes with three wells, preloads and rising water, against a model of my own with 200 slices a layer and far shorter steps. Every "To come" was within 2 mm plus 5%. Of 1,198 rows, all but four had "90% in" within 8% or a year. The worst two were 57 years for 81, with 3 mm to come, and 114 for 128, with a rise of 41 mm. README.md only promises 3% for a single layer after a fall.
- **Older and hand-edited files.** 60 random studies gave the same account.csv in all three of the saved formats. I also tried exponents, too many decimals, a byte order mark, CRLF, UTF-16, control characters in a name, and a wrong or missing version.
- **Saving.** Ctrl-Z straight after an edit, and then `fg`, `kill`, `exit`, a second run or closing the window. Closing the window with SIGHUP ignored, or with a key held. An edit followed at once by the help, a prompt or a held arrow. A limit on file size, a private study.json, an account.csv that's a folder, and odd folder names. None lost an edit that had been shown.
- **Screens.** Eight scenarios with long names, all four pages under "Not saved", the charts of a study with no layers, and resizing with a prompt open. Negative figures in account.csv.
- **Size.** 300 layers with 3 scenarios and 200 years open in 0.7 s. With 40 layers, 10 scenarios and 10,000 years, turning a page takes a quarter second, and the program uses 115 MB.
