# Notes

## Open questions
None.

## Rules that must always hold
1. The layers' millimeters add up exactly to the surface's, on the screen and in the saved account, and so does what's still to come.
2. Permanent compaction never comes back, however far the water returns.
3. Only clay compacts permanently, and only under a load that it has never borne before. A load counts even if it peaks inside a year.
4. Clay lags behind the water, as consolidation theory says it should.
5. A year without a measurement has no say in how well a scenario fits.
6. The results that I see are always those of the tables that I see.
7. What I've typed isn't lost. When I quit after making edits, my study is in study.json or in an unsaved file, or else it's printed.
8. A file that can't be read isn't overwritten, and keeping unsaved work never replaces a file that this run didn't write.
9. The year that my measurements count from never changes unless I change it, and choosing it changes no calculated sinking.
10. A well that a layer doesn't drain to has no effect on its squeeze, rounding aside.
11. Wells that all fall alike give the figures of one well.
12. No sand changes its well, and no level its well, unless I change it.
13. Moving a well changes no year and no measurement, and moving it back gives the study that I had.
14. The same keys give the same study, however fast I type them, apart from README.md's limit on Esc.
15. A value that I canceled is never saved.

## Other rules
**The figures**
- Sinking is positive, and so is a depth to water. A rise, or water above the ground, is negative.
- A well with no levels in a scenario doesn't move there.
- Sand has a drainage speed too, so a sand that's given a slow one lags.
- So that the layers add up, one that's nearly at rest can show an odd millimeter in either direction. The elastic part is the total less the permanent part.
- "To come" supposes that every well stays at its last level. "90% in" is how long until nine tenths of that has happened, however little it is. It isn't shown if nothing is to come.
- "Rebounded" is how far the surface has risen from its lowest by the last year.
- The best fit has the least root mean square miss, and all that tie are marked. A measurement of 0 counts. With no measurements there's no fit.

**Layers, scenarios and wells**
- A study keeps at least one scenario and one well. A new study, or one from before there were wells, has just "Well 1".
- The years, the measurements and the zero year are shared by all scenarios and wells. Copying or removing a scenario covers all of its wells, and copying or removing a well covers all of the scenarios.
- Switching a layer's soil keeps its numbers. With several wells, the message on switching to sand gives its well's number and name, cut to fit 80 columns, and says to check it.
- In the "Well" column, a number that no well has is refused. A clay shows its bed's top and bottom wells there, as "1–2", and can't be edited. The hint names them.
- The Water and Account pages give the shown well's number and name, and the Water page says so if no layer drains to it.
- `N` adds its copy at the end and shows it, and `X` renumbers the later wells. `X` is refused for a well that a layer drains to, and names the highest such layer.
- `<` and `>` move a well wherever the cursor is, even with no years, and the page goes on showing it. Past either end they do nothing, and leave nothing to undo.
- Undo goes back as far as the start of this run, and a move is one edit. Undo and redo keep the shown well's number and the cursor's row.

**The zero year**
- The Water and Compare pages name the zero year, and their warning about its measurement names it and `z` on one line. That measurement still counts in the fit, and account.csv has no such warning.
- A measurement may come before the zero year. The account still counts from the first year.
- The charts draw the measurements from the chosen scenario's total in the zero year.
- Blanking the measurements doesn't move the zero year. Deleting its row is refused while the study has a measurement, and otherwise leaves no zero year.

**Typing**
- A value that's out of range or has too many decimals is refused, and never rounded. Thickness is 0.01 to 1,000 m, stiffness 0.1 to 100,000 MPa, drainage 0.001 to 1,000,000 m²/yr, preload 0 to 1,000 m, a depth within 1,000 m of the ground, a measurement whole millimeters within 1,000 m, and a year 0 to 9999. The decimal mark is a point.
- A blank name is refused. Names are compared exactly, so "A" and "a" differ.
- Up, Down, Tab and Shift-Tab accept any cell, even a layer's name, and don't turn the page. A retyped year moves on from its new row. At the table's edge the cursor stays, and so it does if the value is refused. In the prompts for a new year and for a scenario's or well's name, those keys do nothing.
- Shift with an arrow, F3 and any unknown key cancel a prompt, since each may be Esc, `[` and another key that arrived together (rule 15).

**The screen**
- The borehole's columns move closer together before any scrolls out of view.
- A long name is cut in the tables, and the top line has more of the chosen scenario's. If two scenarios or two layers would look alike, all of them are numbered, with the layers counted from the surface.

**The files**
- `--example` is refused if the folder has a study that isn't empty.
- A run that has saved nothing and made no edit neither writes study.json nor checks it, even if it's in an older form. An edit counts even if it was undone before it could be saved (rule 7).
- A study.json that has changed, or can't be read, counts as a failed save until it's put back. A failed save is tried again, and if it still fails on quitting, the exit code is 1.
- A run keeps its one unsaved file as up to date as it would study.json, and writes it again if it's removed. If something else changes that file, the run leaves it and starts another. Once study.json can be saved, the file is left as it is until the next failure.
- The message on quitting names that file just when the screen would.
- Closing the window, or any other signal, drops keys that are still waiting to be handled. Every edit that the screen has shown is saved.
- account.csv is replaced by each `e`, and doesn't follow later edits by itself.
- With several wells, account.csv has a column for each, in order, such as "Water depth in Deep (m)". With one, that column is "Water depth (m)".
- Its measurements are as they were typed, under "Measured since 2010 (mm)", or "Measured total (mm)" if there's no zero year.
- Its last column, "Warning", has "too much to trust" in every row of each scenario that the screen says that of, and is empty in the others.
