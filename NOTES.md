# Notes

## Open questions
None.

## Rules that must always hold
1. The layers' millimeters add up exactly to the surface's, on the screen and in the saved account, and so does what's still to come.
2. Permanent compaction never comes back, however far the water returns.
3. Only clay compacts permanently, and only under a load that it has never borne before. A load counts even if it peaks inside a year.
4. Clay lags behind the water, as consolidation theory says it should.
5. A year without a measurement has no say in how well a scenario fits.
6. The results that I see are always those of the tables that I see.
7. What I've typed isn't lost, and a file that can't be read isn't overwritten.
8. The year that my measurements count from never changes unless I change it.
9. Choosing a zero year changes no calculated sinking.
10. Keeping unsaved work never replaces a file that this run didn't write.
11. A well that a layer doesn't drain to has no effect on its squeeze, rounding aside.
12. Wells that all fall alike give the figures of one well.
13. No sand changes its well, and no level its well, unless I change it.
14. Moving a well and moving it back gives the study that I had.
15. Moving a well changes no year and no measurement.
16. When I quit after making edits, my study is in study.json or in an unsaved file, or else it's printed.
17. The same keys give the same study, however fast I type them, apart from README.md's limit.
18. A value that I canceled is never saved.

## Other rules
- Sinking is positive, and so is a depth to water. A rise, or water above the ground, is negative.
- A study has one or more named wells, numbered from 1, and each scenario has levels for all of them. The years, the measurements and the zero year are shared. A new study, or one from before there were wells, has just "Well 1".
- The ground is at rest in the table's first year. Each well's fall counts from its own level in that year, in each scenario.
- A sand drains to its one well at both faces, and keeps it when it's moved. A new sand, or a clay that's switched to sand, takes the well of the nearest sand above, or else well 1. With several wells, the message on switching to sand gives that well's number and name, cut so that the rest fits 80 columns, and says to check it.
- A bed of clays that touch drains at its top to the well of the sand above, or to well 1 at the surface. Its bottom drains to the well of the sand below, or at the borehole's base to the same well as its top.
- A sand's well is typed as a number in the "Well" column, and one that no well has is refused. A clay shows its bed's top and bottom wells there, as "1–2", and can't be edited. The hint names them.
- The Water page's table and water chart, and the Account page's water column, show one well and give its number and name. `w` goes to the next on both pages. The Water page says so if no layer drains to it.
- On the Water page, `N` adds a copy of the shown well at the end and shows it, `R` renames it, and `X` removes it and renumbers the later ones. `X` is refused for the only well, and for one that a layer drains to, when it names the highest such layer.
- On the Water page, `<` swaps the shown well with the one before it, and `>` with the one after, wherever the cursor is and even with no years. The page goes on showing the moved well. `<` on well 1 and `>` on the last do nothing, and leave nothing to undo.
- Two wells that are swapped exchange numbers. Each takes along its name, its levels and blanks in every scenario, and its sands, which then show its new number (rule 13). The top of a bed at the surface drains to whichever is now well 1.
- A move is one edit. Undo and redo keep the shown well's number, as they keep the cursor's row after a layer is moved.
- Copying or removing a scenario covers all of its wells, and copying or removing a well covers all of the scenarios.
- A measurement is a total since the zero year, which is one of the table's rows. It's set against its year's total less the zero year's, in each scenario's own account, even if it comes before the zero year. The account still counts from the first year.
- `z` on the Water page makes the cursor's row the zero year, and changes no number that was typed. It's saved and undone like any edit. The Water and Compare pages name the zero year.
- While the zero year's own measurement is neither blank nor 0, the Water and Compare pages warn of it on one line, which names the year and `z`. The measurement is accepted and counts in the fit like any other, and account.csv has no such warning.
- The charts draw the measurements from the chosen scenario's total in the zero year. In account.csv they're as they were typed, under "Measured since 2010 (mm)", or "Measured total (mm)" if there's no zero year.
- If there's no zero year, the first row becomes it when a measurement is typed, or when an older study with measurements is opened. Opening alone doesn't rewrite the file.
- Adding years or blanking measurements never moves the zero year, and retyping its row's year takes it along. Deleting its row is refused while the study has a measurement, and otherwise leaves no zero year.
- A missing level lies on a straight line between its neighbors, and before the first or after the last it stays put. Each well is filled in alone. Such a level is shown with a ~. A well with no levels in a scenario doesn't move there.
- Sand has a drainage speed too, so a sand that's given a slow one lags. Switching a layer's soil keeps its numbers.
- So that the layers add up, one that's nearly at rest can show an odd millimeter in either direction. Permanent compaction is rounded down, and the elastic part is the rest of the total.
- "To come" supposes that every well stays at its last level. "90% in" is how long until nine tenths of that has happened, however little it is. It isn't shown if nothing is to come. For a single layer with no preload after a fall, it's within 3% of theory, or a year if that's more.
- "Rebounded" is how far the surface has risen from its lowest by the last year.
- The best fit has the least root mean square miss, and all that tie are marked. A measurement of 0 counts. With no measurements there's no fit.
- A value that's out of range or has too many decimals is refused, and never rounded. Thickness is 0.01 to 1,000 m, stiffness 0.1 to 100,000 MPa, drainage 0.001 to 1,000,000 m²/yr, preload 0 to 1,000 m, a depth within 1,000 m of the ground, a measurement whole millimeters within 1,000 m, and a year 0 to 9999. The decimal mark is a point.
- While a cell of either table is being typed, even a layer's name, Up, Down, Tab and Shift-Tab accept it and then move, and don't turn the page. A retyped year moves on from its new row. At the table's edge the cursor stays, and so it does if the value is refused. In the prompts for a new year and for a scenario's or well's name, those keys do nothing.
- Shift with an arrow, F3 and any unknown key cancel a prompt, since each may be Esc, `[` and another key that arrived together (rule 18).
- A study keeps at least one scenario. A blank name is refused, and so is a scenario's that another scenario has, or a well's that another well has. Names are compared exactly, so "A" and "a" differ. A study.json that has such a name twice, or a sand whose well doesn't exist, isn't opened, and is left as it is.
- The borehole's columns move closer together before any scrolls out of view.
- A long name is cut in the tables, and the top line has more of the chosen scenario's. If two scenarios or two layers would look alike, all of them are numbered, with the layers counted from the surface.
- Undo goes back as far as the start of this run.
- If a save fails, or something else has changed study.json, the screen says so and the save is tried again. If it still fails on quitting, the study is printed and the exit code is 1.
- Once a run has saved anything, it checks every second, and on quitting by key or by signal, that study.json is as it left it. If it isn't, or can't be read, that counts as a failed save until it's put back. A run that has saved nothing and made no edit stays quiet. An edit counts even if it was undone before it could be saved (rule 16).
- While study.json can't be saved, the present study is kept beside it, in the same form, as unsaved-1.json or under the lowest number that's free. A run keeps its one file as up to date as it would study.json, writes it again if it's removed, and never deletes it. If something else changes that file, the run leaves it and starts another. Once study.json can be saved, the file is left as it is until the next failure.
- The screen, and the message on quitting, name that file only if its last write worked.
- Closing the window, or any other signal, drops keys that are still waiting to be handled. Every edit that the screen has shown is saved.
- `--example` is refused if the folder has a study that isn't empty.
- account.csv is replaced by each `e`, and doesn't follow later edits by itself.
- With several wells it has a column for each, in order, such as "Water depth in Deep (m)". With one, that column is "Water depth (m)".
- Its last column, "Warning", has "too much to trust" in every row of each scenario that the screen says that of, and is empty in the others.
