# Notes

## Open questions
- **If something else changes a run's unsaved-N.json, should the run start another?** It does, though a run otherwise uses one file. It mustn't replace that one (rule 10), and stopping would lose what's typed (rule 7).

## Rules that must always hold
1. The layers' millimeters add up exactly to the surface's, on the screen and in the saved account, and so does what's still to come.
2. Permanent compaction never comes back, however far the water returns.
3. Only clay compacts permanently, and only under a load that it has never borne before. A load counts even if it peaks inside a year.
4. Clay lags behind the water, as consolidation theory says it should.
5. A year without a measurement has no say in how well a scenario fits.
6. The results that I see are always those of the tables that I see.
7. What I've typed isn't lost, and a file that can't be read isn't overwritten.
8. The year that my measurements count from never changes unless I change it.
9. Choosing a zero year changes no calculated sinking.
10. Keeping unsaved work never replaces a file that this run didn't write.

## Other rules
- Sinking is positive, and so is a depth to water. A rise, or water above the ground, is negative.
- The ground is at rest in the table's first year, at each scenario's own level for that year.
- A measurement is a total since the zero year, which is one of the table's rows. It's set against its year's total less the zero year's, in each scenario's own account, even if it comes before the zero year. The account still counts from the first year.
- `z` on the Water page makes the cursor's row the zero year, and changes no number that was typed. It's saved and undone like any edit. The Water and Compare pages name the zero year.
- The charts draw the measurements from the chosen scenario's total in the zero year. In account.csv they're as they were typed, under "Measured since 2010 (mm)", or "Measured total (mm)" if there's no zero year.
- If there's no zero year, the first row becomes it when a measurement is typed, or when an older study with measurements is opened. Opening alone doesn't rewrite the file.
- Adding years or blanking measurements never moves the zero year, and retyping its row's year takes it along. Deleting its row is refused while the study has a measurement, and otherwise leaves no zero year.
- A missing level lies on a straight line between its neighbors, and before the first or after the last it stays put. It's shown with a ~. A scenario with no levels doesn't move.
- Sand has a drainage speed too, so a sand that's given a slow one lags. Switching a layer's soil keeps its numbers.
- So that the layers add up, one that's nearly at rest can show an odd millimeter in either direction. Permanent compaction is rounded down, and the elastic part is the rest of the total.
- "To come" supposes that the water stays at its last level. "90% in" is how long until nine tenths of that has happened, however little it is. It isn't shown if nothing is to come. For a single layer with no preload after a fall, it's within 3% of theory, or a year if that's more.
- "Rebounded" is how far the surface has risen from its lowest by the last year.
- The best fit has the least root mean square miss, and all that tie are marked. A measurement of 0 counts. With no measurements there's no fit.
- A value that's out of range or has too many decimals is refused, and never rounded. Thickness is 0.01 to 1,000 m, stiffness 0.1 to 100,000 MPa, drainage 0.001 to 1,000,000 m²/yr, preload 0 to 1,000 m, a depth within 1,000 m of the ground, a measurement whole millimeters within 1,000 m, and a year 0 to 9999. The decimal mark is a point.
- A study keeps at least one scenario, and a name that another scenario has is refused. Names are compared exactly, so "A" and "a" differ. A study.json that has a name twice isn't opened, and is left as it is.
- A long name is cut in the tables, and the top line has more of the chosen scenario's. If two scenarios or two layers would look alike, all of them are numbered, with the layers counted from the surface.
- Undo goes back as far as the start of this run.
- If a save fails, or something else has changed study.json, the screen says so and the save is tried again. If it still fails on quitting, the study is printed and the exit code is 1.
- While study.json can't be saved, the present study is kept beside it, in the same form, as unsaved-1.json or under the lowest number that's free. A run keeps its one file as up to date as it would study.json, writes it again if it's removed, and never deletes it. Once study.json can be saved, the file is left as it is until the next failure.
- The screen, and the message on quitting, name that file only if its last write worked.
- Closing the window, or any other signal, drops keys that are still waiting to be handled. Every edit that the screen has shown is saved.
- `--example` is refused if the folder has a study that isn't empty.
- account.csv is replaced by each `e`, and doesn't follow later edits by itself.
- Its last column, "Warning", has "too much to trust" in every row of each scenario that the screen warns of, and is empty in the others.
