# Notes

## Open questions
- **Is measured sinking a total, or one year's worth?** It's taken as the total since the table's first year, as a surveyed benchmark gives it.
- **Does each aquifer have its own water level?** The spec has one level for each year, so a scenario's level applies to the whole borehole.

## Rules that must always hold
1. The layers' millimeters add up exactly to the surface's, on the screen and in the saved account.
2. Permanent compaction never comes back, however far the water returns.
3. Only clay compacts permanently, and only under a load that it has never borne before.
4. Clay lags behind the water, as consolidation theory says it should.
5. A year without a measurement has no say in how well a scenario fits.
6. The results that I see are always those of the tables that I see.
7. What I've typed isn't lost, and a file that can't be read isn't overwritten.
