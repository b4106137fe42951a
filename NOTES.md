# Notes

## Open questions about the spec
- The spec gives no figures for shade, drought, grazing or wind. The ones used here are plausible for
  dry highland forest, but aren't fitted to field data. A forester should look them over.
- The spec doesn't say what a successor is. Here it's a tree that wasn't yet an adult at the survey,
  and is a living adult in year 100.

## Rules that must always hold
1. Nothing is planted on a path, a grave or a gathering place.
2. No wall or planted tree blocks an entrance.
3. No plan removes a living tree.
4. For each species, every year, the trees at the start plus those seeded and planted, less those that
   died, are exactly the trees at the end.
5. No year's planting uses more seedlings of a species than the parish offered for that year.
6. No year's walling, watering and planting together use more workdays than the parish offered.
7. A species that's left with no successors is named.
