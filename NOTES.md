# Notes

## Rules that must always hold
1. Nothing is planted on a path, a grave or a gathering place, or in a gateway.
2. No wall or planted tree blocks an entrance. However the roads are joined, each entrance leads inside the
   wall by a way that's its own by README.md's rule, and not by going back out and in at another's gate.
   No wall cuts a way that's drawn on public ground, side to side, or shuts in any ground without a gate.
3. No plan removes a living tree.
4. For each species, every year, the trees at the start plus those seeded and planted, less those that
   died, are exactly the trees at the end.
5. No year's work uses more seedlings of a species, or more workdays in all, than the parish offered for
   that year.
6. A species that's left with no successors is named, if it was surveyed or the plan sets out to plant it.
7. The walling, watering and planting that are done are exactly those that the year's books pay for and its
   sheet lists. The comparison's totals are those of the runs' books.
8. A wall with an opening over 20 m never shelters its patch as well as a whole one does, and every
   such opening is named.
9. Wherever livestock graze, a seedling that they like more is at more risk than one that they like
   less, all else being equal.
10. Planting to a target never takes a species past it, or puts a seedling in less light than it needs.
    That goes for its replacements too.
11. A replacement is of the species that died, in the square where it died, and no loss gets two.
12. No row of the survey is swallowed by another row's cell.

## Other rules that a user would notice
- A square is vacant if it has no planted tree, and no tree of 2 m or more. It gets one seedling at most.
- With no target, each new seedling is of the species with the fewest trees that aren't old, among
  those in stock.
- A target limits only planting. Wild trees that reach 2 m may take a species past it.
- Neither `heirs_per_old_tree` nor `replant` can be `null`. A plan with no target leaves the first out.
- A seedling that dies is judged by its height before that year's growth, so one that's crushed in the year
  that it would have reached 2 m is a loss.
- A plan that waters plants only what it can water that year. When workdays are short, the youngest are
  watered first, and watering stops once a tree reaches 2 m.
- A wall runs along the sides of squares, in sections of 5 m, so a curved one is costed as a staircase.
  Gates cost nothing. A forest that's in separate patches gets a wall around each.
- A path across a bay of pasture in one forest is judged by the same rule as a path between two groves.
- Each of an entrance's own paths gets a gate into each patch whose wall it comes up to, at the nearest
  place, unless it already leads in there. A road that no entrance can walk to without going inside the
  wall serves every entrance whose paths reach it.
- Two entrances share a gate if the section that's nearest to one is where the other goes in.
- A map isn't refused for having a patch that no entrance leads into. A patch that would have no gate gets
  one on a path if one meets it, and as near an entrance as it can be. Otherwise a path that ends at the
  forest's edge with no entrance gets no gate.
- A whole wall stops 92% of the grazing inside it. One with a tenth missing stops under half of that.
  Each patch is sheltered by its own wall alone. Sections are built and mended from north to south.
- Two patches that touch at a corner have separate openings, even where their gates meet.
- A wide opening is named from the wall's line, even if the workdays never let that wall be built.
- Wild seedlings come up only on forest and pasture, at most four to a square. Surveyed trees may stand
  on any ground.
- Trees of exactly the same height don't shade each other.
- The land beyond the map is taken to be treeless, and seed that falls there is lost.
- Every plan meets the same dry years in the same run.
- Under a plan with no target, a species that wasn't surveyed can be named as having no successors only if
  the plan includes it, and is offered some in its planting years. That's so even if the workdays or the
  room run out first.
- A sheet lists a seedling that's planted or watered that year even if it dies before the year ends.
- Plans that replace the same share of the old trees are ranked by fewer workdays.
- The report maps each plan's middle run, or the worse of the two middle ones.
- A control character in a name is printed as U+FFFD, though a line break is kept in CSV and the report.
- The terminal map draws a wall on the squares just outside it.
- A survey with no adult tree is refused, since there's no old canopy to replace.
- Figures that no tree could have are refused as being in the wrong unit: heights and crowns over 150 m,
  ages over 10,000, growth outside 1 to 1,000 cm, over 1,000 seedlings a year, a spread over 10 km, and
  a job that costs over 1,000 workdays.
