# Reviews

## 2027-01-09, after replanting was added

### Bug: a straight path between two patches of forest is walled along its whole length
Use the example's species.csv and parish.json, a 15 m Weira in each forest square whose line and column
add up to an even number, and this site.txt. It's a church grove and a burial grove, with a path between
them across 100 m of open pasture:

    .fffff....................fffff.
    .fffff....................fffff.
    .ffC========================+ff.
    .ff=ff....................fffff.
    .ffEff....................fffff.
    ...=............................

**The right answer** for the plan `wall`, which has no setback, is a wall around each grove, 185 m in all,
with a gate where the path meets each. NOTES.md says "A forest that's in separate patches gets a wall around
each", and "Each patch is sheltered by its own wall alone". The program gives just that if the path has a
bend in it: put `.` at line 3, column 16, and `=` at line 2, columns 15 to 17.

**What it did,** with no warning, was to join the groves in one wall of 385 m, which runs down both sides of
the path and cuts the pasture between them in two. `map FOLDER wall --year 2` shows it, and `sheet` sends the
volunteers to build it. Over 100 runs, `compare` gives 1,064 workdays, against 511 with the bend.

**It's worse if public ground lies beside the path.** Draw `G` on line 4, columns 11 to 22, which is 20 m
clear of either grove. `compare --runs 100` then says that the wall replaces 1% of the old trees, for 909
workdays, and names an opening of "60 m at line 3, column 11", out in the pasture. With a bend in the path
(`.` at line 3, column 9, and `=` at line 2, columns 8 to 10), it's 78% for 502 workdays, and no opening.
So the parish would be told that a wall is useless, when it would save most of the canopy.

### For the owner to decide
These follow README.md or NOTES.md, or the files' format, but could hurt a user.
- **One year without seedlings ends replanting for the squares that were waiting.** Four seedlings that die
  every year are replaced every year while they're offered. With no offer in year 2 alone, none is ever
  replaced again, and no output says that a loss was passed over. This is NOTES.md's first question.
- **A target stops some replacements that the ticket asks for.** With one old tree and a target of 1, a loss
  isn't replaced if another young tree has just reached 2 m. With no target, it is. This is the second question.
- **A setback reaches across a field.** With a field 10 m wide beside the forest and `setback_m` at 15, the
  5 m strip of treeless pasture beyond the field got a wall and a gate of its own. That was 55 m of a 240 m wall.
- **Ditto marks can drop trees from the survey.** In a hand-typed `notes` column of the example's trees.csv,
  a lone `"` on lines 5 and 92 makes one cell of all that's between, as CSV has it. `compare` then goes on with
  101 old trees, not 179. A file that a spreadsheet saved is safe.
- **A plan that can never plant isn't pointed out.** With `"species": ["Warka"]`, which is never offered,
  `wall-plant` is ranked with the same figures as `wall`. The only sign in the ranking is 0 under Planted.

### What else was tried, with no bug found
- 1,500 random parishes through every command, four in five with `replant`. The ledger added up, and work
  stayed within the offer and off public ground. `sheet` (years 1 to 15), `needs` and `compare` agreed with the
  books. Each of some 7,700 replacements after `to_year` had the species last planted in its square.
- About 80 odd or damaged files: cut short, doubled, with a BOM, CRLF or UTF-16, with stray or repeated columns
  and keys, with numbers at and past their limits, and with `replant` of each JSON type. None caused a panic.
- Names in Amharic, or with commas, quotes, HTML or a leading `=`; a linked folder; extreme seeds and runs.
- 1,000 seedlings a tree, a `light_need` of 0, and a 400 ha map with replanting. One run of that map took 14 s
  with a setback of 15 m, and 27 s with one of 500 m.
- The report was read as HTML, and not seen in a browser.

## 2027-01-09, a second look at the same code

### Bug: an entrance loses its gate when its road joins another entrance's road
Copy the example. In site.txt, give it a third entrance, which stands back from the forest: begin line 28 with
`======E`. Then join its road to the west entrance's, out at the map's edge: put `=` in column 1 of lines 21 to 27.
Look at the `gate` rows of `sheet FOLDER PLAN`.

**The right answer** is a gate in front of the new entrance. SPEC.md says that no plan blocks an entrance, and
wall.tests says that one that stands back "doesn't have to share another entrance's gate". The program gives that
gate until the roads are joined: at line 28, column 10 for `wide-wall`, and at line 26, column 12 for `wall`.
A lane that's 30 m behind an entrance, and touches no wall, shouldn't change that.

**What it did,** with no warning:
- `wide-wall` gives the entrance no gate at all, and the sheets have the volunteers wall that very side. Whoever
  walks in by it has to turn back, and go round to the west entrance.
- `wall` also builds across the way in. It puts the third gate at line 19, column 9, right beside the west
  entrance's own gate, and 45 m from the entrance that it's for.

**It happens even when a road is drawn right up to the forest.** Use the example's species.csv and parish.json,
any old tree, and this site.txt. Under `wall`, the west entrance's 10 m road ends at a blank wall (line 7 and
line 8, column 7), and the only gate is the north one. Put `.` at line 2, column 9, and the road gets its gate.

    .........=....
    .=========....
    .=.......=....
    .=....fff=fff.
    .=....fffEfff.
    .=....ffCCCff.
    ===E==ffCCCff.
    ======fffffff.
    ..............

NOTES.md's "unless it already leads in" can be read to allow all this, but only by counting a way out of one
entrance and in by another as leading in. Rule 2 would then hold for any entrance on a shared road, however it's
walled off.

### For the owner to decide
- **README.md's advice for a later year's sheet leaves no jobs on it.** It says to survey again, take year 1 of a
  new sheet, and cross off the sections that stand. But year 1 of `wall-heirs` spends all its workdays on the 45
  northernmost sections, whatever the survey. So it lists no planting, and no breach south of line 16, where the
  same plan's year 11 has 12 seedlings. It also spends year 1's offer, 180 workdays, when year 11's is 50.
- **A way to the church with one corner-to-corner step is walled across.** On this map, `wall` builds across the
  path at line 3, column 11. Such a step is refused on an entrance's road to the map's edge, but here nothing is
  said, and README.md asks for "side to side" only of that road.

      .ffff.....fffff.
      =E====....fffff.
      .ffff.====ffCff.
      ..........ffEff.
      ............=...

- **`map` can hide a gate, and leave out a wall.** Where a road runs along the forest, that whole side is drawn as
  open, though it's walled. And a gate at an inner corner is drawn as `#`, so a church can look shut in. Some gate
  was hidden in 234 of 1,368 random maps. `sheet` and the report's maps have both right.
- **An age column under another name is ignored.** Head the example's `age_years`, and every age is estimated,
  with no remark. Over 100 runs, `no-action` then keeps 1.12 ha of canopy, not 0.86, and `wall-heirs` replaces 90%
  of the old trees, not 95%.
- **A wall that's never finished isn't pointed out.** With 10 workdays in each of the example's offers, `wall`
  never has less than 130 m missing in run 1. `compare` gives it 29%, against 28% for `no-action`, which reads as
  if walls don't help. With 20 workdays it's about 84%. The cause shows only in `work` and the maps.

### What else was tried, with no bug found
- 1,368 random maps with winding roads, fields, graves and setbacks up to 15 m, checked by a separate script. All
  the forest was walled, nothing was shut in, and nothing was planted in a gateway or on pasture outside the wall.
  The report's drawn wall, its length and its wide openings all agreed with `sheet`.
- Changing one figure at a time, from one extreme to the other: grazing, dry years, the wall's life and workdays.
- About 45 odd cells, rows and numbers, such as decimal commas, short rows, semicolons, bare CRs, `nan` and
  thousandths of a workday. Each was read as written, or refused.
- 63 pairs of seed and run all had different weather, and one core gave the same comparison as four. A full or
  closed output exits with 3.
- A report on 28 ha, with 30,000 trees of 150 species, took 40 s and came to 28 MB.
- The report has still not been seen in a browser, since there was none to use.
