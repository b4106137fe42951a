# Reviews

## 2027-01-09, after replanting was added

### Bug: a straight path between two patches of forest is walled along its whole length
Use the example's species.csv and parish.json, a 15 m Weira in each forest square whose line and column
add up to an even number, and this site.txt. It's a church grove and a burial grove, with a path between
them across 100 m of open pasture:

    .fffff....................fffff.
    .fffff....................fffff.
    .ffC========================+ff.
    .ff=ff....................fffff.
    .ffEff....................fffff.
    ...=............................

**The right answer** for the plan `wall`, which has no setback, is a wall around each grove, 185 m in all,
with a gate where the path meets each. NOTES.md says "A forest that's in separate patches gets a wall around
each", and "Each patch is sheltered by its own wall alone". The program gives just that if the path has a
bend in it: put `.` at line 3, column 16, and `=` at line 2, columns 15 to 17.

**What it did,** with no warning, was to join the groves in one wall of 385 m, which runs down both sides of
the path and cuts the pasture between them in two. `map FOLDER wall --year 2` shows it, and `sheet` sends the
volunteers to build it. Over 100 runs, `compare` gives 1,064 workdays, against 511 with the bend.

**It's worse if public ground lies beside the path.** Draw `G` on line 4, columns 11 to 22, which is 20 m
clear of either grove. `compare --runs 100` then says that the wall replaces 1% of the old trees, for 909
workdays, and names an opening of "60 m at line 3, column 11", out in the pasture. With a bend in the path
(`.` at line 3, column 9, and `=` at line 2, columns 8 to 10), it's 78% for 502 workdays, and no opening.
So the parish would be told that a wall is useless, when it would save most of the canopy.

### For the owner to decide
These follow README.md or NOTES.md, or the files' format, but could hurt a user.
- **One year without seedlings ends replanting for the squares that were waiting.** Four seedlings that die
  every year are replaced every year while they're offered. With no offer in year 2 alone, none is ever
  replaced again, and no output says that a loss was passed over. This is NOTES.md's first question.
- **A target stops some replacements that the ticket asks for.** With one old tree and a target of 1, a loss
  isn't replaced if another young tree has just reached 2 m. With no target, it is. This is the second question.
- **A setback reaches across a field.** With a field 10 m wide beside the forest and `setback_m` at 15, the
  5 m strip of treeless pasture beyond the field got a wall and a gate of its own. That was 55 m of a 240 m wall.
- **Ditto marks can drop trees from the survey.** In a hand-typed `notes` column of the example's trees.csv,
  a lone `"` on lines 5 and 92 makes one cell of all that's between, as CSV has it. `compare` then goes on with
  101 old trees, not 179. A file that a spreadsheet saved is safe.
- **A plan that can never plant isn't pointed out.** With `"species": ["Warka"]`, which is never offered,
  `wall-plant` is ranked with the same figures as `wall`. The only sign in the ranking is 0 under Planted.

### What else was tried, with no bug found
- 1,500 random parishes through every command, four in five with `replant`. The ledger added up, and work
  stayed within the offer and off public ground. `sheet` (years 1 to 15), `needs` and `compare` agreed with the
  books. Each of some 7,700 replacements after `to_year` had the species last planted in its square.
- About 80 odd or damaged files: cut short, doubled, with a BOM, CRLF or UTF-16, with stray or repeated columns
  and keys, with numbers at and past their limits, and with `replant` of each JSON type. None caused a panic.
- Names in Amharic, or with commas, quotes, HTML or a leading `=`; a linked folder; extreme seeds and runs.
- 1,000 seedlings a tree, a `light_need` of 0, and a 400 ha map with replanting. One run of that map took 14 s
  with a setback of 15 m, and 27 s with one of 500 m.
- The report was read as HTML, and not seen in a browser.
