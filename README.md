# Church Forest Renewal

Many Ethiopian Orthodox churches are surrounded by old forest, where livestock may leave few young trees to
follow the old ones. This program helps a parish and its forester decide what to do about that. It grows their
forest tree by tree for a century, and compares plans for walls, planting and watering by whether young trees
replace the old canopy.

## Comparing plans
The folder `example/` describes an invented parish, with invented figures. From the top of this project, build
the program and compare that parish's plans:

    stet build
    tmp/main compare example

The comparison begins:

    Plan              Old trees replaced  Worst to best  Canopy ha  Planted  Workdays
    wide-wall                        98%     96% to 99%       2.14      689      3384
    wall-heirs                       96%     91% to 98%       1.61      611      1616
    wall-plant                       88%     80% to 98%       1.58      733      1639
    wall-plant-water                 86%     82% to 93%       1.57      595      2844
    wall                             85%     78% to 91%       1.59        0      1507
    plant                            50%     44% to 55%       1.02     1380      1829
    no-action                        29%     22% to 36%       0.89        0         0

An **old tree** was an adult at the survey. A **successor** wasn't, and is a living adult in year 100.
An old tree is **replaced** only by a successor of its own species, one for one, so planting that
crowds out another species can lower a plan's score. Doing nothing is always compared, as `no-action`.

Chance matters, so the figures are the averages of 20 runs of each plan. The comparison goes on to name every
species, surveyed or to be planted, that has no successor in one or more of those runs.

## Describing your own forest
Copy `example/`, and edit its four files: site.txt, trees.csv, species.csv and parish.json.

**site.txt** is a map with north at the top, and a character for each square of 5 m by 5 m:

| | | | |
|-|-|-|-|
| `f` forest | `.` pasture | `x` field, never planted | `C` church |
| `=` path | `E` entrance to the forest | `+` grave | `G` gathering place |

Draw a path from each entrance to the edge of the map, so that a wall knows where to leave a gate. Join every
path side to side, and not corner to corner. Draw an inner gate or a church door as path, and draw the way on
to the church if it leaves the forest. Paths, entrances, gathering places, graves and the church are all
**public ground**.

**trees.csv** has a row for each tree. It gives the tree's `species`, its `east_m` and `south_m` from the map's
north-west corner, its `height_m`, and its `age` if that's known. A missing age is estimated from the height,
and other columns are ignored.

    species,east_m,south_m,height_m,age
    Bisana,99,37,15,50
    Bisana,77,38,2.1,

**species.csv** has a row for each species:

| Column | Meaning |
|-|-|
| `name` | as it's spelled in the other files |
| `adult_m` | the height at which it joins the canopy and bears seed, at least 2 |
| `max_m`, `crown_m` | its full height, and its crown's width at that height |
| `growth_cm` | a seedling's yearly growth in full light |
| `lifespan` | the age by which about two thirds have died of old age |
| `seedlings`, `spread_m` | how many sprout from one adult in a good year, given shelter, and how far away on average |
| `light_need` | the percentage of daylight below which it starts to die of shade |
| `drought_tolerance`, `palatability` | from 0 to 100: how well it bears drought, and how much livestock like it. Livestock kill half as many seedlings at a palatability of 0 as at 100, since they trample what they don't eat |

**parish.json** has the grazing, the work that volunteers offer, and the plans to compare:

| Field | Meaning |
|-|-|
| `grazing_percent` | how many seedlings in 100 livestock kill each year on open pasture, for a species of palatability 100 |
| `dry_year_percent` | how many years in 100 are dry (20 by default) |
| `wall_life_years` | how long a stretch of wall stands, on average, before it needs rebuilding (40) |
| `workdays_for` | the cost of a `wall_metre`, of `planting` a seedling, and of `watering` one for a year |
| `offers` | the `workdays` and `seedlings` offered in *each* year, `from_year` to `to_year`. Periods can't overlap, and nothing is carried over |
| `plans` | each has a `name`, and may have a `wall` and a `planting` |
| `wall` | `setback_m` takes in the pasture within that distance of the forest (0), and `from_year` is when building starts (1) |
| `planting` | `zone` is `gaps` for anywhere in the forest, or `edge` for the forest within 15 m of pasture, a field or the map's edge, and any pasture inside the wall. A clearing counts as pasture. Optional: `species` (all that are offered), `from_year` (1), `to_year` (100), `watering_years` (0), `heirs_per_old_tree` (no target) and `replant` (`false`) |

## The other commands
    tmp/main report example > tmp/plans.html # the comparison as a web page, with maps of the future canopy
    tmp/main map example wall --year 50      # one plan's canopy, in the terminal
    tmp/main ledger example wall-plant       # each species' tree counts, year by year, as CSV
    tmp/main work example wall-plant         # each year's work beside the offer, as CSV
    tmp/main needs example wall-heirs        # what keeps each species from its target, as CSV
    tmp/main sheet example wall-heirs        # one year's jobs and where each is, as CSV

`compare` and `report` average 20 runs of each plan, or as many as `--runs N` asks for. The other commands
follow one run, which `--run N` chooses. The same `--seed N` always gives the same results.

The exit code is 1 for a mistake in a file or a plan's name, 2 for a bad option or a file that can't be read,
and 3 if the output can't be written. A pipe that's closed early ends the program quietly, with 141.

## Limits to know about
- A wall that's never finished looks useless in `compare`, since a wall does little until it's nearly whole.
  The column `wall_missing_m` in `work` shows whether that's the reason.
- A setback reaches across a narrow field, and walls the pasture beyond it.
- A plan whose species are never offered plants nothing. The only sign in the ranking is a 0 under Planted.
- `map` leaves out a wall that runs along public ground, and may draw a gate at an inner corner as wall.
  `sheet` is exact, so build from that.
- An entrance whose path touches only a small wayside patch of forest gets its gate there, and none in the
  main wall. Draw its path on to the main forest to give it one.
- The rates of death and seed fall, in src/nature.stet, are assumptions, and aren't fitted to field data. Use the
  results to compare plans, and not as a forecast.

## Planting to a target
Give a planting `heirs_per_old_tree`, a whole number from 1 to 100, to plant what the old canopy lacks. The
example's `wall-heirs` is a wall, with gaps planted to 3 heirs per old tree.

A species' **heirs** are its living trees that aren't old, and either were planted or are at least 2 m
tall. A seedling counts as soon as it's planted. Its **target** is `heirs_per_old_tree` times its old trees
at the survey, even after they die.

Squares are taken as under any plan: the brightest and most sheltered first, and only vacant ones with a
quarter of the daylight. A species **suits** a square if it's in the plan, in stock, below its target, and
the daylight on the ground there is at least its `light_need`. Of those that suit, the square gets the one
with the fewest heirs per old tree, or in a tie, the first in species.csv. If none suits, it's passed over.
A species with no old trees isn't planted, so it's named as having no successors only if it was surveyed.

`needs FOLDER PLAN` says what holds each species back. It has a row for each of the plan's species that has
old trees, offered or not, in each year from the planting's `from_year` to its `to_year`. A plan with no
target exits with 1. These are some of the example's rows:

    year,species,target,heirs,planted,short,lacks
    1,Tid,123,2,0,121,workdays
    11,Tikur Inchet,30,33,0,0,
    11,Wanza,36,24,0,12,room
    11,Warka,9,0,0,9,seedlings

`heirs` is counted before that year's planting, and `short` is how far below its target the species is
afterwards, or 0. If it's short, `lacks` is the first of these that's true after the planting:

| `lacks` | Meaning |
|-|-|
| `seedlings` | none of that species is left from the year's offer. The example is never offered any Warka |
| `workdays` | those left can't pay for another seedling, with its watering if the plan waters |
| `room` | no square that's left suits it |

## Replacing the seedlings that die
Give a planting `"replant": true` to plant for a few years, and then go round each year replacing what died:

    { "name": "tend", "wall": {}, "planting": { "zone": "gaps", "to_year": 5, "replant": true } }

A **loss** is a seedling that the plan planted, and that died of any cause while under 2 m. A wild or
surveyed one isn't a loss. The next year, volunteers replace each loss with a seedling of the same species,
in the same square. They take the losses in reading order, after the walling and watering, and before any
new planting. Replacing goes on after `to_year`, though new planting and the rows of `needs` stop then.

They pass over a loss if:
- its square now has a tree of 2 m or more, or under a quarter of the daylight
- that year's offer has no seedling of its species left, or too few workdays. So offer both for the years
  after `to_year` too
- the plan has a target, and the species has reached it, or the square has less than its `light_need`

A loss that's passed over is forgotten, and its square is left to ordinary planting.

A replacement is a planted seedling like any other. It costs the same, gets its own `watering_years`, and
counts among its species' young trees and heirs at once. If it becomes a loss, it's replaced in its turn.
Every command counts it as planted, and `sheet` lists it as `plant`.

## A sheet for the field
`sheet FOLDER PLAN --year N` lists one year's jobs under any plan. The year is from 1 to 100, and 1 by
default. These are some of the rows for `wall-heirs` in year 4:

    job,line,column,east_m,south_m,side,species
    gate,20,10,47.5,97.5,west,
    wall,9,23,112.5,42.5,north,
    plant,9,18,87.5,42.5,,Tid

| `job` | A row for |
|-|-|
| `gate` | every gate in the wall's line, to be left open, but only in a year when a section is built or mended |
| `wall` | each 5 m section that's built or mended |
| `plant` | each seedling that's planted |
| `water` | each tree that's watered, including those just planted |

`line` and `column` give the square in site.txt, counted from 1, and `east_m` and `south_m` give its centre.
A gate or a wall has the square just inside it, and the `side` of that square that it's on. The jobs come
in the order above, each in reading order, and then north, east, south and west. A year without work has
only the heading.

`needs` and `sheet` follow the same run as `ledger` and `work`.

### A sheet for a later year
Later years' sheets depend on luck. Which seedlings die, which trees fall and where the wall crumbles will all
differ in the real forest. So once the wall stands, make each year's sheet from a new survey:

1. Copy your folder, and put the new survey in its trees.csv.
2. In the plan, start the wall in year 2, by giving its `wall` a `"from_year": 2`. The program always begins
   with no wall, and would otherwise spend year 1 building the one that you already have. Leave the wall in
   the plan, so that its gateways are kept clear. The planting should start in year 1.
3. Make this year's offer the offer for year 1, less any workdays that you need for mending the wall.
4. Run `sheet` for year 1.

That sheet lists no walling, so find the breaches on the ground. It takes every tree as surveyed, and not as
planted. So allow for earlier plantings that are still under 2 m, which it neither waters nor counts as heirs.
Nor does it know of any that died, so it lists no replacements.

## Where a wall and its gates go
A wall has gates for entrances and their paths, for public ground that crosses it, and otherwise only so that
no patch of forest is shut in.

**One wall, or a wall for each grove?** A wall takes in any straight strip of public ground, along a line or
a column, that has forest at both ends, as a road or a gathering place that parts a forest has. But it leaves
out a strip that's a path across open country: one that's more than three times as long as the public ground
is wide, at some point with no forest on either side. Each grove then has its own wall, with a gate where the
path goes in. Draw it at least one square into each grove, since a path that stops at the forest's edge may
get no gate unless it comes from an entrance.

The rule's limit is that it goes by shape alone. A path that's 5 m wide and 15 m from forest to forest still
joins two groves in one wall. So does a gathering place that's 35 m wide and 100 m from forest to forest,
while one that's 30 m wide gives them a wall each.

**Each entrance has its own way in,** however the roads are joined. A square of road outside the wall, or of
other public ground there, belongs to the entrance with the shortest walk to it along those roads, or in a
tie, to the first in reading order. An entrance's walk is counted from its nearest step outside the wall, so
one that's inside starts at its nearest gate. Its paths end where another's stretch begins, and get a gate
where they come up to the wall. If they never do, an entrance that stands back gets a gate in the section
that's nearest to it.

**Wide openings let livestock in.** Each gate is 5 m wide, and an **opening** is an unbroken stretch of them around one patch, corners
included. One of up to 20 m lets in no more livestock than a single gate. Each further 5 m counts against
that patch's shelter as a section of wall that's always missing, though nobody builds or pays for it, and
it isn't in `wall_missing_m` or the wall's length. `compare` ends by naming each opening over 20 m, with
its whole width and the first square just inside it, and `report` gives the same in that plan's section:

    Openings too wide for a gate, which let livestock in
    wide-wall: 135 m at line 10, column 8

## Three slips that are refused
Gates are found only along squares that are joined side to side. So, under any plan, a map is refused if two
`=` squares touch at a corner, where neither of the other two squares is public ground and at least one is
pasture or field. The first such step is named, by the line and column of its upper `=`. A step between two
forest squares is accepted, but no gate is found by way of it.

If trees.csv has no `age` column, a heading is refused, by name, if it has `age` in it, in capitals or not, with
no letter from a to z just before or after. So `age_years` and `Age (yrs)` are refused, while `village` and
`damage` are ignored.

In either CSV file, a cell may hold a line break or a comma, but one with both is refused, with the line
where its row begins. That's what stray quotation marks make: two ditto marks (`"`) would turn all the rows
between them into one cell.

## What a year does
Volunteers build or mend the wall, then water, then replace last year's losses if the plan replants, and
then plant, while the workdays last. Taller crowns shade shorter ones. Seedlings under 2 m die of
grazing, drought and shade, and larger trees of shade, wind and age. A falling adult crushes young trees
and leaves a bright gap. Adults scatter seed. Grazing, drought and wind are all harsher where the canopy
around is open, so the edge moves inward as a forest thins.

A seedling's yearly chance of being killed by livestock is the grazing on its square, after any wall,
times (0.6 + 0.4 × exposure), times (0.5 + palatability / 200). Exposure runs from 0 under closed canopy
to 1 in the open.

## What's proved, and what's tested
A rule that's proved has been checked by the compiler for every input, while one that's tested has been tried
on examples and on random parishes. `stet prove` checks the proofs, and `stet test --scripts` runs the tests.

The proofs hold for any map, offer and plan once they've been read, in any run that finishes. They stop
at the figures that are handed over to be printed or drawn. Each year has a **record** of its work and its
tree counts, from which `ledger`, `work` and `sheet` are printed.

**The ground.** These are proved:
- Seedlings are planted only on forest or pasture, so never on a path, a grave or a gathering place. Wild
  ones come up only on forest or pasture too.
- Nothing is planted in a square that shares a side with an entrance, or on either side of a gate in the
  plan's wall.
- No section of a wall runs along a side of an entrance, runs between two squares of public ground (path,
  gathering place, grave or church), or closes one off at the edge of the map. So a way that's drawn on
  public ground, side to side, stays open.

Where the wall runs, and so how long it is, is only tested. So is that it goes all the way round and shuts
nothing in, and that each entrance has a way from outside and its own way in, on its own stretch of road.
Finding the wide openings, naming them, and the shelter that they cost are only tested too.

**The trees.** These are proved:
- A year's work leaves every living tree as it was, and adds just the seedlings in that year's record.
  Only nature then changes them.
- For each species, the living trees at the start of a year, plus those seeded and planted, less those that
  died, are the living trees at its end. The first year starts from the survey, and each later one from
  what the last left.
- Of two seedlings in the same surroundings, the one that livestock like more is at more risk from them.
  That's for palatabilities at least a millionth apart, a grazing of one in a million or more, and an
  exposure from 0 to 1.

Growth, seed fall, and which trees die and of what are only tested. So are the daylight, grazing and exposure
on a square, the size of the risk from livestock, and what a wall or water does for a tree.

**The work.** These are proved:
- A year's planting uses no more seedlings of a species than were offered for that year. Its walling,
  watering and planting together cost no more workdays than were offered.
- No offer is spent twice: each year comes once, no year has two offers, and no two species share a name.
- The work that's done is the work that's paid for. The wall starts unbuilt, and gains exactly the
  sections in each year's record. The trees that count as watered are exactly those in the record, and
  each is a different planted seedling under 2 m.
- Planting to a target never takes a species past it, and puts no seedling where the daylight on the ground
  is below its `light_need`.
- A replacement keeps every rule here for planting. It has the species and the square of a planted seedling
  that died under 2 m the year before. No other seedling is planted in that square that year, and the
  square has no living planted tree, and no tree of 2 m or more.
- Only a plan that replants replaces anything. Before a planting's `from_year` and after its `to_year`,
  nothing but replacements is planted.
- The jobs for a year's sheet are just the walling, planting and watering in its record, each at its own
  square. The gates are all listed if there's walling, and otherwise none is.

These rules limit the work, and a program that did no work would keep them all. So these are only tested:
- that volunteers do all the work that they can, in the right order. That includes planting on toward a
  target, and replacing every loss that should be replaced
- that planting keeps to the plan's `zone` and `species`, walling to its `from_year`, and watering to its
  `watering_years`
- which square and species each new seedling gets, that its square is vacant, and that no seedling, new or
  a replacement, goes in under a quarter of the daylight
- all that `needs` says, and that a sheet has the right year, order and compass sides

**The comparison.** These are proved:
- Every plan is compared, over the same numbered runs. A run's seedlings and workdays are the sums of
  its hundred yearly records, and its successors and replaced trees are counted as defined above.
- No plan is ranked below one that replaces fewer old trees, or as many for more workdays.
- A surveyed species is named as having no successors exactly when some run left it none, with the number
  of such runs. So is an unsurveyed one that the plan is to plant, though finding those is only tested.
- The run that the report grows for a plan's maps is a middle one: no more than half of the plan's runs
  did worse, and no more than half did better.

**The rest is only tested.** That covers reading the files, including what's refused, that no row is swallowed
by another, and which surveyed trees count as old. It covers looking up a square's ground on the map, the
canopy's area, the averages, and passing each year on to the books and maps. It also covers all that's printed
or drawn, including that the comparison's totals agree with the printed books. Checksums of the example's books
and maps test that a seed's results stay the same.

Indexes and arithmetic that the compiler couldn't prove safe are checked as the program runs. It isn't proved
that the program never stops on one, though tests try damaged files and the most extreme figures.
