// These tests run the real main on a simulated machine, with a parish in the folder "p".
import csv
import server/scenarios { CommandResult, run_command, write_file }
import ./folders { Folder, bare, offer, quiet_json, strip, tended, trees_header, walled }
import ./parish { Offer, Plan, Planting, Walling }
import ./samples

fn with_folder(folder: Folder, scene: fn()) {
  scenarios.run(main, autostart: false, files: [("p/site.txt", "")], () => {
    folder.write()
    scene()
  })
}

fn with_sample(scene: fn()) { with_folder(Folder {}, scene) }

fn printed_rows(arguments: Str) -> List<List<Text>> {
  outcome = run_command(arguments)
  expect outcome.exit_code == 0 and outcome.stderr == ""
  outcome.stdout.lines().map(line => line.split(',').map(cell => Text(cell)))
}

fn number(cell: Str) -> Int { cell.to_int() else panic("{cell} isn't a number") }

test "the printed ledger adds up, from the survey to year 100" with scenarios {
  with_sample(() => {
    rows = printed_rows("ledger p all")
    expect rows.size == 201
    expect rows[0].join(",")
      == "year,species,start,seeded,planted,died_grazing,died_drought,"
        + "died_shade,died_crushing,died_wind,died_age,end"

    var living = [3, 2]
    for at, row in rows[1..] {
      expect number(row[0]) == at / 2 + 1 and row[1] == ["weira", "bisana"][at % 2]
      expect number(row[2]) == living[at % 2]
      living[at % 2] += row[3..5].sum(cell => number(cell)) - row[5..11].sum(cell => number(cell))
      expect number(row[11]) == living[at % 2]
    }
  })
}

test "the work diary shows each year's jobs beside the offer" with scenarios {
  with_sample(() => {
    rows = printed_rows("work p all")
    expect rows.size == 101
    expect rows[0].join(",")
      == "year,weather,wall_built_m,wall_missing_m,watered,planted,workdays,workdays_offered"
    expect rows[1][2..].join(",") == "60,85,0,0,30.00,30.00"
    expect printed_rows("work p plant")[1][2..].join(",") == "0,0,0,4,1.00,30.00"
  })
}

// The cells of the row of the comparison's first table that's for this plan.
fn compared(arguments: Str, plan: Str) -> List<Text> {
  row = run_command("compare {arguments}").stdout
      .lines()
      .first_where(line => line.starts_with("{plan} "))
    else panic("{plan} isn't in the comparison")
  row.words().map(word => Text(word))
}

test "the comparison's totals are the averages of the printed books" with scenarios {
  with_sample(() => {
    for plan in ["no-action", "plant", "all"] {
      var planted = 0, in_ledger = 0, hundredths = 0
      for run in 1..=3 {
        diary = printed_rows("work p {plan} --seed 7 --run {run}")[1..]
        planted += diary.sum(row => number(row[5]))
        hundredths += diary.sum(row => number(row[6].replace(".", "")))
        in_ledger += printed_rows("ledger p {plan} --seed 7 --run {run}")[1..]
          .sum(row => number(row[4]))
      }

      expect planted == in_ledger
      expect compared("p --seed 7 --runs 3", plan)[6..]
        == [(F64(planted) / 3.0).to_fixed(0), (F64(hundredths) / 300.0).to_fixed(0)]
    }
  })
}

test "every row of the work diary is paid for, from that year's offer" with scenarios {
  with_sample(() => {
    var missing_m = 145
    for at, row in printed_rows("work p all")[1..] {
      (built_m, watered, planted) = (number(row[2]), number(row[4]), number(row[5]))
      (spent, offered) = (number(row[6].replace(".", "")), number(row[7].replace(".", "")))
      expect number(row[0]) == at + 1 and offered == if at < 20 { 3000 } else { 1000 }
      expect spent == 50 * built_m + 50 * watered + 25 * planted and spent <= offered
      expect number(row[3]) >= missing_m - built_m
      missing_m = number(row[3])
    }
  })
}

test "the seed and the run choose the future" with scenarios {
  with_sample(() => {
    usual = printed_rows("ledger p all")
    expect printed_rows("ledger p all --seed 1 --run 1") == usual
    expect printed_rows("ledger p all --seed 2") != usual
    expect printed_rows("ledger p all --run 2") != usual
  })
}

test "a mistake exits with 1, and a bad option or a missing file with 2" with scenarios {
  with_sample(() => {
    expect run_command("ledger p fence") == CommandResult {
      exit_code: 1,
      stderr: "church-forest: there's no plan called \"fence\". The plans are no-action, plant, all\n",
    }

    expect run_command("ledger p all --run 0").exit_code == 2
    expect run_command("ledger q all") == CommandResult {
      exit_code: 2,
      stderr: "church-forest: \"q/site.txt\": no such file or folder\n",
    }

    write_file("p/trees.csv", "species,east_m,south_m,height_m\nweira,1,1,900")
    expect run_command("ledger p all") == CommandResult {
      exit_code: 1,
      stderr: "church-forest: trees.csv: line 2: height_m: must be above 0 and at most 150 metres\n",
    }
  })
}

test "compare ranks the plans, and names a species that has no successors" with scenarios {
  with_sample(() => {
    // Weira bears no seed, and livestock like bisana too well for any to last without a wall.
    species_csv = samples.species_csv.replace("300,3,", "300,0,").replace("70,10\n", "70,100\n")
    write_file("p/species.csv", species_csv)
    lines =
      run_command("compare p --runs 4").stdout.lines().map(line => line.words().list().join(" "))
    expect lines[0].starts_with("The survey has 4 old trees")
    expect lines[4].starts_with("all ") and lines[5].starts_with("no-action ")
    expect lines[9] == "Species Old trees all no-action plant"
    expect lines[10].starts_with("weira 3 ") and lines[10].ends_with(" 0.0 0.0")
    expect lines[14] == "all none" and lines[15].starts_with("no-action weira (4 of 4)")
  })
}

test "map draws the year that's asked for" with scenarios {
  with_sample(() => {
    today = run_command("map p all --year 0").stdout.cut_text("O old canopy").0
    expect today.contains("O") and not today.contains("N") and not today.contains("#")
    future = run_command("map p all").stdout.cut_text("O old canopy").0
    expect future.contains("N") and future.contains("#")
    expect run_command("map p all --year 101").exit_code == 2
  })
}

test "map and report follow the seed, the run and the year" with scenarios {
  with_sample(() => {
    sample = samples.small_study()
    layout = Layout.new(sample, sample.parish.plans[2])
    for year in [1, 2, 100] {
      grown = forest.grow(sample, layout, Luck { seed: 4, run: 3 }, year, (_, _) => {})
      expect run_command("map p all --seed 4 --run 3 --year {year}").stdout
        == text_map.draw(sample, layout, grown)
    }

    expect run_command("report p --seed 4 --runs 2").stdout
      == report.page(sample, outcome.compare(sample, 4, 2)).into_text()
  })
}

test "the report maps today and three future years of each plan, and escapes names" with scenarios {
  with_sample(() => {
    write_file("p/parish.json", samples.parish_json.replace(`"all"`, `"<all>"`))
    page = run_command("report p --runs 3").stdout
    expect page.count("<figure>") == 10 and page.count("<figcaption>Year 100") == 3
    expect page.contains("<h2>Plan: &lt;all&gt;</h2>") and not page.contains("<all>")
    expect page.contains("Its wall is 145 m long.")
    expect page.contains("in how many runs:</b> weira (")
  })
}

test "no command lets a name in the parish's files control the terminal" with scenarios {
  with_sample(() => {
    write_file("p/species.csv", samples.species_csv + "t\u{1b}[2Jid,8,16,10,80,60,4,15,45,70,10\n")
    for command in ["compare p --runs 1", "report p --runs 1", "ledger p all"] {
      printed = run_command(command).stdout
      expect printed.contains("[2Jid") and not printed.contains("\u{1b}")
    }
  })
}

// A forest of six rows, of which the first few have gathering ground to their west.
fn open_to_the_west(rows: Int) -> Text {
  pasture = "..........\n".repeat(2)
  pasture + "GGGfffff..\n".repeat(rows) + "...fffff..\n".repeat(6 - rows) + pasture
}

test "livestock kill what's planted behind a wall that's nearly all opening" with scenarios {
  ground = "GGGGGGGGGGGGGGGG\n"
  map = ground.repeat(5)
    + "GGGGGGfffffGGGGG\n".repeat(3)
    + ground.repeat(4)
    + "GGGGGGGG.GGGGGGG\n"
    + ground
  plan = Plan {
    name: "wide-wall",
    wall: Walling { setback_m: 25 },
    planting: Planting { zone: :gaps },
  }

  with_folder(bare(map, plan), () => {
    rows = printed_rows("ledger p wide-wall").map(row => row.join(","))
    expect rows[1] == "1,Tid,1,0,12,12,0,0,0,0,1,0"
    expect rows[2..] == List.filled_by(99, at => "{at + 2},Tid,0,0,0,0,0,0,0,0,0,0")
  })
}

test "nobody builds, pays for or misses any wall in a wide opening" with scenarios {
  with_folder(bare(open_to_the_west(6)), () => {
    rows = printed_rows("work p wide-wall").map(row => row.join(","))
    expect rows[1] == "1,normal,120,0,0,0,120.00,1000.00"
    expect rows[2..] == List.filled_by(99, at => "{at + 2},normal,0,0,0,0,0.00,0.00")
    expect run_command("report p --runs 1").stdout.contains("Its wall is 120 m long.")
  })
}

// What compare prints after the species with no successors.
fn after_the_losses(map: Str) -> Text {
  bare(map).write()
  outcome = run_command("compare p --runs 2")
  expect outcome.exit_code == 0 and outcome.stderr == ""
  outcome.stdout.split_text("Tid (2 of 2)\n").last() else panic("a split has a part")
}

const openings_heading = "\nOpenings too wide for a gate, which let livestock in\n"

test "compare ends by naming an opening over 20 m, and otherwise adds nothing" with scenarios {
  with_sample(() => {
    expect after_the_losses(open_to_the_west(4)) == ""
    expect after_the_losses(open_to_the_west(5))
      == openings_heading + "wide-wall: 25 m at line 3, column 3\n"

    bare(open_to_the_west(6)).write()
    expect run_command("compare p --runs 2").stdout == """
      The survey has 1 old tree, with 0.00 ha of canopy.
      These are the averages of 2 runs of each plan at year 100, with the best plan first.

      Plan       Old trees replaced  Worst to best  Canopy ha  Planted  Workdays
      no-action                  0%       0% to 0%       0.00        0         0
      wall                       0%       0% to 0%       0.00        0       105
      wide-wall                  0%       0% to 0%       0.00        0       120

      Successors: trees that have grown into adults since the survey
      Species  Old trees  no-action  wall  wide-wall
      Tid              1        0.0   0.0        0.0

      Species with no successors, and in how many runs
      no-action  Tid (2 of 2)
      wall       Tid (2 of 2)
      wide-wall  Tid (2 of 2)

      Openings too wide for a gate, which let livestock in
      wide-wall: 30 m at line 3, column 3

      """
  })
}

const open_at_both_ends = """
  GGGGG.......
  GGGGG.......
  GGffffffffGG
  GGffffffffGG
  ..ffffCfffGG
  ..ffffffffGG
  ..ffffffffGG
  ............
  ............
  """

test "an opening goes on round corners, and each of a plan's is named" with scenarios {
  with_sample(() => {
    expect after_the_losses(open_at_both_ends)
      == openings_heading
        + "wide-wall: 35 m at line 2, column 3\n"
        + "wide-wall: 25 m at line 3, column 11\n"
    expect after_the_losses("...............\n.fffffff.fffff.\n.fGGGGGf.fGGGf.\nGGGGGGGGGGGGGGG")
      == openings_heading
        + "wall: 25 m at line 3, column 3\n"
        + "wide-wall: 55 m at line 3, column 3\nwide-wall: 45 m at line 3, column 11\n"
  })
}

test "the report names a plan's wide openings in its own section" with scenarios {
  with_folder(bare(open_at_both_ends), () => {
    page = run_command("report p --runs 2").stdout
    section = page.split_text("<section>").first_where(part => part.contains("Plan: wide-wall<"))
    expect section?.contains(
      "<p><b>Openings too wide for a gate, which let livestock in:</b> "
        + "35 m at line 2, column 3; 25 m at line 3, column 11</p>"
    ) == true
    expect page.count("Openings") == 1
  })
}

test "a plan's name can't break the line that names its opening" with scenarios {
  plan = Plan { name: "wide\nwall", wall: Walling { setback_m: 5 } }
  with_folder(bare(open_to_the_west(6), plan), () => {
    expect run_command("compare p --runs 1").stdout
      .ends_with(openings_heading + "wide\u{fffd}wall: 30 m at line 3, column 3\n")
  })
}

test "a plan with a target neither plants nor names a species that wasn't surveyed" with scenarios {
  figures = "2,150,1,1,1,0,0,0,100,100"
  folder = Folder {
    site_txt: "fff\nfff\n",
    species_csv: "{samples.species_header}Tid,{figures}\nZigba,{figures}\n",
    trees_csv: trees_header + "Tid,2,2,2,50\n",
    parish_json: quiet_json(
      [offer(1, 100, 10, [("Zigba", 5)])],
      [Plan { name: "heirs", planting: Planting { zone: :gaps, heirs_per_old_tree: 3 } }],
    ),
  }

  with_folder(folder, () => {
    expect run_command("compare p --runs 2").stdout == """
      The survey has 1 old tree, with 0.00 ha of canopy.
      These are the averages of 2 runs of each plan at year 100, with the best plan first.

      Plan       Old trees replaced  Worst to best  Canopy ha  Planted  Workdays
      no-action                  0%       0% to 0%       0.00        0         0
      heirs                      0%       0% to 0%       0.00        0         0

      Successors: trees that have grown into adults since the survey
      Species  Old trees  no-action  heirs
      Tid              1        0.0    0.0
      Zigba            0        0.0    0.0

      Species with no successors, and in how many runs
      no-action  Tid (2 of 2)
      heirs      Tid (2 of 2)

      """
  })
}

test "needs says which species lack room, and which lack seedlings" with scenarios {
  planting = Planting { zone: :gaps, heirs_per_old_tree: 3, to_year: 1 }
  with_folder(strip(100, planting), () => {
    expect run_command("needs p heirs").stdout == """
      year,species,target,heirs,planted,short,lacks
      1,Weira,6,1,4,1,room
      1,Tid,3,0,2,1,room
      1,Wanza,3,0,1,2,room
      1,Warka,3,0,0,3,seedlings

      """
  })
}

test "needs counts a seedling's watering in its cost, and goes on a year at a time" with scenarios {
  planting = Planting { zone: :gaps, heirs_per_old_tree: 1, to_year: 2, watering_years: 2 }
  with_folder(strip(2, planting), () => {
    expect run_command("needs p heirs").stdout == """
      year,species,target,heirs,planted,short,lacks
      1,Weira,2,1,0,1,workdays
      1,Tid,1,0,1,0,
      1,Wanza,1,0,1,0,
      1,Warka,1,0,0,1,seedlings
      2,Weira,2,1,1,0,
      2,Tid,1,1,0,0,
      2,Wanza,1,1,0,0,
      2,Warka,1,0,0,1,seedlings

      """
  })
}

// A parish.json whose plan "plant" has this planting, which needn't be a valid one.
fn with_planting(planting: Str) -> Text {
  """
    \{"grazing_percent": 0, "workdays_for": \{"wall_metre": 1, "planting": 1, "watering": 1},
    "offers": [], "plans": [\{"name": "plant", "planting": {planting}}]}
    """
}

test "needs refuses a plan with no target, and a file with a bad one" with scenarios {
  with_sample(() => {
    for plan in ["no-action", "plant", "all"] {
      expect run_command("needs p {plan}") == CommandResult {
        exit_code: 1,
        stderr: "church-forest: the plan \"{plan}\" has no heirs_per_old_tree, and so no target\n",
      }
    }

    write_file("p/parish.json", with_planting(`{"zone": "gaps", "heirs_per_old_tree": 0}`))
    expect run_command("needs p plant") == CommandResult {
      exit_code: 1,
      stderr: `church-forest: parish.json: "plans[0].planting.heirs_per_old_tree": `
        + "must be a whole number from 1 to 100\n",
    }
  })
}

test "needs follows the same run as the ledger" with scenarios {
  with_folder(folders.sample_with_target(), () => {
    planted = ["", "--run 2", "--seed 2"].map(options => {
      rows = printed_rows("needs p all {options}").map(row => (row[0], row[1], row[4]))
      expect rows == printed_rows("ledger p all {options}").map(row => (row[0], row[1], row[4]))
      rows
    })

    expect planted[0] != planted[1] and planted[0] != planted[2]
  })
}

const sheet_heading = "job,line,column,east_m,south_m,side,species\n"

test "a sheet has every gate and that year's walling, or only a heading" with scenarios {
  folder = Folder {
    site_txt: ".....\n.fff.\n=Eff.\n.....\n",
    species_csv: samples.species_header + "Tid,2,150,1,1,10000,0,0,0,100,100\n",
    trees_csv: trees_header + "Tid,12,7,2,50\n",
    parish_json: quiet_json([offer(1, 2, 27)], [Plan { name: "wall", wall: Walling {} }]),
  }

  with_folder(folder, () => {
    expect run_command("sheet p wall --year 2").stdout == """
      job,line,column,east_m,south_m,side,species
      gate,2,2,7.5,7.5,south,
      gate,3,3,12.5,12.5,west,
      wall,3,3,12.5,12.5,south,
      wall,3,4,17.5,12.5,east,
      wall,3,4,17.5,12.5,south,

      """
    for arguments in ["wall --year 3", "wall --year 100", "no-action"] {
      expect run_command("sheet p {arguments}") == CommandResult { stdout: sheet_heading }
    }
  })
}

test "a sheet says where each seedling goes, in year 1 by default" with scenarios {
  planting = Planting { zone: :gaps, heirs_per_old_tree: 2, to_year: 1 }
  with_folder(strip(100, planting), () => {
    expect run_command("sheet p heirs").stdout == """
      job,line,column,east_m,south_m,side,species
      plant,2,3,12.5,7.5,,Tid
      plant,2,6,27.5,7.5,,Tid
      plant,2,8,37.5,7.5,,Weira
      plant,2,9,42.5,7.5,,Wanza
      plant,2,10,47.5,7.5,,Weira
      plant,2,11,52.5,7.5,,Weira

      """
  })
}

test "a sheet waters last year's seedlings along with this year's" with scenarios {
  planting = Planting { zone: :gaps, heirs_per_old_tree: 1, to_year: 2, watering_years: 2 }
  with_folder(strip(2, planting), () => {
    expect run_command("sheet p heirs --year 2").stdout == """
      job,line,column,east_m,south_m,side,species
      plant,2,10,47.5,7.5,,Weira
      water,2,3,12.5,7.5,,Tid
      water,2,9,42.5,7.5,,Wanza
      water,2,10,47.5,7.5,,Weira

      """
  })
}

test "a sheet's year is from 1 to 100" with scenarios {
  with_sample(() => {
    for year in ["0", "101", "-1", "soon"] {
      outcome = run_command("sheet p all --year {year}")
      expect outcome.exit_code == 2 and outcome.stdout == "" and outcome.stderr.contains("--year")
    }
  })
}

test "a printed sheet lists just what the printed books pay for" with scenarios {
  with_sample(() => {
    if each(false, true) { folders.sample_with_target().write() }
    diary = printed_rows("work p all --seed 7 --run 3")
    ledger = printed_rows("ledger p all --seed 7 --run 3")
    for year in [1, 2, 3, 4, 5, 12, 20, 21, 100] {
      rows = printed_rows("sheet p all --seed 7 --run 3 --year {year}")
      walls = rows.count(row => row[0] == "wall")
      watered = rows.count(row => row[0] == "water")
      planted = rows.count(row => row[0] == "plant")
      books = diary[year]
      expect (5 * walls, watered, planted) == (number(books[2]), number(books[4]), number(books[5]))
      expect 250 * walls + 50 * watered + 25 * planted == number(books[6].replace(".", ""))
      for account in ledger.filter(row => row[0] == "{year}") {
        expect rows.count(row => row[0] == "plant" and row[6] == account[1]) == number(account[4])
      }
    }
  })
}

test "needs and sheet keep a name in its cell, and out of the terminal's control" with scenarios {
  name = "t\u{1b}[2J,id"
  folder = Folder {
    species_csv: samples.species_csv.replace("weira", "\"{name}\""),
    trees_csv: samples.trees_csv.replace("weira", "\"{name}\""),
    parish_json: quiet_json(
      [offer(1, 1, 9, [(name, 1)])],
      [Plan { name: "heirs", planting: Planting { zone: :gaps, heirs_per_old_tree: 1 } }],
    ),
  }

  with_folder(folder, () => {
    for (command, column) in [("needs", 1), ("sheet", 6)] {
      rows = csv.rows(run_command("{command} p heirs").stdout, ',')
      expect rows[1].size == 7 and rows[1][column] == "t\u{fffd}[2J,id"
    }
  })
}

const plenty = [("Weira", 9), ("Bisana", 9)]

// Offers only so many Bisana in year 1, and these seedlings after that.
fn bisanas_then(bisanas: Int, later: [(Str, Int)]) -> List<Offer> {
  [offer(1, 1, 50, [("Bisana", bisanas)]), offer(2, 100, 50, later)]
}

test "a plan that replants goes on replacing its losses after its last year" with scenarios {
  planting = Planting { zone: :gaps, to_year: 1, replant: true }
  with_folder(tended(planting, [offer(1, 100, 50, plenty)]), () => {
    expect run_command("sheet p tend --year 3").stdout == """
      job,line,column,east_m,south_m,side,species
      plant,2,2,7.5,7.5,,Bisana
      plant,2,7,32.5,7.5,,Bisana

      """
    tended(Planting { ..planting, replant: false }, [offer(1, 100, 50, plenty)]).write()
    expect run_command("sheet p tend --year 2") == CommandResult { stdout: sheet_heading }
  })
}

test "a loss keeps its species and its square, and new planting takes the rest" with scenarios {
  planting = Planting { zone: :gaps, replant: true }
  with_folder(tended(planting, bisanas_then(2, plenty)), () => {
    expect run_command("sheet p tend --year 2").stdout == """
      job,line,column,east_m,south_m,side,species
      plant,2,2,7.5,7.5,,Bisana
      plant,2,5,22.5,7.5,,Bisana
      plant,2,6,27.5,7.5,,Weira
      plant,2,7,32.5,7.5,,Weira

      """
  })
}

test "a replacement is watered and paid for like any seedling" with scenarios {
  planting = Planting { zone: :gaps, to_year: 1, watering_years: 2, replant: true }
  with_folder(tended(planting, [offer(1, 100, 50, plenty)]), () => {
    expect run_command("sheet p tend --year 3").stdout == """
      job,line,column,east_m,south_m,side,species
      plant,2,2,7.5,7.5,,Bisana
      plant,2,7,32.5,7.5,,Bisana
      water,2,2,7.5,7.5,,Bisana
      water,2,7,32.5,7.5,,Bisana

      """
    var diary = """
      year,weather,wall_built_m,wall_missing_m,watered,planted,workdays,workdays_offered
      1,normal,0,0,4,4,3.00,50.00
      2,normal,0,0,4,2,2.00,50.00

      """
    for year in 3..=100 { diary.add("{year},normal,0,0,2,2,1.50,50.00\n") }
    expect run_command("work p tend").stdout == diary
  })
}

test "a surveyed seedling isn't replaced, nor a loss where a tree has reached 2 m" with scenarios {
  trees = "Zigba,22,7,1.9,5\nBisana,32,7,1,5\n"
  planting = Planting { zone: :gaps, to_year: 1, replant: true }
  with_folder(tended(planting, bisanas_then(2, [("Bisana", 9)]), trees), () => {
    expect run_command("sheet p tend --year 2").stdout
      == sheet_heading + "plant,2,2,7.5,7.5,,Bisana\n"
  })
}

test "needs counts replacements as planted, and ends with the new planting" with scenarios {
  planting = Planting { zone: :gaps, to_year: 2, heirs_per_old_tree: 9, replant: true }
  with_folder(tended(planting, bisanas_then(3, plenty), "Bisana,37,7,2,50\n"), () => {
    expect run_command("needs p tend").stdout == """
      year,species,target,heirs,planted,short,lacks
      1,Weira,9,0,0,9,seedlings
      1,Bisana,9,0,3,6,seedlings
      2,Weira,9,0,1,8,room
      2,Bisana,9,0,3,6,room

      """
  })
}

test "a loss that the next year's offer doesn't cover is forgotten" with scenarios {
  lean = each(offer(2, 2, 50, [("Bisana", 1)]), offer(2, 2, 0.99, [("Bisana", 9)]))
  offers = [offer(1, 1, 50, plenty), lean, offer(3, 100, 50, plenty)]
  planting = Planting { zone: :gaps, to_year: 1, replant: true }
  with_folder(tended(planting, offers), () => {
    for year in [2, 3] {
      expect run_command("sheet p tend --year {year}").stdout
        == sheet_heading + "plant,2,2,7.5,7.5,,Bisana\n"
    }
  })
}

test "a file whose replant isn't true or false is refused" with scenarios {
  with_sample(() => {
    write_file("p/parish.json", with_planting(`{"zone": "gaps", "replant": "yes"}`))
    outcome = run_command("sheet p plant")
    expect outcome.exit_code == 1 and outcome.stdout == "" and outcome.stderr.contains("replant")
  })
}

// The line, column and side of each of the first year's jobs of this kind.
fn places_of(job: Str) -> List<Text> {
  printed_rows("sheet p wall").filter(row => row[0] == job).map(row => "{row[1]} {row[2]} {row[5]}")
}

const joined_roads = """
  .........=....
  .=========....
  .=.......=....
  .=....fff=fff.
  .=....fffEfff.
  .=....ffCCCff.
  ===E==ffCCCff.
  ======fffffff.
  ..............
  """

test "an entrance's road doesn't end at a blank wall because it joins another's" with scenarios {
  with_folder(walled(joined_roads), () => {
    expect places_of("gate") == ["4 10 north", "7 7 west"]
    expect places_of("wall").size == 22
  })
}

const example_site: [u8] = embed "../example/site.txt"

test "an entrance that stands back keeps its gate when its road joins another's" with scenarios {
  with_sample(() => {
    var lines = example_site.utf8_lossy().lines().map(line => Text(line))
    lines[27] = "======E" + lines[27][7..]
    if each(false, true) {
      for edit line in lines[20..27] { line = "=" + line[1..] }
    }

    walled(lines.join("\n")).write()
    expect places_of("gate") == ["20 10 west", "26 12 west", "32 23 south"]
    walled(lines.join("\n"), 15).write()
    expect places_of("gate") == ["20 7 west", "28 10 west", "34 23 south"]
  })
}

const two_groves = """
  .fffff....................fffff.
  .fffff....................fffff.
  .ffC========================+ff.
  .ff=ff....GGGGGGGGGGGG....fffff.
  .ffEff....................fffff.
  ...=............................
  """

test "two groves with a straight path between them each have their own wall" with scenarios {
  with_folder(walled(two_groves), () => {
    expect places_of("gate") == ["3 6 east", "3 27 west", "5 4 south"]
    expect 5 * places_of("wall").size == 185
    expect not run_command("compare p --runs 1").stdout.contains("Openings")
  })
}

const parted_forest = """
  ....=.....
  .fffEffff.
  .fff=ffff.
  .fff=f=ff.
  .fffCC=ff.
  .fff=ff=f.
  .fff=ffff.
  ....=.....
  """

test "a forest that's only parted by a road has one wall" with scenarios {
  with_folder(walled(parted_forest), () => {
    expect places_of("gate") == ["2 5 north", "7 5 south"]
    expect places_of("wall").size == 26
  })
}

const ditto_trees = """
  species,east_m,south_m,height_m,age,notes
  weira,32,17,15,100,
  weira,37,17,14,90,
  weira,42,17,16,120,hollow
  weira,12,17,15,100,"
  weira,17,17,13,80,"
  weira,22,17,12,70,
  """

test "ditto marks are refused, and don't drop trees from the survey" with scenarios {
  with_sample(() => {
    write_file("p/trees.csv", ditto_trees)
    expect run_command("compare p --runs 2") == CommandResult {
      exit_code: 1,
      stderr: "church-forest: trees.csv: line 5: a cell holds both a line break and a comma, "
        + "so it may have swallowed other rows. A stray quotation mark may be the cause\n",
    }
  })
}

const stepped_path = """
  .ffff.....fffff.
  =E====....fffff.
  .ffff.====ffCff.
  ..........ffEff.
  ............=...
  """

test "a path with a corner-to-corner step is refused, under any plan" with scenarios {
  with_folder(walled(stepped_path), () => {
    command = each("compare p --runs 2", "sheet p wall", "ledger p no-action")
    expect run_command(command) == CommandResult {
      exit_code: 1,
      stderr: "church-forest: site.txt: line 2: the path in column 6 meets the next only at a corner. "
        + "Join the path side to side\n",
    }
  })
}

test "ages under another heading are refused, and not estimated" with scenarios {
  with_sample(() => {
    write_file("p/trees.csv", "species,east_m,south_m,height_m,age_years\nweira,32,17,15,300\n")
    expect run_command("compare p --runs 2") == CommandResult {
      exit_code: 1,
      stderr: "church-forest: trees.csv: the heading \"age_years\" isn't read. "
        + "Change it to \"age\", or to a name without that word\n",
    }
  })
}
