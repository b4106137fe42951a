// The commands `compare`, `report` and `map`.
import server/scenarios { run_command, write_file }
import ../folders { Folder, offer, quiet_json, trees_header, walled }
import ../main { number, printed_rows, with_folder, with_sample }
import ../parish { Plan, Planting }
import ../samples

test "compare ranks the plans, and names a species that has no successors" with scenarios {
  with_sample(() => {
    // Weira bears no seed, and livestock like bisana too well for any to last without a wall.
    species_csv = samples.species_csv.replace("300,3,", "300,0,").replace("70,10\n", "70,100\n")
    write_file("p/species.csv", species_csv)
    lines =
      run_command("compare p --runs 4").stdout.lines().map(line => line.words().list().join(" "))
    expect lines[0].starts_with("The survey has 4 old trees")
    expect lines[4].starts_with("all ") and lines[5].starts_with("no-action ")
    expect lines[9] == "Species Old trees all no-action plant"
    expect lines[10].starts_with("weira 3 ") and lines[10].ends_with(" 0.0 0.0")
    expect lines[14] == "all none" and lines[15].starts_with("no-action weira (4 of 4)")
  })
}

// The cells of the row of the comparison's first table that's for this plan.
fn compared(arguments: Str, plan: Str) -> List<Text> {
  row = run_command("compare {arguments}").stdout
      .lines()
      .first_where(line => line.starts_with("{plan} "))
    else panic("{plan} isn't in the comparison")
  row.words().map(word => Text(word))
}

test "the comparison's totals are the averages of the printed books" with scenarios {
  with_sample(() => {
    for plan in ["no-action", "plant", "all"] {
      var planted = 0, in_ledger = 0, hundredths = 0
      for run in 1..=3 {
        diary = printed_rows("work p {plan} --seed 7 --run {run}")[1..]
        planted += diary.sum(row => number(row[5]))
        hundredths += diary.sum(row => number(row[6].replace(".", "")))
        in_ledger += printed_rows("ledger p {plan} --seed 7 --run {run}")[1..]
          .sum(row => number(row[4]))
      }

      expect planted == in_ledger
      expect compared("p --seed 7 --runs 3", plan)[6..]
        == [(F64(planted) / 3.0).to_fixed(0), (F64(hundredths) / 300.0).to_fixed(0)]
    }
  })
}

test "a plan with a target neither plants nor names a species that wasn't surveyed" with scenarios {
  figures = "2,150,1,1,1,0,0,0,100,100"
  folder = Folder {
    site_txt: "fff\nfff\n",
    species_csv: "{samples.species_header}Tid,{figures}\nZigba,{figures}\n",
    trees_csv: trees_header + "Tid,2,2,2,50\n",
    parish_json: quiet_json(
      [offer(1, 100, 10, [("Zigba", 5)])],
      [Plan { name: "heirs", planting: Planting { zone: :gaps, heirs_per_old_tree: 3 } }],
    ),
  }

  with_folder(folder, () => {
    expect run_command("compare p --runs 2").stdout == """
      The survey has 1 old tree, with 0.00 ha of canopy.
      These are the averages of 2 runs of each plan at year 100, with the best plan first.

      Plan       Old trees replaced  Worst to best  Canopy ha  Planted  Workdays
      no-action                  0%       0% to 0%       0.00        0         0
      heirs                      0%       0% to 0%       0.00        0         0

      Successors: trees that have grown into adults since the survey
      Species  Old trees  no-action  heirs
      Tid              1        0.0    0.0
      Zigba            0        0.0    0.0

      Species with no successors, and in how many runs
      no-action  Tid (2 of 2)
      heirs      Tid (2 of 2)

      """
  })
}

test "the report maps today and three future years of each plan, and escapes names" with scenarios {
  with_sample(() => {
    write_file("p/parish.json", samples.parish_json.replace(`"all"`, `"<all>"`))
    page = run_command("report p --runs 3").stdout
    expect page.count("<figure>") == 10 and page.count("<figcaption>Year 100") == 3
    expect page.contains("<h2>Plan: &lt;all&gt;</h2>") and not page.contains("<all>")
    expect page.contains("Its wall is 145 m long.")
    expect page.contains("in how many runs:</b> weira (")
  })
}

test "map draws the year that's asked for" with scenarios {
  with_sample(() => {
    today = run_command("map p all --year 0").stdout.cut_text("O old canopy").0
    expect today.contains("O") and not today.contains("N") and not today.contains("#")
    future = run_command("map p all").stdout.cut_text("O old canopy").0
    expect future.contains("N") and future.contains("#")
    expect run_command("map p all --year 101").exit_code == 2
  })
}

test "map leaves out a wall along public ground, and shows a sapling" with scenarios {
  folder = Folder {
    ..walled("......\n.fff..\n=E=fx.\n.fCf..\n======\n"),
    species_csv: samples.species_header + "Weira,8,20,8,1,10000,0,0,0,100,90\n",
    trees_csv: trees_header + "Weira,17,7,20,100\nWeira,7,17,3,10\n",
  }

  with_folder(folder, () => {
    expect run_command("map p wall --year 1").stdout == """

       .###..
       #__O#.
       =E=_#.
       #yC_#.
       ======

      O old canopy  N new canopy  y saplings  _ open forest floor  # wall
      C church  = path  E entrance  + grave  G gathering place  . pasture  x field

      """
  })
}

const whole_report: [u8] = embed "golden/report.html"

test "a whole report, of a forest whose only tree dies" with scenarios {
  folder = Folder {
    ..walled(".ff.\n=Ef.\n.fC.\n"),
    species_csv: samples.species_header + "Tid,2,150,150,1,1,0,0,0,100,100\n",
    trees_csv: trees_header + "Tid,12,2,8,50\n",
  }

  with_folder(folder, () => {
    expect run_command("report p --runs 1").stdout == whole_report.utf8_lossy()
  })
}

const lively_species = """
  Weira,8,20,15,28,320,2,20,10,70,90
  Bisana,8,18,12,85,70,2,20,45,55,15
  """

const lively_trees = """
  Weira,12,12,15,200
  Weira,32,17,14,180
  Weira,37,32,16,
  Bisana,12,32,12,40
  Bisana,22,27,3,
  """

const lively_json = `
  {
    "grazing_percent": 75, "dry_year_percent": 20, "wall_life_years": 40,
    "workdays_for": {"wall_metre": 1, "planting": 0.5, "watering": 0.25},
    "offers": [
      {"from_year": 1, "to_year": 30, "workdays": 60, "seedlings": {"Weira": 4, "Bisana": 2}},
      {"from_year": 31, "to_year": 100, "workdays": 10, "seedlings": {"Weira": 1}}
    ],
    "plans": [
      {
        "name": "tend", "wall": {},
        "planting": {"zone": "gaps", "to_year": 5, "watering_years": 2, "replant": true}
      },
      {
        "name": "heirs", "wall": {"from_year": 3},
        "planting": {"zone": "gaps", "to_year": 20, "heirs_per_old_tree": 2, "replant": true}
      },
      {
        "name": "edge", "wall": {"setback_m": 5},
        "planting": {"zone": "edge", "from_year": 2, "species": ["Weira"], "watering_years": 1}
      }
    ]
  }
  `

test "a seed gives just these figures, with grazing, drought and every kind of job" with scenarios {
  folder = Folder {
    species_csv: samples.species_header + lively_species,
    trees_csv: trees_header + lively_trees,
    parish_json: lively_json,
  }

  with_folder(folder, () => {
    expect run_command("compare p --seed 7 --runs 5").stdout == """
      The survey has 4 old trees, with 0.03 ha of canopy.
      These are the averages of 5 runs of each plan at year 100, with the best plan first.

      Plan       Old trees replaced  Worst to best  Canopy ha  Planted  Workdays
      tend                     100%   100% to 100%       0.10       38       352
      heirs                    100%   100% to 100%       0.08       30       368
      edge                      90%    75% to 100%       0.13      122       583
      no-action                  5%      0% to 25%       0.02        0         0

      Successors: trees that have grown into adults since the survey
      Species  Old trees  tend  heirs  edge  no-action
      Weira            3  10.0    8.6  26.4        0.0
      Bisana           1  10.2    7.6   3.6        0.8

      Species with no successors, and in how many runs
      tend       none
      heirs      none
      edge       Bisana (2 of 5)
      no-action  Weira (5 of 5), Bisana (4 of 5)

      """
  })
}
