// The files and options that the commands refuse, and what they say.
import server/scenarios { CommandResult, run_command, write_file }
import ../folders { Folder, walled }
import ../main { with_files, with_folder, with_sample }
import ../samples

test "a mistake exits with 1, and a bad option or a missing file with 2" with scenarios {
  with_sample(() => {
    expect run_command("ledger p fence") == CommandResult {
      exit_code: 1,
      stderr: "church-forest: there's no plan called \"fence\". The plans are no-action, plant, all\n",
    }

    expect run_command("ledger p all --run 0").exit_code == 2
    expect run_command("ledger q all") == CommandResult {
      exit_code: 2,
      stderr: "church-forest: \"q/site.txt\": no such file or folder\n",
    }

    write_file("p/trees.csv", "species,east_m,south_m,height_m\nweira,1,1,900")
    expect run_command("ledger p all") == CommandResult {
      exit_code: 1,
      stderr: "church-forest: trees.csv: line 2: height_m: must be above 0 and at most 150 metres\n",
    }
  })
}

test "a folder with no survey exits with 2, and the file is named" with scenarios {
  files = [
    ("p/site.txt", samples.site_txt),
    ("p/species.csv", samples.species_csv),
    ("p/parish.json", samples.parish_json),
  ]
  with_files(files, () => {
    expect run_command("work p all") == CommandResult {
      exit_code: 2,
      stderr: "church-forest: \"p/trees.csv\": no such file or folder\n",
    }
  })
}

test "a sheet's year is from 1 to 100" with scenarios {
  with_sample(() => {
    for year in ["0", "101", "-1", "soon"] {
      outcome = run_command("sheet p all --year {year}")
      expect outcome.exit_code == 2 and outcome.stdout == "" and outcome.stderr.contains("--year")
    }
  })
}

const stepped_path = """
  .ffff.....fffff.
  =E====....fffff.
  .ffff.====ffCff.
  ..........ffEff.
  ............=...
  """

test "a path with a corner-to-corner step is refused, under any plan" with scenarios {
  with_folder(walled(stepped_path), () => {
    command = each("compare p --runs 2", "sheet p wall", "ledger p no-action")
    expect run_command(command) == CommandResult {
      exit_code: 1,
      stderr: "church-forest: site.txt: line 2: the path in column 6 meets the next only at a corner. "
        + "Join the path side to side\n",
    }
  })
}

const ditto_trees = """
  species,east_m,south_m,height_m,age,notes
  weira,32,17,15,100,
  weira,37,17,14,90,
  weira,42,17,16,120,hollow
  weira,12,17,15,100,"
  weira,17,17,13,80,"
  weira,22,17,12,70,
  """

test "ditto marks are refused, and don't drop trees from the survey" with scenarios {
  with_sample(() => {
    write_file("p/trees.csv", ditto_trees)
    expect run_command("compare p --runs 2") == CommandResult {
      exit_code: 1,
      stderr: "church-forest: trees.csv: line 5: a cell holds both a line break and a comma, "
        + "so it may have swallowed other rows. A stray quotation mark may be the cause\n",
    }
  })
}

test "ages under another heading are refused, and not estimated" with scenarios {
  with_sample(() => {
    write_file("p/trees.csv", "species,east_m,south_m,height_m,age_years\nweira,32,17,15,300\n")
    expect run_command("compare p --runs 2") == CommandResult {
      exit_code: 1,
      stderr: "church-forest: trees.csv: the heading \"age_years\" isn't read. "
        + "Change it to \"age\", or to a name without that word\n",
    }
  })
}

// A parish.json whose plan "plant" has this planting, which needn't be a valid one.
fn with_planting(planting: Str) -> Text {
  """
    \{"grazing_percent": 0, "workdays_for": \{"wall_metre": 1, "planting": 1, "watering": 1},
    "offers": [], "plans": [\{"name": "plant", "planting": {planting}}]}
    """
}

test "needs refuses a plan with no target, and a file with a bad one" with scenarios {
  with_sample(() => {
    for plan in ["no-action", "plant", "all"] {
      expect run_command("needs p {plan}") == CommandResult {
        exit_code: 1,
        stderr: "church-forest: the plan \"{plan}\" has no heirs_per_old_tree, and so no target\n",
      }
    }

    write_file("p/parish.json", with_planting(`{"zone": "gaps", "heirs_per_old_tree": 0}`))
    expect run_command("needs p plant") == CommandResult {
      exit_code: 1,
      stderr: `church-forest: parish.json: "plans[0].planting.heirs_per_old_tree": `
        + "must be a whole number from 1 to 100\n",
    }
  })
}

test "a file whose replant isn't true or false is refused" with scenarios {
  with_sample(() => {
    write_file("p/parish.json", with_planting(`{"zone": "gaps", "replant": "yes"}`))
    outcome = run_command("sheet p plant")
    expect outcome.exit_code == 1 and outcome.stdout == "" and outcome.stderr.contains("replant")
  })
}

const null_fields = `
  {
    "grazing_percent": 0, "workdays_for": {"wall_metre": 1, "planting": 1, "watering": 1},
    "offers": [],
    "plans": [
      {"name": "bare", "wall": null, "planting": null},
      {"name": "heirs", "planting": {"zone": "gaps", "species": null, "heirs_per_old_tree": null}}
    ]
  }
  `

test "a null target is refused by its place, though other fields may be null" with scenarios {
  with_folder(Folder { parish_json: null_fields }, () => {
    expect run_command("ledger p heirs") == CommandResult {
      exit_code: 1,
      stderr: `church-forest: parish.json: "plans[1].planting.heirs_per_old_tree": `
        + "is needed\n",
    }
  })
}
