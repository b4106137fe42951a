// These tests run the real main on a simulated machine, with a parish in the folder "p". Here are
// the options and names that all commands share, and commands/ has the rest, by subject.
import csv
import server/scenarios { run_command, write_file }
import ./folders { Folder, offer, quiet_json }
import ./parish { Plan, Planting }
import ./samples

pub fn with_files(files: [(Str, Text)], scene: fn()) {
  scenarios.run(
    main,
    autostart: false,
    files: files.map(((path, text)) => (path, text.bytes)),
    scene,
  )
}

pub fn with_folder(folder: Folder, scene: fn()) {
  with_files([("p/site.txt", "")], () => {
    folder.write()
    scene()
  })
}

pub fn with_sample(scene: fn()) { with_folder(Folder {}, scene) }

pub fn printed_rows(arguments: Str) -> List<List<Text>> {
  outcome = run_command(arguments)
  expect outcome.exit_code == 0 and outcome.stderr == ""
  outcome.stdout.lines().map(line => line.split(',').map(cell => Text(cell)))
}

pub fn number(cell: Str) -> Int { cell.to_int() else panic("{cell} isn't a number") }

pub const sheet_heading = "job,line,column,east_m,south_m,side,species\n"

test "the seed and the run choose the future" with scenarios {
  with_sample(() => {
    usual = printed_rows("ledger p all")
    expect printed_rows("ledger p all --seed 1 --run 1") == usual
    expect printed_rows("ledger p all --seed 2") != usual
    expect printed_rows("ledger p all --run 2") != usual
  })
}

test "map and report follow the seed, the run and the year" with scenarios {
  with_sample(() => {
    sample = samples.small_study()
    layout = Layout.new(sample, sample.parish.plans[2])
    for year in [1, 2, 100] {
      grown = forest.grow(sample, layout, Luck { seed: 4, run: 3 }, year, (_, _) => {})
      expect run_command("map p all --seed 4 --run 3 --year {year}").stdout
        == text_map.draw(sample, layout, grown)
    }

    expect run_command("report p --seed 4 --runs 2").stdout
      == report.page(sample, outcome.compare(sample, 4, 2)).into_text()
  })
}

test "no command lets a name in the parish's files control the terminal" with scenarios {
  with_sample(() => {
    write_file("p/species.csv", samples.species_csv + "t\u{1b}[2Jid,8,16,10,80,60,4,15,45,70,10\n")
    for command in ["compare p --runs 1", "report p --runs 1", "ledger p all"] {
      printed = run_command(command).stdout
      expect printed.contains("[2Jid") and not printed.contains("\u{1b}")
    }
  })
}

test "needs and sheet keep a name in its cell, and out of the terminal's control" with scenarios {
  name = "t\u{1b}[2J,id"
  folder = Folder {
    species_csv: samples.species_csv.replace("weira", "\"{name}\""),
    trees_csv: samples.trees_csv.replace("weira", "\"{name}\""),
    parish_json: quiet_json(
      [offer(1, 1, 9, [(name, 1)])],
      [Plan { name: "heirs", planting: Planting { zone: :gaps, heirs_per_old_tree: 1 } }],
    ),
  }

  with_folder(folder, () => {
    for (command, column) in [("needs", 1), ("sheet", 6)] {
      rows = csv.rows(run_command("{command} p heirs").stdout, ',')
      expect rows[1].size == 7 and rows[1][column] == "t\u{fffd}[2J,id"
    }
  })
}
