// The command `sheet`.
import server/scenarios { CommandResult, run_command }
import ../folders { Folder, offer, quiet_json, sample_with_target, strip, trees_header }
import ../main { number, printed_rows, sheet_heading, with_folder, with_sample }
import ../parish { Plan, Planting, Walling }
import ../samples

test "a sheet has every gate and that year's walling, or only a heading" with scenarios {
  folder = Folder {
    site_txt: ".....\n.fff.\n=Eff.\n.....\n",
    species_csv: samples.species_header + "Tid,2,150,1,1,10000,0,0,0,100,100\n",
    trees_csv: trees_header + "Tid,12,7,2,50\n",
    parish_json: quiet_json([offer(1, 2, 27)], [Plan { name: "wall", wall: Walling {} }]),
  }

  with_folder(folder, () => {
    expect run_command("sheet p wall --year 2").stdout == """
      job,line,column,east_m,south_m,side,species
      gate,2,2,7.5,7.5,south,
      gate,3,3,12.5,12.5,west,
      wall,3,3,12.5,12.5,south,
      wall,3,4,17.5,12.5,east,
      wall,3,4,17.5,12.5,south,

      """
    for arguments in ["wall --year 3", "wall --year 100", "no-action"] {
      expect run_command("sheet p {arguments}") == CommandResult { stdout: sheet_heading }
    }
  })
}

test "a sheet says where each seedling goes, in year 1 by default" with scenarios {
  planting = Planting { zone: :gaps, heirs_per_old_tree: 2, to_year: 1 }
  with_folder(strip(100, planting), () => {
    expect run_command("sheet p heirs").stdout == """
      job,line,column,east_m,south_m,side,species
      plant,2,3,12.5,7.5,,Tid
      plant,2,6,27.5,7.5,,Tid
      plant,2,8,37.5,7.5,,Weira
      plant,2,9,42.5,7.5,,Wanza
      plant,2,10,47.5,7.5,,Weira
      plant,2,11,52.5,7.5,,Weira

      """
  })
}

test "a sheet waters last year's seedlings along with this year's" with scenarios {
  planting = Planting { zone: :gaps, heirs_per_old_tree: 1, to_year: 2, watering_years: 2 }
  with_folder(strip(2, planting), () => {
    expect run_command("sheet p heirs --year 2").stdout == """
      job,line,column,east_m,south_m,side,species
      plant,2,10,47.5,7.5,,Weira
      water,2,3,12.5,7.5,,Tid
      water,2,9,42.5,7.5,,Wanza
      water,2,10,47.5,7.5,,Weira

      """
  })
}

test "a printed sheet lists just what the printed books pay for" with scenarios {
  with_sample(() => {
    if each(false, true) { sample_with_target().write() }
    diary = printed_rows("work p all --seed 7 --run 3")
    ledger = printed_rows("ledger p all --seed 7 --run 3")
    for year in [1, 2, 3, 4, 5, 12, 20, 21, 100] {
      rows = printed_rows("sheet p all --seed 7 --run 3 --year {year}")
      walls = rows.count(row => row[0] == "wall")
      watered = rows.count(row => row[0] == "water")
      planted = rows.count(row => row[0] == "plant")
      books = diary[year]
      expect (5 * walls, watered, planted) == (number(books[2]), number(books[4]), number(books[5]))
      expect 250 * walls + 50 * watered + 25 * planted == number(books[6].replace(".", ""))
      for account in ledger.filter(row => row[0] == "{year}") {
        expect rows.count(row => row[0] == "plant" and row[6] == account[1]) == number(account[4])
      }
    }
  })
}

test "the edge is planted before its wall is begun, pasture included" with scenarios {
  plan = Plan {
    name: "edge",
    wall: Walling { setback_m: 5, from_year: 2 },
    planting: Planting { zone: :edge },
  }

  folder = Folder {
    site_txt: ".......\n..fff..\n==Efff.\n..fffx.\n.......\n",
    species_csv: samples.species_header + "Weira,2,150,1,1,10000,0,0,0,100,90\n",
    trees_csv: trees_header + "Weira,17,7,8,100\n",
    parish_json: quiet_json([offer(1, 1, 50, [("Weira", 40)])], [plan]),
  }

  with_folder(folder, () => {
    expect run_command("sheet p edge").stdout == """
      job,line,column,east_m,south_m,side,species
      plant,1,3,12.5,2.5,,Weira
      plant,1,4,17.5,2.5,,Weira
      plant,1,5,22.5,2.5,,Weira
      plant,2,2,7.5,7.5,,Weira
      plant,2,5,22.5,7.5,,Weira
      plant,2,6,27.5,7.5,,Weira
      plant,3,5,22.5,12.5,,Weira
      plant,3,6,27.5,12.5,,Weira
      plant,3,7,32.5,12.5,,Weira
      plant,4,2,7.5,17.5,,Weira
      plant,4,4,17.5,17.5,,Weira
      plant,4,5,22.5,17.5,,Weira
      plant,5,3,12.5,22.5,,Weira
      plant,5,4,17.5,22.5,,Weira
      plant,5,5,22.5,22.5,,Weira

      """
  })
}
