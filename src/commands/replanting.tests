// What the commands print for a plan that replants.
import server/scenarios { CommandResult, run_command }
import ../folders { offer, tended }
import ../main { sheet_heading, with_folder }
import ../parish { Offer, Planting }

const plenty = [("Weira", 9), ("Bisana", 9)]

// Offers only so many Bisana in year 1, and these seedlings after that.
fn bisanas_then(bisanas: Int, later: [(Str, Int)]) -> List<Offer> {
  [offer(1, 1, 50, [("Bisana", bisanas)]), offer(2, 100, 50, later)]
}

test "a plan that replants goes on replacing its losses after its last year" with scenarios {
  planting = Planting { zone: :gaps, to_year: 1, replant: true }
  with_folder(tended(planting, [offer(1, 100, 50, plenty)]), () => {
    expect run_command("sheet p tend --year 3").stdout == """
      job,line,column,east_m,south_m,side,species
      plant,2,2,7.5,7.5,,Bisana
      plant,2,7,32.5,7.5,,Bisana

      """
    tended(Planting { ..planting, replant: false }, [offer(1, 100, 50, plenty)]).write()
    expect run_command("sheet p tend --year 2") == CommandResult { stdout: sheet_heading }
  })
}

test "a loss keeps its species and its square, and new planting takes the rest" with scenarios {
  planting = Planting { zone: :gaps, replant: true }
  with_folder(tended(planting, bisanas_then(2, plenty)), () => {
    expect run_command("sheet p tend --year 2").stdout == """
      job,line,column,east_m,south_m,side,species
      plant,2,2,7.5,7.5,,Bisana
      plant,2,5,22.5,7.5,,Bisana
      plant,2,6,27.5,7.5,,Weira
      plant,2,7,32.5,7.5,,Weira

      """
  })
}

test "a replacement is watered and paid for like any seedling" with scenarios {
  planting = Planting { zone: :gaps, to_year: 1, watering_years: 2, replant: true }
  with_folder(tended(planting, [offer(1, 100, 50, plenty)]), () => {
    expect run_command("sheet p tend --year 3").stdout == """
      job,line,column,east_m,south_m,side,species
      plant,2,2,7.5,7.5,,Bisana
      plant,2,7,32.5,7.5,,Bisana
      water,2,2,7.5,7.5,,Bisana
      water,2,7,32.5,7.5,,Bisana

      """
    var diary = """
      year,weather,wall_built_m,wall_missing_m,watered,planted,workdays,workdays_offered
      1,normal,0,0,4,4,3.00,50.00
      2,normal,0,0,4,2,2.00,50.00

      """
    for year in 3..=100 { diary.add("{year},normal,0,0,2,2,1.50,50.00\n") }
    expect run_command("work p tend").stdout == diary
  })
}

test "a surveyed seedling isn't replaced, nor a loss where a tree has reached 2 m" with scenarios {
  trees = "Zigba,22,7,1.9,5\nBisana,32,7,1,5\n"
  planting = Planting { zone: :gaps, to_year: 1, replant: true }
  with_folder(tended(planting, bisanas_then(2, [("Bisana", 9)]), trees), () => {
    expect run_command("sheet p tend --year 2").stdout
      == sheet_heading + "plant,2,2,7.5,7.5,,Bisana\n"
  })
}

test "a loss that the next year's offer doesn't cover is forgotten" with scenarios {
  lean = each(offer(2, 2, 50, [("Bisana", 1)]), offer(2, 2, 0.99, [("Bisana", 9)]))
  offers = [offer(1, 1, 50, plenty), lean, offer(3, 100, 50, plenty)]
  planting = Planting { zone: :gaps, to_year: 1, replant: true }
  with_folder(tended(planting, offers), () => {
    for year in [2, 3] {
      expect run_command("sheet p tend --year {year}").stdout
        == sheet_heading + "plant,2,2,7.5,7.5,,Bisana\n"
    }
  })
}

test "a short offer replaces the first losses in reading order, and no others later"
    with scenarios {
  offers = [
    offer(1, 1, 50, [("Bisana", 9)]),
    offer(2, 2, 50, [("Bisana", 2)]),
    offer(3, 100, 50, [("Bisana", 9)]),
  ]

  with_folder(tended(Planting { zone: :gaps, to_year: 1, replant: true }, offers), () => {
    expect run_command("sheet p tend --year 3").stdout
      == sheet_heading + "plant,2,2,7.5,7.5,,Bisana\nplant,2,5,22.5,7.5,,Bisana\n"
  })
}

test "needs counts replacements as planted, and ends with the new planting" with scenarios {
  planting = Planting { zone: :gaps, to_year: 2, heirs_per_old_tree: 9, replant: true }
  with_folder(tended(planting, bisanas_then(3, plenty), "Bisana,37,7,2,50\n"), () => {
    expect run_command("needs p tend").stdout == """
      year,species,target,heirs,planted,short,lacks
      1,Weira,9,0,0,9,seedlings
      1,Bisana,9,0,3,6,seedlings
      2,Weira,9,0,1,8,room
      2,Bisana,9,0,3,6,room

      """
  })
}
