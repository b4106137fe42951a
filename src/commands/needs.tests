// The command `needs`.
import server/scenarios { run_command }
import ../folders { sample_with_target, strip }
import ../main { printed_rows, with_folder }
import ../parish { Planting }

test "needs says which species lack room, and which lack seedlings" with scenarios {
  planting = Planting { zone: :gaps, heirs_per_old_tree: 3, to_year: 1 }
  with_folder(strip(100, planting), () => {
    expect run_command("needs p heirs").stdout == """
      year,species,target,heirs,planted,short,lacks
      1,Weira,6,1,4,1,room
      1,Tid,3,0,2,1,room
      1,Wanza,3,0,1,2,room
      1,Warka,3,0,0,3,seedlings

      """
  })
}

test "needs counts a seedling's watering in its cost, and goes on a year at a time" with scenarios {
  planting = Planting { zone: :gaps, heirs_per_old_tree: 1, to_year: 2, watering_years: 2 }
  with_folder(strip(2, planting), () => {
    expect run_command("needs p heirs").stdout == """
      year,species,target,heirs,planted,short,lacks
      1,Weira,2,1,0,1,workdays
      1,Tid,1,0,1,0,
      1,Wanza,1,0,1,0,
      1,Warka,1,0,0,1,seedlings
      2,Weira,2,1,1,0,
      2,Tid,1,1,0,0,
      2,Wanza,1,1,0,0,
      2,Warka,1,0,0,1,seedlings

      """
  })
}

test "needs follows the same run as the ledger" with scenarios {
  with_folder(sample_with_target(), () => {
    planted = ["", "--run 2", "--seed 2"].map(options => {
      rows = printed_rows("needs p all {options}").map(row => (row[0], row[1], row[4]))
      expect rows == printed_rows("ledger p all {options}").map(row => (row[0], row[1], row[4]))
      rows
    })

    expect planted[0] != planted[1] and planted[0] != planted[2]
  })
}
