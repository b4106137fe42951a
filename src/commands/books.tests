// The commands `ledger` and `work`.
import server/scenarios
import ../main { number, printed_rows, with_sample }

test "the printed ledger adds up, from the survey to year 100" with scenarios {
  with_sample(() => {
    rows = printed_rows("ledger p all")
    expect rows.size == 201
    expect rows[0].join(",")
      == "year,species,start,seeded,planted,died_grazing,died_drought,"
        + "died_shade,died_crushing,died_wind,died_age,end"

    var living = [3, 2]
    for at, row in rows[1..] {
      expect number(row[0]) == at / 2 + 1 and row[1] == ["weira", "bisana"][at % 2]
      expect number(row[2]) == living[at % 2]
      living[at % 2] += row[3..5].sum(cell => number(cell)) - row[5..11].sum(cell => number(cell))
      expect number(row[11]) == living[at % 2]
    }
  })
}

test "the work diary shows each year's jobs beside the offer" with scenarios {
  with_sample(() => {
    rows = printed_rows("work p all")
    expect rows.size == 101
    expect rows[0].join(",")
      == "year,weather,wall_built_m,wall_missing_m,watered,planted,workdays,workdays_offered"
    expect rows[1][2..].join(",") == "60,85,0,0,30.00,30.00"
    expect printed_rows("work p plant")[1][2..].join(",") == "0,0,0,4,1.00,30.00"
  })
}

test "every row of the work diary is paid for, from that year's offer" with scenarios {
  with_sample(() => {
    var missing_m = 145
    for at, row in printed_rows("work p all")[1..] {
      (built_m, watered, planted) = (number(row[2]), number(row[4]), number(row[5]))
      (spent, offered) = (number(row[6].replace(".", "")), number(row[7].replace(".", "")))
      expect number(row[0]) == at + 1 and offered == if at < 20 { 3000 } else { 1000 }
      expect spent == 50 * built_m + 50 * watered + 25 * planted and spent <= offered
      expect number(row[3]) >= missing_m - built_m
      missing_m = number(row[3])
    }
  })
}
