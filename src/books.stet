// One run's year-by-year books, as CSV for a spreadsheet.
import csv
import ./forest { Luck }
import ./grid { square_metres }
import ./parish { last_year }
import ./stand { Cause }
import ./study { Study }
import ./work { Layout }

// A row for each species in each year.
pub fn ledger(study: Study, layout: Layout, luck: Luck) -> Text {
  var output = csv.Writer.for_people(',', line_ending: :lf)
  for name in ["year", "species", "start", "seeded", "planted"] { output.write_cell(name) }
  for cause in Cause.all { output.write_cell("died_{cause.name}") }
  output.write_cell("end")
  output.end_row()

  _ = forest.grow(study, layout, luck, last_year, (_, record) => {
    for id, account in record.accounts {
      output.write_cell("{record.year}")
      output.write_cell(study.species[id].name)
      for count in [account.opening, account.seeded, account.planted] {
        output.write_cell("{count}")
      }

      for cause in Cause.all { output.write_cell("{account.died_of(cause)}") }
      output.write_cell("{account.closing()}")
      output.end_row()
    }
  })

  output.take_text()
}

// A row for each year's work, beside what was offered.
pub fn work_diary(study: Study, layout: Layout, luck: Luck) -> Text {
  var output = csv.Writer.for_people(',', line_ending: :lf)
  output.write_row([
    "year", "weather", "wall_built_m", "wall_missing_m", "watered", "planted", "workdays",
    "workdays_offered",
  ])

  _ = forest.grow(study, layout, luck, last_year, (grown, record) => {
    output.write_row([
      "{record.year}",
      if record.is_dry { "dry" } else { "normal" },
      "{record.work.built.size * square_metres}",
      "{grown.wall.missing() * square_metres}",
      "{record.work.watered.size}",
      "{record.work.planted.count()}",
      "{record.work.workdays}",
      "{study.parish.offer_in(record.year).workdays}",
    ])
  })

  output.take_text()
}
