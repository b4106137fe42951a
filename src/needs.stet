// How far each species is from its target year by year, and what holds it back, as CSV.
import csv
import ./forest { Luck, Record }
import ./heirs
import ./mistake { Mistake }
import ./parish { Planting }
import ./stand { SpeciesId }
import ./study { Study }
import ./work { Layout }

type Lack = seedlings | workdays | room

// A row for each of the plan's species that has old trees, in each of its planting years.
pub fn year_by_year(study: Study, layout: Layout, luck: Luck) -> Text {
  wish = layout.plan.planting else fail no_target(layout)
  targets = heirs.targets(study, wish.heirs_wanted() else fail no_target(layout))

  var output = csv.Writer.for_people(',', line_ending: :lf)
  output.write_row(["year", "species", "target", "heirs", "planted", "short", "lacks"])

  var opening_heirs = heirs.count(study, study.survey)
  _ = forest.grow(study, layout, luck, wish.to_year, (grown, record) => {
    for id, species in study.species {
      if record.year < wish.from_year or targets[id] == 0 or not wish.includes(species) { continue }
      planted = record.accounts[id].planted
      short = max(targets[id] - opening_heirs[id] - planted, 0)
      output.write_row([
        "{record.year}",
        species.name,
        "{targets[id]}",
        "{opening_heirs[id]}",
        "{planted}",
        "{short}",
        if short == 0 { "" } else { lack(study, wish, record, id).name },
      ])
    }

    opening_heirs = heirs.count(study, grown.stand.trees)
  })

  output.take_text()
}

fn no_target(layout: Layout) -> Mistake {
  Mistake { message: "the plan \"{layout.plan.name}\" has no heirs_per_old_tree, and so no target" }
}

// Why the year's planting left a species below its target. While there are seedlings and workdays,
// planting stops only once every square has been tried.
fn lack(study: Study, wish: Planting, record: Record, id: SpeciesId) -> Lack {
  offer = study.parish.offer_in(record.year)
  if record.accounts[id].planted == offer.seedlings_of(study.species[id]) { return :seedlings }

  cost = study.parish.workdays_for.of_seedling(wish.watering_years)
  if offer.workdays - record.work.workdays < cost { :workdays } else { :room }
}
