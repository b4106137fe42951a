// One year's jobs and where each is, as CSV for the volunteers to take to the field.
import csv
import ./forest { Luck, Record }
import ./grid { Square, square_metres }
import ./parish { Year }
import ./stand { SpeciesId, Tree }
import ./study { Study }
import ./wall { Facing, Side }
import ./work { Layout }

// In the order that they're listed.
type Kind = gate | wall | plant | water

data Job { kind: Kind, square: Square, side: Facing? = none, species: SpeciesId? = none }

pub fn for_year(study: Study, layout: Layout, luck: Luck, year: Year) -> Text {
  var sheet = csv.Writer.for_people(',', line_ending: :lf)
  sheet.write_row(["job", "line", "column", "east_m", "south_m", "side", "species"])

  _ = forest.grow(study, layout, luck, year, (_, record) => {
    if record.year != year { return }
    for job in jobs_in(layout, record) {
      sheet.write_row([
        job.kind.name,
        "{job.square.row + 1}",
        "{job.square.column + 1}",
        centre_m(job.square.column),
        centre_m(job.square.row),
        job.side?.name else "",
        if job.species is some(id) { study.species[id].name } else { "" },
      ])
    }
  })

  sheet.take_text()
}

fn centre_m(position: Int) -> Text { ((F64(position) + 0.5) * F64(square_metres)).to_fixed(1) }

// The gates are listed whenever there's walling, so that nobody builds across one.
fn jobs_in(layout: Layout, record: Record) -> List<Job> {
  var jobs = List<Job>()
  if layout.line is some(line) and not record.built.is_empty() {
    jobs.append(line.gates.map(gate => on_side(:gate, gate)))
    jobs.append(record.built.map(at => on_side(:wall, line.sections[at])))
  }

  jobs.append(record.work.planted.map(seedling => for_tree(:plant, seedling)))
  jobs.append(record.watered.map(tree => for_tree(:water, tree)))

  // The sort is stable, and a line has each square's sides in order.
  jobs.sorted_by(job => (Int(job.kind), job.square.row, job.square.column))
}

fn on_side(kind: Kind, side: Side) -> Job { Job { kind, square: side.inside, side: side.facing() } }

fn for_tree(kind: Kind, tree: Tree) -> Job {
  Job { kind, square: tree.square, species: tree.species }
}
