// One year's jobs and where each is, as CSV for the volunteers to take to the field.
import csv
import ./forest { Luck }
import ./grid { Square, square_metres }
import ./parish { Year }
import ./planting { all_of }
import ./side { Facing, Side }
import ./stand { SpeciesId, Tree }
import ./study { Study }
import ./work { Layout, Work }

// In the order that they're listed.
type Kind = gate | wall | plant | water

data Job { kind: Kind, square: Square, side: Facing? = none, species: SpeciesId? = none }

pub fn for_year(study: Study, layout: Layout, luck: Luck, year: Year) -> Text {
  var sheet = csv.Writer.for_people(',', line_ending: :lf)
  sheet.write_row(["job", "line", "column", "east_m", "south_m", "side", "species"])

  _ = forest.grow(study, layout, luck, year, (_, record) => {
    if record.year != year { return }
    for job in jobs_in(layout, record.work) {
      sheet.write_row([
        job.kind.name,
        "{job.square.row + 1}",
        "{job.square.column + 1}",
        centre_m(job.square.column),
        centre_m(job.square.row),
        job.side?.name else "",
        if job.species is some(id) { study.species[id].name } else { "" },
      ])
    }
  })

  sheet.take_text()
}

fn centre_m(position: Int) -> Text { ((F64(position) + 0.5) * F64(square_metres)).to_fixed(1) }

// The gates are listed whenever there's walling, so that nobody builds across one.
fn jobs_in(layout: Layout, work: Work) -> List<Job> {
  // There are as many of each job as the work has, and each of the work's is there.
  claim result.count(job => job.kind is :plant) == all_of(work.planted).size
  claim every seedling in all_of(work.planted) {
    any job in result { is_for(job, :plant, seedling) }
  }

  claim result.count(job => job.kind is :water) == work.watered.size
  claim every watering in work.watered {
    any job in result { is_for(job, :water, watering.tree) }
  }

  claim result.count(job => job.kind is :wall) == work.built.size
  claim every at in work.built {
    layout.line?.sections.get(at) is some(side) and any job in result { is_on(job, :wall, side) }
  }

  claim result.count(job => job.kind is :gate)
    == if work.built.is_empty() { 0 } else { layout.line?.gates.size else 0 }
  claim if layout.line is some(line) and not work.built.is_empty() {
    every gate in line.gates {
      any job in result { is_on(job, :gate, gate) }
    }
  }

  var jobs = List<Job>()
  if not work.built.is_empty() {
    line = layout.line else panic("only a plan with a wall builds one")
    jobs.append(line.gates.map(gate => on_side(:gate, gate)))
    for at in work.built { jobs.push(on_side(:wall, line.sections[at])) }
  }

  jobs.append(work.planted.seedlings().map(seedling => for_tree(:plant, seedling)))
  jobs.append(work.watered.map(watering => for_tree(:water, watering.tree)))

  // The sort is stable, and a line has each square's sides in order.
  jobs.sorted_by(job => (Int(job.kind), job.square.row, job.square.column))
}

spec fn is_on(job: Job, kind: Kind, side: Side) -> Bool {
  job.kind == kind and job.square == side.inside and job.side == side.facing()
}

spec fn is_for(job: Job, kind: Kind, tree: Tree) -> Bool {
  job.kind == kind and job.square == tree.square and job.species == tree.species
}

fn on_side(kind: Kind, side: Side) -> Job { Job { kind, square: side.inside, side: side.facing() } }

fn for_tree(kind: Kind, tree: Tree) -> Job {
  Job { kind, square: tree.square, species: tree.species }
}
