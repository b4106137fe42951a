import ./random_parishes { planting_study, replanting_study }
import ./samples

const compass = [("north", 0, -1), ("east", 1, 0), ("south", 0, 1), ("west", -1, 0)]

// Goes over the whole map once for each kind of job, and writes down those that it finds.
fn modelled_sheet(
  sample: Study,
  gates: [Side],
  built: [Side],
  planted: [Tree],
  watered: [Tree],
) -> Text {
  var text = "job,line,column,east_m,south_m,side,species\n"
  for (job, sides) in [("gate", gates), ("wall", built)] {
    for inside in sample.site.map.squares() {
      for (name, east, south) in compass {
        if sides.has(Side { inside, outside: inside.moved(east, south) }) {
          text.add("{job},{place(inside)},{name},\n")
        }
      }
    }
  }

  for (job, trees) in [("plant", planted), ("water", watered)] {
    for square in sample.site.map.squares() {
      for tree in trees {
        if tree.square == square { text.add("{job},{place(square)},,species {tree.species}\n") }
      }
    }
  }

  text
}

fn place(square: Square) -> Text {
  "{square.row + 1},{square.column + 1},{5 * square.column + 2}.5,{5 * square.row + 2}.5"
}

// This tells the walling from the wall itself, so here a wall either lasts or falls every year.
test "in any parish, a sheet has the walling, planting and watering that were done" {
  set_time_limit(120s)
  var listed = Map<Text, Int>()
  replant = each(false, true)
  for seed in 0..60 {
    may_have_target = seed % 3 != 0
    var sample = if replant {
      replanting_study(seed, may_have_target)
    } else {
      planting_study(seed, may_have_target)
    }

    does_last = seed % 2 == 0
    sample.parish.wall_life_years = if does_last { Int.max_value() } else { 1 }

    (layout, luck) = (Layout.new(sample, sample.parish.plans[0]), Luck { seed, run: 2 })
    var trees = sample.survey, standing = List<Side>()
    _ = forest.grow(sample, layout, luck, 12, (grown, record) => {
      built = grown.standing_sections(layout).filter(side => not standing.has(side))
      gates: [Side] = if layout.line is some(line) and built.size > 0 { line.gates } else { [] }
      in_the_ground = trees + record.work.planted.seedlings()
      watered = record.work.watered.map(watering => in_the_ground[watering.at])

      sheet = for_year(sample, layout, luck, record.year)
      expect sheet == modelled_sheet(sample, gates, built, record.work.planted.seedlings(), watered)
      for row in sheet.lines()[1..] { listed.increment(row.cut(',').0) }

      trees = grown.stand.trees
      if does_last { standing = grown.standing_sections(layout) }
    })
  }

  expect listed.size == 4 and listed.all((_, rows) => rows > 200)
}

test "a wall that's partly fallen is mended in the sections that are missing" {
  sample = samples.small_study()
  (layout, luck) = (Layout.new(sample, sample.parish.plans[2]), Luck { seed: 1, run: 1 })
  var standing = List<Side>(), mended = 0
  _ = forest.grow(sample, layout, luck, 100, (grown, record) => {
    listed = jobs_in(layout, record.work).filter(job => job.kind is :wall)
    now = grown.standing_sections(layout)
    expect listed.size == record.work.built.size
    expect listed.all(job => now.any(side => job == on_side(:wall, side)))
    expect now.all(side => standing.has(side) or listed.has(on_side(:wall, side)))
    if record.year > 10 { mended += listed.size }
    standing = now
  })

  expect mended > 30
}
