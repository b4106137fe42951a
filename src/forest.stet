// One possible future of the forest under one plan, stepped a year at a time.
import random { Rng }
import ./canopy
import ./grid { Grid }
import ./nature { Conditions }
import ./parish { Workdays, Year }
import ./planting { Season, all_of }
import ./side { Side }
import ./stand { Account, Stand, Tree, balance, census }
import ./study { Study }
import ./wall { Wall, are_missing, went_up }
import ./work {
  Layout, Work, is_in_gateway, keeps_the_rules, plants_by_the_plan, waters_planted_seedlings,
}

pub type RunNumber = u32 where it >= 1, "must be at least 1"

// Names one run of luck. The same one always gives the same future.
pub data Luck { seed: Int, run: RunNumber }

pub type Forest {
  pub readonly stand: Stand,
  pub readonly wall: Wall,
  // The totals of all the work since the survey.
  pub readonly planted: Int = 0,
  pub readonly workdays: Workdays = 0,
  // The weather has a generator to itself, so that every plan meets the same dry years.
  weather: Rng,
  chance: Rng,
}

pub data Record { year: Year, is_dry: Bool, work: Work, accounts: List<Account> }

// The forest on the day of the survey.
pub fn Forest.new(study: Study, layout: Layout, luck: Luck) -> Forest {
  claim identical(result.stand.trees, study.survey) and result.stand.losses.is_empty()
  claim result.wall.is_standing == List.filled(layout.line?.sections.size else 0, false)

  Forest {
    stand: Stand.new(study.species.size, study.survey),
    wall: Wall.unbuilt(layout.line?.sections.size else 0),
    weather: random.stream(luck.seed, 2 * Int(luck.run)),
    chance: random.stream(luck.seed, 2 * Int(luck.run) + 1),
  }
}

fn Forest.step(edit self, study: Study, layout: Layout, year: Year) -> Record {
  claim result.year == year and work.schedule.calls.size == 1
  claim last work.schedule returned jobs and identical(jobs, result.work)
  claim keeps_the_rules(study, study.parish.offer_in(year), result.work)
  claim every seedling in all_of(result.work.planted) {
    not is_in_gateway(layout.line, seedling.square)
  }

  claim @planted == old @planted + all_of(result.work.planted).size
  claim @workdays.units == old @workdays.units + result.work.workdays.units

  // Any target is kept to, and each replacement is for one of the losses that the last year left.
  claim plants_by_the_plan(
    study,
    layout.plan,
    year,
    old @stand.trees,
    old @stand.losses,
    result.work.planted,
  )

  // Nature gets every tree that was alive, along with those planted, and only it changes them.
  claim before nature.pass_year(standing) {
    last work.schedule returned jobs
      and identical(standing.trees, old @stand.trees + all_of(jobs.planted))
  }

  claim last nature.pass_year(left) returned _ and identical(left, @stand)

  claim identical(result.accounts, @stand.accounts)
  claim result.accounts.size == @stand.accounts.size == old @stand.accounts.size
  claim every species in 0..result.accounts.size {
    result.accounts[species].opening == census(old @stand.trees, species)
      and result.accounts[species].planted == census(all_of(result.work.planted), species)
      and balance(result.accounts[species]) == census(@stand.trees, species)
  }

  // The trees that get water are exactly those whose watering is in the record, and so paid for.
  claim nature.pass_year.calls.size == 1
  claim every nature.pass_year(conditions: met) returned _ {
    every at: Int {
      met.watered.has(at) == result.work.watered.any(watering => watering.at == at)
    }
  }

  claim waters_planted_seedlings(old @stand.trees, result.work)

  // The wall gains exactly the sections in the record, and loses only those that crumbled.
  claim @wall.is_standing.size == old @wall.is_standing.size and Wall.crumble.calls.size == 1
  claim every Wall.crumble(crumbled) returned _ {
    crumbled.missing() >= old @wall.missing()
      and @wall.missing() == crumbled.missing() - result.work.built.size
      and went_up(result.work.built, crumbled, @wall)
  }

  // The grazing that the trees meet is worked out from that wall.
  claim every grazing(wall: sheltering) returned _ { sheltering == @wall }
  claim before nature.pass_year(conditions: met) {
    last grazing returned risks and identical(risks, met.grazing)
  }

  @stand.open_year()
  @wall.crumble(study.parish.wall_life_years, edit @chance)

  offer = study.parish.offer_in(year)
  season = Season { year, offer, trees: @stand.trees, losses: @stand.losses }
  jobs = work.schedule(study, layout, season, @wall)
  @carry_out(jobs)

  conditions = Conditions {
    is_dry_year: @weather.chance(study.parish.dry_year_percent / 100.0),
    grazing: grazing(study, layout, @wall),
    watered: Set.of(jobs.watered.map(watering => watering.at)),
  }

  nature.pass_year(edit @stand, study.site, study.species, conditions, edit @chance)

  Record { year, is_dry: conditions.is_dry_year, work: jobs, accounts: @stand.accounts }
}

fn Forest.carry_out(edit self, jobs: Work) {
  proved require are_missing(jobs.built, @wall)

  // Every living tree is still there, just as it was.
  claim identical(@stand.trees, old @stand.trees + all_of(jobs.planted))
  claim @wall.missing() == old @wall.missing() - jobs.built.size

  @stand.plant(jobs.planted.seedlings())
  @planted += jobs.planted.count()
  @workdays += jobs.workdays
  @wall.build(jobs.built)
}

pub fn Forest.standing_sections(self, layout: Layout) -> List<Side> {
  claim every side in result { layout.line is some(marked) and marked.sections.has(side) }

  line = layout.line else return []
  var standing = List<Side>()
  for at, side in line.sections {
    if @wall.is_standing[at] { standing.push(side) }
  }

  standing
}

fn grazing(study: Study, layout: Layout, wall: Wall) -> Grid<F64> {
  in_the_open = study.parish.grazing_percent / 100.0
  line = layout.line else return study.site.map.map_squares(_ => in_the_open)
  protection = wall.protection(line)
  protection.map_squares(square => in_the_open * (1.0 - protection.at(square)))
}

// Whether this is the forest as the latest year left it, or before any year, as it was surveyed.
spec fn is_latest(forest: Forest) -> Bool {
  if Forest.step called {
    last Forest.step(left) returned _ and identical(left, forest)
  } else {
    last Forest.new returned surveyed and identical(surveyed, forest)
  }
}

// The seedlings in the records of all the years that have been stepped.
pub spec fn planted_so_far() -> Int {
  Forest.step.calls.sum(year => if year.result is some(record) {
    all_of(record.work.planted).size
  } else {
    0
  })
}

// The workdays in those records, in hundredths.
pub spec fn hundredths_so_far() -> Int {
  Forest.step.calls.sum(year => year.result?.work.workdays.units else 0)
}

// Grows the forest from the survey to the end of `years`, and passes on each year as it ends.
pub fn grow(
  study: Study,
  layout: Layout,
  luck: Luck,
  years: Int,
  note: fn(Forest, Record),
) -> Forest {
  require 0 <= years <= parish.last_year

  // Each year comes once and in order, so that no year's offer is spent twice.
  claim Forest.step.calls.size == years
  claim before Forest.step(_, _, _, year) { year == Forest.step.calls.size + 1 }

  // Each year starts from the forest that the last one left, and the first from the survey.
  claim before Forest.step(opening, given, marked, _) {
    identical(given, study) and identical(marked, layout) and is_latest(opening)
  }

  claim is_latest(result)
  claim result.planted == planted_so_far() and result.workdays.units == hundredths_so_far()
  claim before Forest.new(given, marked, drawn) {
    identical(given, study) and identical(marked, layout) and drawn == luck
  }

  var forest = Forest.new(study, layout, luck)
  for year in 1..years + 1 {
    // These keep the proof from depending on a long search.
    invariant Forest.step.calls.size == year - 1 and is_latest(forest)
    invariant forest.planted == planted_so_far() and forest.workdays.units == hundredths_so_far()

    record = forest.step(study, layout, year)
    note(forest, record)
  }

  forest
}
