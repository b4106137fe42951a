// Judges each plan, over many runs of luck, by whether young trees replace the old canopy.
import parallel
import ./canopy
import ./forest { Forest, Luck, RunNumber, hundredths_so_far, planted_so_far }
import ./grid { square_metres }
import ./parish { Workdays, last_year }
import ./species { Species }
import ./stand { SpeciesId, Tree }
import ./study { Study }
import ./work { Layout }

// How one run ended.
pub data Run {
  luck: Luck,
  successors: List<Int>,  // for each species
  // The number of old trees for which there's a successor of the same species. A glut of one
  // species can't hide the lack of another.
  old_replaced: Int,
  canopy_ha: F64,
  planted: Int,
  workdays: Workdays,
}

pub data Outcome { layout: Layout, runs: List<Run> }

// A species, and the number of runs in which it had no successor.
pub data Unrenewed { species: SpeciesId, runs: Int }

// The plan that replaces most of the old trees comes first, or in a tie, the one with less work.
pub fn compare(study: Study, seed: Int, runs: RunNumber) -> List<Outcome> {
  // Every plan is there, and each has the same runs of luck, numbered from 1.
  claim result.size == study.parish.plans.size
  claim every plan in study.parish.plans {
    any outcome in result { identical(outcome.layout.plan, plan) }
  }

  claim every outcome in result {
    outcome.runs.size == runs and every at in 0..outcome.runs.size {
      identical(outcome.runs[at], run(study, outcome.layout, Luck { seed, run: u32(at + 1) }))
    }
  }

  claim every a in 0..result.size, b in 0..a { not is_better(result[a], result[b]) }

  best_first(study.parish.plans.map(plan => {
    layout = Layout.new(study, plan)
    Outcome {
      layout,
      runs: parallel.filled_by(runs, at => run(study, layout, Luck { seed, run: u32(at + 1) })),
    }
  }))
}

spec fn is_better(one: Outcome, other: Outcome) -> Bool {
  gain = one.runs.sum(run => run.old_replaced) - other.runs.sum(run => run.old_replaced)
  extra_work = one.runs.sum(run => run.workdays.units) - other.runs.sum(run => run.workdays.units)
  gain > 0 or (gain == 0 and extra_work < 0)
}

// This adds up whole numbers, since the rounding in a sum of shares would break ties at random.
fn best_first(outcomes: [Outcome]) -> List<Outcome> {
  outcomes.sorted_by(outcome => {
    (-outcome.runs.sum(run => run.old_replaced), outcome.runs.sum(run => run.workdays.units))
  })
}

fn run(study: Study, layout: Layout, luck: Luck) -> Run {
  claim before forest.grow(given, marked, drawn, _, _) {
    identical(given, study) and identical(marked, layout) and drawn == luck
  }

  // The totals are the sums of the hundred years' records, which the books print one by one.
  claim result.luck == luck and Forest.step.calls.size == 100
  claim result.planted == planted_so_far()
  claim result.workdays.units == hundredths_so_far()

  // Successors are counted in the forest that the last year left.
  claim result.successors.size == study.species.size
  claim last Forest.step(ended) returned _ and every id, species in study.species {
    result.successors[id] == ended.stand.trees.count(tree => {
      tree.species == id and tree.origin is not :surveyed_old and tree.height_m >= species.adult_m
    })
  }

  // An old tree is replaced only by a successor of its own species, one for one.
  claim result.old_replaced == range_list(0, study.species.size).sum(id => {
    min(
      study.survey.count(tree => tree.species == id and tree.origin is :surveyed_old),
      result.successors[id],
    )
  })

  grown = forest.grow(study, layout, luck, last_year, (_, _) => {})
  successors = count_successors(study.species, grown.stand.trees)
  Run {
    luck,
    successors,
    old_replaced: count_replaced(study.count_old(), successors),
    canopy_ha: canopy_hectares(study, grown.stand.trees),
    planted: grown.planted,
    workdays: grown.workdays,
  }
}

pub fn is_successor(species: Species, tree: Tree) -> Bool {
  tree.origin is not :surveyed_old and species.is_adult_at(tree.height_m)
}

fn count_successors(all_species: [Species], trees: [Tree]) -> List<Int> {
  List.filled_by(all_species.size, id => {
    trees.count(tree => tree.species == id and is_successor(all_species[id], tree))
  })
}

fn count_replaced(old_trees: [Int], successors: [Int]) -> Int {
  claim result == range_list(0, old_trees.size).sum(id => min(old_trees[id], successors[id]))

  var replaced = 0
  for id, count in old_trees { replaced += min(count, successors[id]) }
  replaced
}

// The ground that's under the crowns of adult trees.
pub fn canopy_hectares(study: Study, trees: [Tree]) -> F64 {
  covered = canopy.cover(study.site, study.species, trees, tree => {
    study.species[tree.species].is_adult_at(tree.height_m)
  })

  covered.squares().sum(square => covered.at(square)) * F64(square_metres * square_metres)
    / 10_000.0
}

pub fn Outcome.mean(self, measure: fn(Run) -> F64) -> F64 { @runs.sum(measure) / F64(@runs.size) }

// The runs from worst to best.
pub fn Outcome.ranked_runs(self) -> List<Run> { @runs.sorted_by(run => run.old_replaced) }

// No more than half of the runs did worse than this, and no more than half did better.
pub spec fn is_typical(run: Run, runs: [Run]) -> Bool {
  2 * runs.count(other => other.old_replaced < run.old_replaced) <= runs.size
    and 2 * runs.count(other => other.old_replaced > run.old_replaced) <= runs.size
}

// The middle run, or the worse of the two middle ones.
pub fn Outcome.typical_run(self) -> Run {
  require not @runs.is_empty()
  claim is_typical(result, @runs) and any run in @runs { identical(run, result) }

  ranked = @ranked_runs()
  middle = (ranked.size - 1) / 2
  ranked[middle]
}

// The species that were left without a successor in any run, the most frequent first. One that
// wasn't surveyed counts only if the plan is to plant it, which a plan with a target never is.
pub fn Outcome.unrenewed(self, study: Study) -> List<Unrenewed> {
  claim every id in 0..study.species.size {
    result.any(named => named.species == id)
      == ((study.survey.any(tree => tree.species == id)
          or (@layout.plan.planting?.heirs_wanted() is none
            and study.parish.supplies(@layout.plan, study.species[id])))
        and @runs.any(run => run.successors[id] == 0))
  }

  claim every named in result {
    named.runs == @runs.count(run => run.successors[named.species] == 0)
  }

  has_target = @layout.plan.planting?.heirs_wanted() is not none
  List
    .filled_by(study.species.size, species => {
      Unrenewed { species, runs: @runs.count(run => run.successors[species] == 0) }
    })
    .filter(named => {
      is_surveyed = study.survey.any(tree => tree.species == named.species)
      is_supplied = study.parish.supplies(@layout.plan, study.species[named.species])
      named.runs > 0 and (is_surveyed or (is_supplied and not has_target))
    })
    .sorted_by(named => -named.runs)
}
