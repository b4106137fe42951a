import ./forest { Luck }
import ./openings_model { open_study, wide_openings_of }
import ./outcome { Run }
import ./parish { Plan, Walling, Workdays }
import ./samples { site_of, small_study, tree }
import ./species { Species }
import ./work { Layout }

fn run_of(successors: [Int], replaced: Int, planted: Int = 0) -> Run {
  Run {
    luck: Luck { seed: 1, run: 1 },
    successors,
    old_replaced: replaced,
    canopy_ha: F64(replaced) / 10.0,
    planted,
    workdays: Workdays(3 * planted),
  }
}

test "the comparison prints each plan's averages, its range and who has no successors" {
  // The survey has three old weiras and an old bisana. It found only a sapling of the third kind.
  var sample = small_study()
  sample.species.push(Species { ..sample.species[0], name: "tid" })
  sample.survey.push(tree(2, 0, 0, 1.0, :surveyed_young))
  layouts = sample.parish.plans.map(plan => Layout.new(sample, plan))
  outcomes = [
    Outcome {
      layout: layouts[2],
      runs: [run_of([5, 1, 1], 4, 10), run_of([1, 2, 3], 2, 20), run_of([2, 9, 1], 3, 60)],
    },
    Outcome {
      layout: layouts[0],
      runs: [run_of([0, 0, 0], 0), run_of([2, 0, 0], 2), run_of([1, 0, 4], 1)],
    },
  ]

  expect for_terminal(sample, outcomes) == """
    The survey has 4 old trees, with 0.02 ha of canopy.
    These are the averages of 3 runs of each plan at year 100, with the best plan first.

    Plan       Old trees replaced  Worst to best  Canopy ha  Planted  Workdays
    all                       75%    50% to 100%       0.30       30        90
    no-action                 25%      0% to 50%       0.10        0         0

    Successors: trees that have grown into adults since the survey
    Species  Old trees  all  no-action
    weira            3  2.7        1.0
    bisana           1  4.0        0.0
    tid              0  1.7        1.3

    Species with no successors, and in how many runs
    all        none
    no-action  bisana (3 of 3), tid (2 of 3), weira (1 of 3)

    """
}

test "a name in the parish's files can't control the terminal" {
  var sample = small_study()
  sample.species[0].name = "we\u{1b}[2Jira"
  sample.parish.plans[0].name = "no\u{1b}[2Jne"
  layout = Layout.new(sample, sample.parish.plans[0])
  expect not for_terminal(sample, [Outcome { layout, runs: [run_of([0, 0], 0)] }])
    .contains("\u{1b}")
}

fn with_wall(sample: Study, name: Str, setback_m: Int) -> Outcome {
  layout = Layout.new(sample, Plan { name, wall: Walling { setback_m } })
  Outcome { layout, runs: [run_of([1, 1], 2)] }
}

test "on any map, the comparison names every opening over 20 m and no other, plan by plan" {
  var named = 0, without = 0
  for seed in 0..1000 {
    sample = open_study(seed)
    outcomes = [with_wall(sample, "best", seed % 12), with_wall(sample, "another", 0)]
    var expected = ""
    for result in outcomes {
      for opening in wide_openings_of(result.layout.line else panic("the plan has a wall")) {
        expected.add("{result.layout.plan.name}: {opening}\n")
        named += 1
      }
    }

    if expected.is_empty() {
      without += 1
    } else {
      expected = "\nOpenings too wide for a gate, which let livestock in\n{expected}"
    }

    expect for_terminal(sample, outcomes).cut_text("\nanother  none\n").1 == expected
  }

  expect named > 500 and without > 10
}

test "of two openings at one place, the wider is named first" {
  (narrow, wide) = (".GGGGG..", ".GGGGGG.")
  (north, south) = each((narrow, wide), (wide, narrow))
  sample = Study { ..small_study(), site: site_of("{north}\nfGGGGGGf\n{south}\n") }
  expect for_terminal(sample, [with_wall(sample, "wall", 0)])
    .ends_with("in\nwall: 30 m at line 2, column 2\nwall: 25 m at line 2, column 2\n")
}
