// What a wide opening costs, and how the commands name it.
import server/scenarios { run_command }
import ../folders { bare }
import ../main { printed_rows, with_folder, with_sample }
import ../parish { Plan, Planting, Walling }

// A forest of six rows, of which the first few have gathering ground to their west.
fn open_to_the_west(rows: Int) -> Text {
  pasture = "..........\n".repeat(2)
  pasture + "GGGfffff..\n".repeat(rows) + "...fffff..\n".repeat(6 - rows) + pasture
}

test "livestock kill what's planted behind a wall that's nearly all opening" with scenarios {
  ground = "GGGGGGGGGGGGGGGG\n"
  map = ground.repeat(5)
    + "GGGGGGfffffGGGGG\n".repeat(3)
    + ground.repeat(4)
    + "GGGGGGGG.GGGGGGG\n"
    + ground
  plan = Plan {
    name: "wide-wall",
    wall: Walling { setback_m: 25 },
    planting: Planting { zone: :gaps },
  }

  with_folder(bare(map, plan), () => {
    rows = printed_rows("ledger p wide-wall").map(row => row.join(","))
    expect rows[1] == "1,Tid,1,0,12,12,0,0,0,0,1,0"
    expect rows[2..] == List.filled_by(99, at => "{at + 2},Tid,0,0,0,0,0,0,0,0,0,0")
  })
}

test "nobody builds, pays for or misses any wall in a wide opening" with scenarios {
  with_folder(bare(open_to_the_west(6)), () => {
    rows = printed_rows("work p wide-wall").map(row => row.join(","))
    expect rows[1] == "1,normal,120,0,0,0,120.00,1000.00"
    expect rows[2..] == List.filled_by(99, at => "{at + 2},normal,0,0,0,0,0.00,0.00")
    expect run_command("report p --runs 1").stdout.contains("Its wall is 120 m long.")
  })
}

// What compare prints after the species with no successors.
fn after_the_species(map: Str) -> Text {
  bare(map).write()
  outcome = run_command("compare p --runs 2")
  expect outcome.exit_code == 0 and outcome.stderr == ""
  outcome.stdout.split_text("Tid (2 of 2)\n").last() else panic("a split has a part")
}

const openings_heading = "\nOpenings too wide for a gate, which let livestock in\n"

test "compare ends by naming an opening over 20 m, and otherwise adds nothing" with scenarios {
  with_sample(() => {
    expect after_the_species(open_to_the_west(4)) == ""
    expect after_the_species(open_to_the_west(5))
      == openings_heading + "wide-wall: 25 m at line 3, column 3\n"

    bare(open_to_the_west(6)).write()
    expect run_command("compare p --runs 2").stdout == """
      The survey has 1 old tree, with 0.00 ha of canopy.
      These are the averages of 2 runs of each plan at year 100, with the best plan first.

      Plan       Old trees replaced  Worst to best  Canopy ha  Planted  Workdays
      no-action                  0%       0% to 0%       0.00        0         0
      wall                       0%       0% to 0%       0.00        0       105
      wide-wall                  0%       0% to 0%       0.00        0       120

      Successors: trees that have grown into adults since the survey
      Species  Old trees  no-action  wall  wide-wall
      Tid              1        0.0   0.0        0.0

      Species with no successors, and in how many runs
      no-action  Tid (2 of 2)
      wall       Tid (2 of 2)
      wide-wall  Tid (2 of 2)

      Openings too wide for a gate, which let livestock in
      wide-wall: 30 m at line 3, column 3

      """
  })
}

const open_at_both_ends = """
  GGGGG.......
  GGGGG.......
  GGffffffffGG
  GGffffffffGG
  ..ffffCfffGG
  ..ffffffffGG
  ..ffffffffGG
  ............
  ............
  """

test "an opening goes on round corners, and each of a plan's is named" with scenarios {
  with_sample(() => {
    expect after_the_species(open_at_both_ends)
      == openings_heading
        + "wide-wall: 35 m at line 2, column 3\n"
        + "wide-wall: 25 m at line 3, column 11\n"
    expect after_the_species("...............\n.fffffff.fffff.\n.fGGGGGf.fGGGf.\nGGGGGGGGGGGGGGG")
      == openings_heading
        + "wall: 25 m at line 3, column 3\n"
        + "wide-wall: 55 m at line 3, column 3\nwide-wall: 45 m at line 3, column 11\n"
  })
}

test "the report names a plan's wide openings in its own section" with scenarios {
  with_folder(bare(open_at_both_ends), () => {
    page = run_command("report p --runs 2").stdout
    section = page.split_text("<section>").first_where(part => part.contains("Plan: wide-wall<"))
    expect section?.contains(
      "<p><b>Openings too wide for a gate, which let livestock in:</b> "
        + "35 m at line 2, column 3; 25 m at line 3, column 11</p>"
    ) == true
    expect page.count("Openings") == 1
  })
}

test "a plan's name can't break the line that names its opening" with scenarios {
  plan = Plan { name: "wide\nwall", wall: Walling { setback_m: 5 } }
  with_folder(bare(open_to_the_west(6), plan), () => {
    expect run_command("compare p --runs 1").stdout
      .ends_with(openings_heading + "wide\u{fffd}wall: 30 m at line 3, column 3\n")
  })
}
