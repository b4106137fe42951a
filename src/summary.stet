// The comparison of the plans, in words and tables.
import printf
import unicode { Align }
import ./outcome { Unrenewed, Outcome }
import ./study { Study }

// Rows of cells, of which the first is the header.
pub type Table = List<List<Text>>

pub fn introduction(study: Study, outcomes: [Outcome]) -> Text {
  old_trees = study.count_old().sum().with_noun("old tree", "old trees")
  canopy_ha = outcome.canopy_hectares(study, study.survey).to_fixed(2)
  runs = outcomes[0].runs.size.with_noun("run", "runs")
  "The survey has {old_trees}, with {canopy_ha} ha of canopy.\n"
    + "These are the averages of {runs} of each plan at year 100, with the best plan first."
}

pub fn plans_table(study: Study, outcomes: [Outcome]) -> Table {
  var rows: Table = [
    ["Plan", "Old trees replaced", "Worst to best", "Canopy ha", "Planted", "Workdays"],
  ]
  for result in outcomes {
    shares = result.ranked_runs().map(run => percent_of_old(study, F64(run.old_replaced)))
    rows.push([
      result.layout.plan.name,
      share_replaced(study, result),
      "{shares[0]} to {shares[shares.size - 1]}",
      result.mean(run => run.canopy_ha).to_fixed(2),
      result.mean(run => F64(run.planted)).to_fixed(0),
      result.mean(run => F64(run.workdays)).to_fixed(0),
    ])
  }

  rows
}

pub const successors_caption = "Successors: trees that have grown into adults since the survey"

pub fn successors_table(study: Study, outcomes: [Outcome]) -> Table {
  var rows: Table = [["Species", "Old trees"]]
  for result in outcomes { rows[0].push(result.layout.plan.name) }
  for id, old_trees in study.count_old() {
    var row: List<Text> = [study.species[id].name, "{old_trees}"]
    for result in outcomes {
      row.push(result.mean(run => F64(run.successors[id])).to_fixed(1))
    }

    rows.push(row)
  }

  rows
}

// Names the species that a plan leaves without successors, and says how often.
pub fn unrenewed(study: Study, result: Outcome) -> Text {
  names = result.unrenewed(study).map(named => {
    "{study.species[named.species].name} ({named.runs} of {result.runs.size})"
  })

  if names.is_empty() { "none" } else { names.join(", ") }
}

pub const openings_caption = "Openings too wide for a gate, which let livestock in"

// The width of each such opening in a plan's wall, and its place in site.txt.
pub fn wide_openings(result: Outcome) -> List<Text> {
  line = result.layout.line else return []
  line.wide_openings.map(opening => {
    "{opening.width_m} m at line {opening.place.row + 1}, column {opening.place.column + 1}"
  })
}

pub fn for_terminal(study: Study, outcomes: [Outcome]) -> Text {
  var text = "{introduction(study, outcomes)}\n\n{aligned(plans_table(study, outcomes))}\n"
  text.add("{successors_caption}\n{aligned(successors_table(study, outcomes))}\n")
  text.add("Species with no successors, and in how many runs\n")
  rows: Table = outcomes.map(result => [result.layout.plan.name, unrenewed(study, result)])
  text.add(unicode.format_table(printable(rows), [:left, :left]))

  openings = outcomes.flat_map(result => {
    name = printf.replace_control_chars(result.layout.plan.name)
    wide_openings(result).map(opening => "{name}: {opening}\n")
  })

  if not openings.is_empty() { text.add("\n{openings_caption}\n{openings.join("")}") }
  text
}

// The share of the old trees that a plan replaces, on average.
pub fn share_replaced(study: Study, result: Outcome) -> Text {
  percent_of_old(study, result.mean(run => F64(run.old_replaced)))
}

fn percent_of_old(study: Study, trees: F64) -> Text {
  "{(100.0 * trees / F64(study.count_old().sum())).to_fixed(0)}%"
}

fn aligned(rows: Table) -> Text {
  alignments = List.filled_by(rows[0].size, at => if at == 0 { Align.left } else { Align.right })
  unicode.format_table(printable(rows), alignments)
}

// A control character in a name, such as a line break, would put the columns out of line.
fn printable(rows: Table) -> Table {
  rows.map(row => row.map(cell => printf.replace_control_chars(cell)))
}
