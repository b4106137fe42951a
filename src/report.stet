// The comparison as one web page, with maps of each plan's future canopy.
import markup
import ./drawing
import ./forest { Forest }
import ./grid { square_metres }
import ./outcome { Outcome, is_typical }
import ./parish { last_year }
import ./study { Study }
import ./summary { Table }

const style: Html = embed "style.html"
const mapped_years = [25, 50, last_year]

pub fn page(study: Study, outcomes: [Outcome]) -> Html {
  first = outcomes[0]
  surveyed = Forest.new(study, first.layout, first.runs[0].luck)
  today = drawing.map(study, first.layout, surveyed, "The survey")
  sections = outcomes.map(result => plan_section(study, result))
  """
    <!doctype html>
    <html lang="en"><meta charset="utf-8"><meta name="viewport" content="width=device-width">
    <title>Church forest renewal</title>
    {style}
    <h1>Church forest renewal</h1>
    <p>{summary.introduction(study, outcomes)}</p>
    {html_table(summary.plans_table(study, outcomes))}
    <h2>{summary.successors_caption}</h2>
    {html_table(summary.successors_table(study, outcomes))}
    <h2>The forest today</h2>
    <div class="maps">{today}</div>
    {drawing.legend()}
    {sections}
    </html>

    """
}

// The maps follow the middle run, so that they show neither the best luck nor the worst.
fn plan_section(study: Study, judged: Outcome) -> Html {
  claim before forest.grow(_, layout, luck, _, _) {
    identical(layout, judged.layout)
      and any run in judged.runs { run.luck == luck and is_typical(run, judged.runs) }
  }

  luck = judged.typical_run().luck
  var maps = List<Html>()
  _ = forest.grow(study, judged.layout, luck, last_year, (grown, record) => {
    if mapped_years.has(record.year) {
      maps.push(drawing.map(study, judged.layout, grown, "Year {record.year}"))
    }
  })

  wall = if judged.layout.line is some(line) {
    "Its wall is {line.sections.size * square_metres} m long. "
  } else {
    ""
  }

  openings = summary.wide_openings(judged)
  warning: Html = if openings.is_empty() {
    ""
  } else {
    "<p><b>{summary.openings_caption}:</b> {openings.join("; ")}</p>"
  }

  """
    <section><h2>Plan: {judged.layout.plan.name}</h2>
    <p>It replaces {summary.share_replaced(study, judged)} of the old trees. {wall}The maps show run {luck.run}, a typical one.</p>{warning}
    <p><b>Species with no successors, and in how many runs:</b> {summary.unrenewed(study, judged)}</p>
    <div class="maps">{maps}</div></section>
    """
}

fn html_table(rows: Table) -> Html {
  var header = List<Html>(), body = List<Html>()
  for cell in rows[0] { header.push("<th>{cell}</th>") }
  for row in rows[1..] {
    var cells = List<Html>()
    for cell in row { cells.push("<td>{cell}</td>") }
    body.push("<tr>{cells}</tr>")
  }

  "<div class='table'><table><tr>{header}</tr>{body}</table></div>"
}
