import ./forest { Luck }
import ./openings_model { open_study, wide_openings_of }
import ./samples { small_study }

test "a plan's maps are of its middle run, which the page names" {
  sample = small_study()
  (replaced, middle) = each(([2, 4, 0, 3, 1], 1), ([0, 4, 3, 1, 2], 5), ([4, 0, 1, 3], 3))
  var judged = copy outcome.compare(sample, 9, u32(replaced.size))[0]
  for at, count in replaced { judged.runs[at].old_replaced = count }

  page = plan_section(sample, judged).into_text()
  expect page.contains("It replaces 50% of the old trees.")
  expect page.contains("The maps show run {middle}, a typical one.")
  for year in [25, 50, 100] {
    luck = Luck { seed: 9, run: u32(middle) }
    grown = forest.grow(sample, judged.layout, luck, year, (_, _) => {})
    expect page.contains(drawing.map(sample, judged.layout, grown, "Year {year}").text())
  }
}

test "each plan's section names the species with no successors, and the tables are whole" {
  sample = small_study()
  var outcomes = outcome.compare(sample, 1, 2)
  for edit judged in outcomes {
    for edit run in judged.runs { run.successors = [1, 1] }
  }

  outcomes[1].runs[0].successors = [0, 1]
  outcomes[2].runs[0].successors = [1, 0]
  outcomes[2].runs[1].successors = [0, 0]
  parts = page(sample, outcomes).into_text().split_text("<section>").map(part => Text(part))
  expect parts.size == 4
  for at, named in ["none", "weira (1 of 2)", "bisana (2 of 2), weira (1 of 2)"][..] {
    expect parts[at + 1].starts_with("<h2>Plan: {outcomes[at].layout.plan.name}</h2>")
    expect parts[at + 1].contains("in how many runs:</b> {named}</p>")
  }

  for rows in [summary.plans_table(sample, outcomes), summary.successors_table(sample, outcomes)] {
    for row in rows[1..] {
      expect parts[0].contains("<tr><td>{row.join("</td><td>")}</td></tr>")
    }
  }
}

test "on any map, a plan's section names every opening over 20 m in its wall, and no other" {
  var named = 0
  for seed in 0..20 {
    sample = open_study(seed)
    for judged in outcome.compare(sample, 1, 1) {
      expected = judged.layout.line.map(line => wide_openings_of(line)) else []
      (_, rest) = plan_section(sample, judged).text().cut_text("which let livestock in:</b> ")
      expect (rest?.cut_text("</p>").0 else "") == expected.join("; ")
      named += expected.size
    }
  }

  expect named > 10
}
