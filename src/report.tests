import ./forest { Luck }
import ./samples { small_study }

test "a plan's maps are of its middle run, which the page names" {
  sample = small_study()
  (replaced, middle) = each(([2, 4, 0, 3, 1], 1), ([0, 4, 3, 1, 2], 5), ([4, 0, 1, 3], 3))
  var judged = copy outcome.compare(sample, 9, u32(replaced.size))[0]
  for at, count in replaced { judged.runs[at].replaced = count }

  page = plan_section(sample, judged).into_text()
  expect page.contains("It replaces 50% of the old trees.")
  expect page.contains("The maps show run {middle}, a typical one.")
  for year in [25, 50, 100] {
    luck = Luck { seed: 9, run: u32(middle) }
    grown = forest.grow(sample, judged.layout, luck, year, (_, _) => {})
    expect page.contains(drawing.map(sample, judged.layout, grown, "Year {year}").text())
  }
}
