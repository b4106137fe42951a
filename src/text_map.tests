import ./forest { Luck }
import ./samples { small_study, tree, weira }

fn map_after(sample: Study, plan: Size, years: Int) -> List<Text> {
  layout = Layout.new(sample, sample.parish.plans[plan])
  grown = forest.grow(sample, layout, Luck { seed: 1, run: 1 }, years, (_, _) => {})
  draw(sample, layout, grown).lines().map(line => Text(line))
}

test "the map tells old canopy from new, saplings and open floor" {
  var sample = small_study()
  sample.survey = [
    tree(weira, 3, 5, 20.0, :surveyed_old),
    tree(weira, 7, 2, 9.0),
    tree(weira, 7, 6, 3.0),
    tree(weira, 6, 6, 1.0),
  ]
  expect map_after(sample, 0, 0)[1..9] == [
    " ....=.....",
    " ....=.....",
    " ..__E__Nxx",
    " ..__=_+_xx",
    " .._GGC+_xx",
    " ..OOO___xx",
    " .._O___yxx",
    " ..........",
  ]
}

test "a finished wall is drawn around the forest, with the path open" {
  lines = map_after(small_study(), 2, 10)
  expect lines[1] == " ..##=###.."
  expect lines[9] == "   ######"
}
