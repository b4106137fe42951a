import ./forest { Luck }
import ./grid { Square }
import ./samples { small_study, tree, weira }

test "the survey's map has a crown for each tree, coloured by what it is" {
  sample = small_study()
  layout = Layout.new(sample, sample.parish.plans[2])
  svg = map(sample, layout, Forest.new(sample, layout, Luck { seed: 1, run: 1 }), "Today")
    .into_text()
  expect Crown.all.map(crown => svg.count(crown.colour)) == [4, 0, 1]
  expect svg.contains("<title>weira, 16 m</title>") and not svg.contains("<line")
}

test "a section is drawn along the side that its squares share" {
  inside = Square { column: 2, row: 3 }
  expect wall_shape(Side { inside, outside: inside.moved(1, 0) }).text()
    == "<line x1='15' y1='15' x2='15' y2='20'/>"
  expect wall_shape(Side { inside, outside: inside.moved(0, -1) }).text()
    == "<line x1='10' y1='15' x2='15' y2='15'/>"
}

test "a crown is drawn in its own square, and is a successor's once it's adult" {
  (height_m, crown) = each((7.9, Crown.sapling), (8.0, Crown.successor))
  svg = crown_shape(small_study(), tree(weira, 7, 2, height_m, :planted)).into_text()
  numbers = svg.split('"').filter_map(part => part.to_float())
  expect 35.0 < numbers[0] < 40.0 and 10.0 < numbers[1] < 15.0
  expect svg.contains(crown.colour)
}

test "a map shows the sections that stand, and no others, so the gates are seen to be open" {
  sample = small_study()
  layout = Layout.new(sample, sample.parish.plans[2])
  line = layout.line else panic("the plan has a wall")
  _ = forest.grow(sample, layout, Luck { seed: 1, run: 1 }, 5, (grown, record) => {
    svg = map(sample, layout, grown, "").into_text()
    for at, side in line.sections {
      expect svg.contains(wall_shape(side).text()) == grown.wall.is_standing[at]
    }

    expect svg.count("<line") == line.sections.size - grown.wall.missing()
    if record.year == 5 { expect grown.wall.missing() == 0 }
  })
}
