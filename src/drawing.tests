import ./forest { Luck }
import ./grid { Square }
import ./samples { small_study }

test "the survey's map has a crown for each tree, coloured by what it is" {
  sample = small_study()
  layout = Layout.new(sample, sample.parish.plans[2])
  svg = map(sample, layout, Forest.new(sample, layout, Luck { seed: 1, run: 1 }), "Today")
    .into_text()
  expect Crown.all.map(crown => svg.count(crown.colour)) == [4, 0, 1]
  expect svg.contains("<title>weira, 16 m</title>") and not svg.contains("<line")
}

test "a section is drawn along the side that its squares share" {
  inside = Square { column: 2, row: 3 }
  expect wall_shape(Side { inside, outside: inside.moved(1, 0) }).text()
    == "<line x1='15' y1='15' x2='15' y2='20'/>"
  expect wall_shape(Side { inside, outside: inside.moved(0, -1) }).text()
    == "<line x1='10' y1='15' x2='15' y2='15'/>"
}
