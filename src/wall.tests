import ./grid { Square }
import ./samples { site_of }

test "a wall protects little until it's nearly whole, and crumbles if it's left" {
  var wall = Wall.unbuilt(100), rng = random.new(1)
  wall.build(wall.first_missing(50))
  expect wall.missing() == 50 and ring_protection(wall.is_standing) < 0.01
  wall.build(wall.first_missing(40))
  expect ring_protection(wall.is_standing).to_fixed(2) == "0.40"
  wall.build(wall.first_missing(10))
  expect wall.missing() == 0 and ring_protection(wall.is_standing) == 0.92
  for _ in 0..20 { wall.crumble(20, edit rng) }
  expect 50 < wall.missing() < 80
}

test "a line that's all gates protects nothing" {
  line = Line.around(site_of("===\n=f=\n==="), 8)
  expect line.sections.is_empty()
  expect Wall.unbuilt(0).protection(line).at(Square { column: 1, row: 1 }) == 0.0
}
