const churchyard = """
  ..=...
  ffEfff
  ff=fff
  f+GCfx
  """

test "each character is a square" {
  site = read(churchyard)
  expect (site.map.columns, site.map.rows) == (6, 4)
  expect site.ground(Square { column: 2, row: 1 }) == :entrance
  expect site.ground(Square { column: 5, row: 3 }) == :field
  expect site.ground(Square { column: 6, row: 0 }) is none
  expect site.ground(Square { column: 0, row: -1 }) is none
}

test "only forest and pasture away from an entrance may be planted" {
  site = read(churchyard)
  marks = site.map.squares().map(square => if site.may_plant(square) { "p" } else { "-" })
  expect marks.join("") == "pp-ppp" + "p---pp" + "pp-ppp" + "p---p-"
}

test "a map saved on Windows is read" { expect read("\u{feff}f. \r\n.f\r\n\r\n") == read("f.\n.f") }

test "a mistake in the map is explained" {
  expect read("") fails Mistake { message: "the map has no forest (f)" }
  expect read("ff\nfቤ") fails Mistake { message: "line 2: 'ቤ' isn't one of f . x C = E + G" }
  expect read("ff\nfff") fails Mistake { message: "line 2: it has 3 squares, but line 1 has 2" }
}

test "each entrance needs its own way to the edge of the map" {
  expect read("fEf").map.columns == 3
  expect read(".....\n=EfE.\n.....") fails Mistake {
    message: "line 2: the entrance in column 4 needs its own path (=) to the edge of the map",
  }

  expect read("fffff\n=E=E.\nfffff") fails Mistake { .. }
}
