import ./samples { species_header, two_species }

fn mistake_in(rows: Str) -> Text {
  _ = read(species_header + rows) catch mistake { return mistake.message }
  "none"
}

test "a mistake in the species is explained" {
  expect mistake_in("") == "no species is listed"
  expect mistake_in("a,8,20,12,30,300,3,15,12,60,90\n,,,,,,,,,,\n a ,8,20,12,30,300,3,15,12,60,90")
    == "line 4: a is listed twice"
  expect mistake_in("a,20,20,12,30,300,3,15,12,60,90")
    == "line 2: adult_m must be at least 2, and less than max_m"
  expect mistake_in("a,8,20,12,30,300,3,15,12,60,101")
    == "line 2: palatability: must be from 0 to 100"
  expect mistake_in("a,8,NaN,12,30,300,3,15,12,60,90") != "none"
  expect mistake_in("a,8") != "none"
  expect mistake_in("\",8,20,12,30,300,3,15,12,60,90\n\",8,20,12,30,300,3,15,12,60,90")
    .starts_with("line 2: a cell holds both a line break and a comma")
}

test "a seedling in full light grows at the forester's rate" {
  expect (two_species()[0].grown(0.0, 1.0) - 0.30).abs() < 0.005
}

test "shade slows a light-demanding species more" {
  kept = two_species().map(species => species.grown(0.0, 0.1) / species.grown(0.0, 1.0))
  expect 1.0 > kept[0] > kept[1] > 0.0
}

test "a tree never shrinks, or grows past its full height" (height_m: Metres, light: Percent) {
  for species in two_species() {
    expect height_m <= species.grown(height_m, light / 100.0) <= max(height_m, species.max_m)
  }
}

test "an estimated age follows the growth curve, up to three quarters of the lifespan" {
  weira = two_species()[0]
  var height_m = 0.0
  for _ in 0..40 { height_m = weira.grown(height_m, 1.0) }
  expect weira.estimated_age(height_m) == 40
  expect weira.estimated_age(each(19.99, 20.0, 30.0)) == 225
}
