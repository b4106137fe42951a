import ./samples { bisana, small_study, tree, weira }
import ./stand { Origin }

test "an heir isn't old, and was planted or is at least 2 m tall" {
  (origin, under_2_m, from_2_m) =
    each((Origin.surveyed_old, 0, 0), (:surveyed_young, 0, 1), (:seeded, 0, 1), (:planted, 1, 1))
  expect count(small_study(), [tree(bisana, 0, 0, each(0.1, 1.99), origin)]) == [0, under_2_m]
  expect count(small_study(), [tree(weira, 0, 0, each(2.0, 15.0), origin)]) == [from_2_m, 0]
}

test "a target is a multiple of the old trees, and not of the young ones that were surveyed" {
  expect targets(small_study(), 4) == [12, 4]
}
