// The young trees that a species can count on to follow its old ones, and how many a plan wants.
import ./canopy
import ./parish { HeirsPerOldTree }
import ./stand { Tree }
import ./study { Study }

// The number of each species. A wild seedling isn't one yet, since few of them last.
pub fn count(study: Study, trees: [Tree]) -> List<Int> {
  var heirs = List.filled(study.species.size, 0)
  for tree in trees {
    if tree.origin is :surveyed_old { continue }
    if tree.origin is :planted or not canopy.is_seedling(tree) { heirs[tree.species] += 1 }
  }

  heirs
}

// Each species' target. It goes by the survey, so it stays when the old trees die.
pub fn targets(study: Study, per_old_tree: HeirsPerOldTree) -> List<Int> {
  study.count_old().map(old_trees => per_old_tree * old_trees)
}
