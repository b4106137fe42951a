// The young trees that a species can count on to follow its old ones, and how many a plan wants.
import ./parish { HeirsPerOldTree }
import ./species { browse_line_m }
import ./stand { Tree }
import ./study { Study }

pub spec fn heirs_of(trees: [Tree], species: Int) -> Int {
  trees.count(tree => {
    tree.species == species
      and tree.origin is not :surveyed_old
      and (tree.origin is :planted or tree.height_m >= 2.0)
  })
}

pub spec fn target_of(study: Study, per_old_tree: Int, species: Int) -> Int {
  per_old_tree
    * study.survey.count(tree => tree.species == species and tree.origin is :surveyed_old)
}

// The number of each species. A wild seedling isn't one yet, since few of them last.
pub fn count(study: Study, trees: [Tree]) -> List<Int> {
  claim result.size == study.species.size
  claim every id in 0..result.size { result[id] == heirs_of(trees, id) }

  var heirs = List.filled(study.species.size, 0)
  for tree in trees {
    if tree.origin is :surveyed_old { continue }
    if tree.origin is :planted or tree.height_m >= browse_line_m { heirs[tree.species] += 1 }
  }

  heirs
}

// Each species' target. It goes by the survey, so it stays when the old trees die.
pub fn targets(study: Study, per_old_tree: HeirsPerOldTree) -> List<Int> {
  claim result.size == study.species.size
  claim every id in 0..result.size { result[id] == target_of(study, per_old_tree, id) }

  study.count_old().map(old_trees => per_old_tree * old_trees)
}
