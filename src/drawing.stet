// A map of the forest as SVG, with a circle for each crown. Its units are metres.
import markup
import random
import ./canopy
import ./forest { Forest }
import ./grid { square_metres }
import ./side { Side }
import ./site { Ground, Site }
import ./stand { Tree }
import ./study { Study }
import ./work { Layout }

pub table Crown | colour: Str | label: Str {
  old_tree      | "#b07a2e"   | "old tree"
  successor     | "#1f6b45"   | "successor"
  sapling       | "#8fd16a"   | "sapling"
}

const wall_colour = "#2b2724"

table ground_colour(ground: Ground) -> Str {
  :forest    => "#dfe3c3"
  :pasture   => "#f4eed6"
  :field     => "#e8d9bd"
  :church    => "#a8322d"
  :path      => "#ffffff"
  :entrance  => "#2f6fc0"
  :grave     => "#9b93b3"
  :gathering => "#f3c9a8"
}

// Public ground is drawn again over the crowns, so that it can be found under a closed canopy.
pub fn map(study: Study, layout: Layout, forest: Forest, caption: Str) -> Html {
  width = study.site.map.columns * square_metres
  height = study.site.map.rows * square_metres
  land = ground_shapes(study.site, _ => true)
  public_ground = ground_shapes(study.site, ground => ground.is_public)
  crowns = forest.stand.trees
    .filter(tree => not canopy.is_seedling(tree))
    .sorted_by(tree => tree.height_m)
    .map(tree => crown_shape(study, tree))
  wall = forest.standing_sections(layout).map(side => wall_shape(side))
  """
    <figure><svg viewBox="-2 -2 {width + 4} {height + 4}" role="img" aria-label="{caption}">
    <g shape-rendering="crispEdges">{land}</g>
    <g opacity="0.9" stroke="#ffffff" stroke-width="0.25">{crowns}</g>
    <g opacity="0.75" shape-rendering="crispEdges" pointer-events="none">{public_ground}</g>
    <g stroke="{wall_colour}" stroke-width="1.5" stroke-linecap="square">{wall}</g>
    </svg><figcaption>{caption}</figcaption></figure>
    """
}

pub fn legend() -> Html {
  keys = Crown.all.map(crown => key(crown.colour, crown.label))
    + [key(wall_colour, "wall")]
    + Ground.all.map(ground => key(ground_colour(ground), ground.name))
  "<ul class='legend'>{keys}</ul>"
}

fn key(colour: Str, label: Str) -> Html {
  "<li><svg viewBox='0 0 1 1'><rect width='1' height='1' fill='{colour}'/></svg>{label}</li>"
}

// One rectangle for each stretch of the same ground in a row.
fn ground_shapes(site: Site, is_shown: fn(Ground) -> Bool) -> List<Html> {
  var shapes = List<Html>()
  squares = site.map.squares()
  for stretch in squares.chunks_by(square => (square.row, site.map.at(square))) {
    ground = site.map.at(stretch[0])
    if not is_shown(ground) { continue }
    (x, y) = (stretch[0].column * square_metres, stretch[0].row * square_metres)
    width = stretch.size * square_metres
    shapes.push(
      "<rect x='{x}' y='{y}' width='{width}' height='{square_metres}' fill='{ground_colour(ground)}'/>"
    )
  }

  shapes
}

fn crown_shape(study: Study, tree: Tree) -> Html {
  species = study.species[tree.species]
  crown: Crown = if tree.origin is :surveyed_old {
    :old_tree
  } else if species.is_adult_at(tree.height_m) {
    :successor
  } else {
    :sapling
  }

  // The model only knows a tree's square. A fixed nudge keeps the crowns from lining up in rows.
  var nudge =
    random.stream(tree.species, tree.square.row * study.site.map.columns + tree.square.column)
  x = (F64(tree.square.column) + 0.2 + 0.6 * nudge.float()) * F64(square_metres)
  y = (F64(tree.square.row) + 0.2 + 0.6 * nudge.float()) * F64(square_metres)
  radius = species.crown_radius_m(tree.height_m)
  """
    <circle cx="{x.to_fixed(1)}" cy="{y.to_fixed(1)}" r="{radius.to_fixed(1)}" fill="{crown.colour}"><title>{species.name}, {tree.height_m.to_fixed(0)} m</title></circle>
    """
}

fn wall_shape(side: Side) -> Html {
  [from, to] = side.ends()
  (x1, y1) = (from.column * square_metres, from.row * square_metres)
  (x2, y2) = (to.column * square_metres, to.row * square_metres)
  "<line x1='{x1}' y1='{y1}' x2='{x2}' y2='{y2}'/>"
}
