// A wall runs along the sides of squares and takes up none of them, so no tree is ever in its way.
import ./grid { Square }

// The side that two squares share.
pub data Side { inside: Square, outside: Square }

pub type Facing = north | east | south | west

// Which side of the inside square this is.
pub fn Side.facing(self) -> Facing {
  if @outside.row < @inside.row { return :north }
  if @outside.row > @inside.row { return :south }
  if @outside.column > @inside.column { :east } else { :west }
}

// A point where squares meet, named by the square to its south-east.
pub type Corner = Square

pub fn Side.ends(self) -> [Corner; 2] {
  (one, other) = (@inside, @outside)
  [
    Square { column: max(one.column, other.column), row: max(one.row, other.row) },
    Square { column: min(one.column, other.column) + 1, row: min(one.row, other.row) + 1 },
  ]
}
