// Squares and directions. x grows to the east, and y to the south.

pub data Point { x: Int, y: Int }

pub fn Point.plus(self, other: Point) -> Point { Point { x: @x + other.x, y: @y + other.y } }
pub fn Point.minus(self, other: Point) -> Point { Point { x: @x - other.x, y: @y - other.y } }

// What a square is. A creature stands on a floor.
pub type Kind = empty | wall | floor | door

// The eight squares around one, in reading order.
pub type Neighbors = [Kind; 8]

pub const neighbor_offsets: [Point; 8] = [
  Point { x: -1, y: -1 },
  Point { x: 0, y: -1 },
  Point { x: 1, y: -1 },
  Point { x: -1, y: 0 },
  Point { x: 1, y: 0 },
  Point { x: -1, y: 1 },
  Point { x: 0, y: 1 },
  Point { x: 1, y: 1 },
]

pub table Side | step: Point {
  north        | Point { x: 0, y: -1 }
  east         | Point { x: 1, y: 0 }
  south        | Point { x: 0, y: 1 }
  west         | Point { x: -1, y: 0 }
}

pub fn Side.opposite(self) -> Side {
  match self {
    :north => :south
    :east => :west
    :south => :north
    :west => :east
  }
}
