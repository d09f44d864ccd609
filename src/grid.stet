// Squares and directions. x grows to the east, and y to the south.

pub data Point { x: Int, y: Int }

pub fn Point.plus(self, other: Point) -> Point { Point { x: @x + other.x, y: @y + other.y } }
pub fn Point.minus(self, other: Point) -> Point { Point { x: @x - other.x, y: @y - other.y } }
pub fn Point.text(self) -> Text { "({@x}, {@y})" }

// A claim's numbers have no limit, so they may not fit in a Point.
pub spec fn get_at<T: Copy>(map: Map<Point, T>, x: Int, y: Int) -> T? {
  if Int.min_value() <= x <= Int.max_value() and Int.min_value() <= y <= Int.max_value() {
    map.get(Point { x, y })
  } else {
    none
  }
}

// What a square is. A creature stands on a floor.
pub type Kind = empty | wall | floor | door

// What a square is made of, if its legend says. It's frozen so that squares can share one name.
pub type Material = Frozen<Text>?

// How a message refers to a kind of square, such as "floor of water".
pub fn describe(kind: Kind, material: Material) -> Text {
  if material is some(name) {
    "{kind.name} of {name.value}"
  } else {
    "{kind.name} with no material"
  }
}

// How a square looks from one beside it. It's the same if it has that one's kind and material.
pub type Neighbor = same | other(Kind)

pub fn Neighbor.kind(self, middle: Kind) -> Kind {
  if self is :other(kind) { kind } else { middle }
}

// The eight squares around one, in reading order.
pub type Neighbors = [Neighbor; 8]

pub const neighbor_offsets: [Point; 8] = [
  Point { x: -1, y: -1 },
  Point { x: 0, y: -1 },
  Point { x: 1, y: -1 },
  Point { x: -1, y: 0 },
  Point { x: 1, y: 0 },
  Point { x: -1, y: 1 },
  Point { x: 0, y: 1 },
  Point { x: 1, y: 1 },
]

// Claims rely on those offsets as much as the code does, so this says again what they have to be.
pub proof fn offsets_surround_the_middle() {
  claim every i, offset in neighbor_offsets {
    position = if i < 4 { i } else { i + 1 }
    offset.x == position % 3 - 1 and offset.y == position / 3 - 1
  }
}

pub table Side | step: Point {
  north        | Point { x: 0, y: -1 }
  east         | Point { x: 1, y: 0 }
  south        | Point { x: 0, y: 1 }
  west         | Point { x: -1, y: 0 }
}

pub fn Side.opposite(self) -> Side {
  claim result.step.x == -@step.x and result.step.y == -@step.y

  match self {
    :north => :south
    :east => :west
    :south => :north
    :west => :east
  }
}

// A rectangle of squares, which includes all four of its edges.
pub data Area { left: Int, top: Int, right: Int, bottom: Int }

pub spec fn Area.has(self, point: Point) -> Bool {
  @left <= point.x <= @right and @top <= point.y <= @bottom
}

// Whether each of its four edges has one of the points on it.
pub spec fn Area.is_touched_by(self, points: [Point]) -> Bool {
  (any point in points { point.x == @left })
    and (any point in points { point.y == @top })
    and (any point in points { point.x == @right })
    and (any point in points { point.y == @bottom })
}

// The smallest area that has all of the points.
pub fn Area.around(points: [Point]) -> Area {
  require not points.is_empty()
  claim every point in points { result.has(point) }
  claim result.is_touched_by(points)

  var area = Area { left: points[0].x, top: points[0].y, right: points[0].x, bottom: points[0].y }
  for point in points {
    area = Area {
      left: min(area.left, point.x),
      top: min(area.top, point.y),
      right: max(area.right, point.x),
      bottom: max(area.bottom, point.y),
    }
  }

  area
}

pub fn Area.corner(self) -> Point { Point { x: @left, y: @top } }
pub fn Area.width(self) -> Int { @right - @left + 1 }
pub fn Area.height(self) -> Int { @bottom - @top + 1 }
