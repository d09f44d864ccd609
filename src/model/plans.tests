// A plan says what a level has, as plain values. Both its text and the model's answer come from it.

pub type Spot = (Int, Int)

// A door's name is its letter. It faces `step` in room `a`, and the opposite way in room `b`.
pub data Join { letter: Char, a: Int, a_at: Spot, b: Int, b_at: Spot, step: Spot }

// What a room's own legend says, and so which creature each of its characters is. The shared legend
// has `.` as a floor, `g` as a goblin and `r` as a rat.
pub table OwnLegend | entries: Str                   | dot: Str? | g: Str?  | r: Str? {
  shared_only       | ""                             | none      | "goblin" | "rat"
  haunted           | "creature g ghost\n"           | none      | "ghost"  | "rat"
  cleared           | "floor g\ncreature r goblin\n" | none      | none     | "goblin"
  infested          | "creature . mite\n"            | "mite"    | "goblin" | "rat"
}

pub fn OwnLegend.creature(self, glyph: Char) -> Str? {
  match glyph {
    '.' => @dot
    'g' => @g
    'r' => @r
    'e' => "eel"
    else => none
  }
}

// The materials that a room's own legend gives to `#`, to its ground and to the doors that it
// lists.
pub data Paint { wall: Text? = none, ground: Text? = none, door: Text? = none }

// One of a tile's patterns, whose nine symbols are in reading order.
pub data Tile { name: Text = "", symbols: Text, glyph: Char? = none, material: Text? = none }

pub data PlannedRoom {
  squares: Map<Spot, Char>,
  legend: OwnLegend,
  paint: Paint = Paint {},
  pin: Spot? = none,
}

pub data Plan {
  rooms: List<PlannedRoom> = [],
  ground: Text? = none,  // the shared one
  joins: List<Join> = [],
  patterns: List<Tile> = [],
  spoiled: Char? = none,  // a door that isn't one of a proper pair
}

pub const steps: List<Spot> = [(0, -1), (1, 0), (0, 1), (-1, 0)]

// For these letters, the shared legend has the wrong door, and the rooms have the right one.
pub fn is_overridden(letter: Char) -> Bool { Int(letter) % 2 == 0 }

// The symbol that a pattern would have in its middle for a square that's drawn like this.
pub fn kind_of_square(glyph: Char?) -> Char {
  match glyph else ' ' {
    ' ' => '_'
    '#' | '%' => '#'
    '.' | '~' | 'g' | 'r' | 'e' => '.'
    else => '+'
  }
}

// The top left and bottom right corners of the smallest rectangle around some spots.
pub fn corners(spots: [Spot]) -> (Spot, Spot) {
  xs = spots.map(spot => spot.0).sorted()
  ys = spots.map(spot => spot.1).sorted()
  ((xs[0], ys[0]), (xs[xs.size - 1], ys[ys.size - 1]))
}

pub fn PlannedRoom.corners(self) -> (Spot, Spot) { corners(@squares.keys()) }

pub fn PlannedRoom.moved(self, by: Spot) -> PlannedRoom {
  squares = Map.of(@squares.keys(), ((x, y)) => ((x + by.0, y + by.1), @squares[(x, y)]))
  PlannedRoom { ..self, squares }
}

// Places the rooms that can be reached from `start`, or returns none if the joins disagree.
pub fn place(joins: [Join], start: Int) -> Map<Int, Spot>? {
  var origins = Map.of_pairs([(start, (0, 0))])
  for _ in 0..=joins.size {
    for join in joins {
      dx = join.a_at.0 + join.step.0 - join.b_at.0
      dy = join.a_at.1 + join.step.1 - join.b_at.1
      if origins.get(join.a) is some((x, y)) {
        if origins.get_or_insert(join.b, (x + dx, y + dy)) != (x + dx, y + dy) { return none }
      } else if origins.get(join.b) is some((x, y)) {
        origins[join.a] = (x - dx, y - dy)
      }
    }
  }

  origins
}
