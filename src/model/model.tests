// A slow, plain model of the whole compiler. It works from a plan, and never reads a level's text
// or shares any code with the program.
import json { Json }
import ./plans { Plan, Spot, Tile, corners, is_overridden, kind_of_square, moved, place, steps }

// The kinds that a pattern's symbol stands for.
fn kinds_allowed_by(symbol: Char) -> Text {
  match symbol {
    '=' => "#+"
    '-' => "._"
    '!' => ".+_"
    '?' => "#.+_"
    else => "{symbol}"
  }
}

// A square's kind, as a pattern's symbol, and its material.
type Stuff = (Char, Text?)

fn stuff_of(plan: Plan, room: Int, glyph: Char) -> Stuff {
  paint = plan.paints[room]
  (
    kind_of_square(glyph),
    match glyph {
      '%' => "brick"
      '~' | 'e' => "water"
      '#' => paint.wall
      '.' | 'g' | 'r' => paint.ground else plan.ground
      else => if is_overridden(glyph) { paint.door } else { none }
    },
  )
}

// What a symbol scores for a neighbor, or none if it doesn't match.
fn points(symbol: Char, neighbor: Stuff, middle: Stuff) -> F64? {
  (fits, score) = match symbol {
    's' => (neighbor == middle, 4.0)
    'x' => (neighbor != middle, 0.5)
    else =>
      (kinds_allowed_by(symbol).contains("{neighbor.0}"), F64(4 - kinds_allowed_by(symbol).size))
  }

  if fits { score } else { none }
}

// The position of the pattern for the middle of nine squares.
fn best_pattern(patterns: [Tile], around: [Stuff]) -> Int? {
  var ranked = List<(Int, F64)>()
  for index, pattern in patterns {
    if (Char(pattern.symbols[4]), pattern.material) != around[4] { continue }
    scores = [0, 1, 2, 3, 5, 6, 7, 8].filter_map(
      i => points(Char(pattern.symbols[i]), around[i], around[4])
    )
    if scores.size == 8 { ranked.push((index, scores.sum())) }
  }

  (try ranked.sorted_by(((_, score)) => -score).first()).0
}

pub data RoomLine is Json { name: Text, x: Int, y: Int, width: Int, height: Int }
pub data DoorLine is Json { name: Text, room: Text, x: Int, y: Int, facing: Text }
pub data CreatureLine is Json { name: Text, room: Text, x: Int, y: Int }

pub data MapFile is Json {
  width: Int = 0,
  height: Int = 0,
  tiles: List<Text> = [],
  kinds: List<Text> = [],
  materials: List<Text?> = [],
  rows: List<List<Int>> = [],
  rooms: List<RoomLine> = [],
  doors: List<DoorLine> = [],
}

// All that's in the three files.
pub data Picture {
  preview: Text = "",
  map: MapFile = MapFile {},
  creatures: List<CreatureLine> = [],
}

pub type Outcome =
  | two_characters(tile: Text, later: Char, earlier: Char)
  | unpaired(Char)
  | apart(room: Int)
  | open_loop
  | collision
  | walls_differ
  | no_pattern
  | pins_disagree(room: Int)
  | off_the_map
  | built(Picture, shares_a_wall: Bool)

pub fn modeled(plan: Plan) -> Outcome {
  for i, later in plan.patterns {
    own = later.glyph else continue
    for earlier in plan.patterns[..i] {
      if earlier.glyph is some(other) and other != own and earlier.name == later.name {
        return :two_characters(later.name, own, other)
      }
    }
  }

  if plan.spoiled is some(letter) { return :unpaired(letter) }
  var reached = Set.of([0])
  for _ in plan.rooms {
    for join in plan.joins {
      if reached.has(join.a) or reached.has(join.b) { reached.extend([join.a, join.b]) }
    }
  }

  for room in 0..plan.rooms.size {
    if not reached.has(room) { return :apart(room) }
  }

  origins = place(plan.joins, 0) else return :open_loop
  unshifted = List.filled_by(plan.rooms.size, i => moved(plan.rooms[i], origins[i]))
  ((left, top), _) = corners(unshifted.flat_map(room => room.keys()))
  var shift = (-left, -top)
  if plan.pins.keys().first() is some(first) {
    ((x, y), _) = corners(unshifted[first].keys())
    shift = (plan.pins[first].0 - x, plan.pins[first].1 - y)
  }

  placed = unshifted.map(room => moved(room, shift))
  ((west, north), (right, bottom)) = corners(placed.flat_map(room => room.keys()))
  var picture = listed(plan, placed), shares_a_wall = false, lacks_a_pattern = false
  var walls_differ = false
  picture.map.width = right + 1
  picture.map.height = bottom + 1

  // A square that's off the map can have a fault of its own, which comes first.
  for y in min(north, 0)..=bottom {
    var line = "", row = List<Int>()
    for x in min(west, 0)..=right {
      owners = List.filled_by(placed.size, i => i).filter(i => placed[i].has((x, y)))
      owner = owners.first() else {
        line.push(' ')
        row.push(0)
        continue
      }

      glyph = placed[owner][(x, y)]
      (middle, material) = stuff_of(plan, owner, glyph)
      if owners.size > 1 {
        drawn = owners.map(i => stuff_of(plan, i, placed[i][(x, y)]))
        if drawn.any(stuff => stuff.0 != '#') { return :collision }
        if drawn.any(stuff => stuff.1 != material) { walls_differ = true }
        shares_a_wall = true
      }

      around = List.filled_by(9, n => {
        spot = (x + n % 3 - 1, y + n / 3 - 1)
        i = owners.first_where(each_owner => placed[each_owner].has(spot)) else return ('_', none)
        stuff_of(plan, i, placed[i][spot])
      })

      if best_pattern(plan.patterns, around) is some(best) {
        shown = plan.patterns[best].glyph else if middle == '#' { '#' } else { glyph }
        line.push_char(if plan.legends[owner].creature(glyph) is none { shown } else { glyph })
        row.push(picture.map.tiles.find(plan.patterns[best].name) else panic("it's listed"))
      } else if middle == '#' or material is not none {
        lacks_a_pattern = true
      } else {
        line.push_char(glyph)
        row.push(if middle == '.' { 1 } else { 2 })
      }
    }

    picture.preview.add("{line.trim_end()}\n")
    picture.map.rows.push(row)
  }

  if walls_differ { return :walls_differ }
  if lacks_a_pattern { return :no_pattern }
  for room, pin in plan.pins {
    if corners(placed[room].keys()).0 != pin { return :pins_disagree(room) }
  }

  if west < 0 or north < 0 { :off_the_map } else { :built(picture, shares_a_wall) }
}

// The lists of tiles, rooms, doors and creatures, once the rooms are in their places on the map.
fn listed(plan: Plan, placed: [Map<Spot, Char>]) -> Picture {
  var picture = Picture {
    map: MapFile {
      tiles: ["empty", "floor", "door"],
      kinds: ["empty", "floor", "door"],
      materials: [none, none, none],
    },
  }

  for tile in plan.patterns {
    if picture.map.tiles.has(tile.name) { continue }
    picture.map.tiles.push(tile.name)
    picture.map.kinds.push(match tile.symbols[4] {
      '#' => "wall"
      '.' => "floor"
      else => "door"
    })

    picture.map.materials.push(tile.material)
  }

  for i, squares in placed {
    room = "r{i}"
    ((left, top), (right, bottom)) = corners(squares.keys())
    picture.map.rooms.push(RoomLine {
      name: room,
      x: left,
      y: top,
      width: right - left + 1,
      height: bottom - top + 1,
    })

    for (x, y), glyph in squares {
      if plan.legends[i].creature(glyph) is some(name) {
        picture.creatures.push(CreatureLine { name, room, x, y })
      }

      join = plan.joins.first_where(each_join => each_join.letter == glyph) else continue
      step = if join.a == i { join.step } else { (-join.step.0, -join.step.1) }
      picture.map.doors.push(DoorLine { name: "{glyph}", room, x, y, facing: compass(step) })
    }
  }

  picture
}

fn compass(step: Spot) -> Str {
  ["north", "east", "south", "west"][steps.find(step) else panic("it's one of the four steps")]
}
