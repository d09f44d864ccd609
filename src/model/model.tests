// A slow, plain model of the whole compiler. It works from a plan, and never reads a level's text
// or shares any code with the program.
import json { Json }
import ./plans {
  Plan, PlannedRoom, Spot, Tile, corners, is_overridden, kind_of_square, place, steps,
}

pub data RoomLine is Json { name: Text, x: Int, y: Int, width: Int, height: Int }
pub data DoorLine is Json { name: Text, room: Text, x: Int, y: Int, facing: Text }
pub data CreatureLine is Json { name: Text, room: Text, x: Int, y: Int }

pub data MapFile is Json {
  width: Int = 0,
  height: Int = 0,
  tiles: List<Text> = [],
  kinds: List<Text> = [],
  materials: List<Text?> = [],
  rows: List<List<Int>> = [],
  rooms: List<RoomLine> = [],
  doors: List<DoorLine> = [],
}

// All that's in the three files.
pub data Picture {
  preview: Text = "",
  map: MapFile = MapFile {},
  creatures: List<CreatureLine> = [],
}

// In the order that they're looked for.
pub type Fault =
  | two_characters(tile: Text, later: Char, earlier: Char)
  | unpaired(Char)
  | apart(room: Int)
  | open_loop
  | collision
  | walls_differ
  | no_pattern
  | pins_disagree(room: Int)
  | off_the_map

pub data Built { picture: Picture, shares_a_wall: Bool }

// Fails with a Fault if the level has to be refused.
pub fn modeled(plan: Plan) -> Built {
  check_characters(plan.patterns)
  if plan.spoiled is some(letter) { fail Fault.unpaired(letter) }
  check_all_are_reached(plan)
  placed = Plan { ..plan, rooms: placed_rooms(plan) }
  owners = owners_of(placed.rooms)
  check_overlaps(placed, owners)
  looks = Map.of(owners.keys(), spot => (spot, look_at(placed, spot, owners[spot])))
  check_pins(placed.rooms)
  Built {
    picture: pictured(placed, looks),
    shares_a_wall: owners.any((_, rooms) => rooms.size > 1),
  }
}

fn check_characters(patterns: [Tile]) {
  for i, later in patterns {
    own = later.glyph else continue
    for earlier in patterns[..i] {
      if earlier.glyph is some(other) and other != own and earlier.name == later.name {
        fail Fault.two_characters(later.name, own, other)
      }
    }
  }
}

fn check_all_are_reached(plan: Plan) {
  var reached = Set.of([0])
  for _ in plan.rooms {
    for join in plan.joins {
      if reached.has(join.a) or reached.has(join.b) { reached.extend([join.a, join.b]) }
    }
  }

  for room in 0..plan.rooms.size {
    if not reached.has(room) { fail Fault.apart(room) }
  }
}

// The rooms, with their squares where they are on the map. The functions below take them that way.
fn placed_rooms(plan: Plan) -> List<PlannedRoom> {
  origins = place(plan.joins, 0) else fail Fault.open_loop
  joined = List.filled_by(plan.rooms.size, i => plan.rooms[i].moved(origins[i]))
  shift = shift_onto_map(joined)
  joined.map(room => room.moved(shift))
}

// The first pinned room goes to its pin. With no pin, the rooms touch the top and the left edges.
fn shift_onto_map(rooms: [PlannedRoom]) -> Spot {
  for room in rooms {
    pin = room.pin else continue
    ((x, y), _) = room.corners()
    return (pin.0 - x, pin.1 - y)
  }

  ((left, top), _) = corners(rooms.flat_map(room => room.squares.keys()))
  (-left, -top)
}

fn check_pins(rooms: [PlannedRoom]) {
  corners_at = rooms.map(room => room.corners().0)
  for i, room in rooms {
    if room.pin is some(pin) and corners_at[i] != pin { fail Fault.pins_disagree(i) }
  }

  if corners_at.any(((x, y)) => x < 0 or y < 0) { fail Fault.off_the_map }
}

// The rooms that draw each spot, in their order.
type Owners = Map<Spot, List<Int>>

fn owners_of(rooms: [PlannedRoom]) -> Owners {
  var owners = Owners()
  for i, room in rooms {
    for spot, _ in room.squares { owners.get_or_insert(spot, []).push(i) }
  }

  owners
}

fn check_overlaps(plan: Plan, owners: Owners) {
  var piles = List<List<Stuff>>()
  for spot, rooms in owners {
    if rooms.size > 1 { piles.push(rooms.map(room => stuff_at(plan, room, spot))) }
  }

  if piles.any(pile => pile.any(stuff => stuff.kind != '#')) { fail Fault.collision }
  if piles.any(pile => pile.any(stuff => stuff.material != pile[0].material)) {
    fail Fault.walls_differ
  }
}

// A square's kind, as a pattern's symbol, and its material.
data Stuff { kind: Char, material: Text? = none }

fn stuff_at(plan: Plan, room: Int, spot: Spot) -> Stuff {
  glyph = plan.rooms[room].squares[spot]
  paint = plan.rooms[room].paint
  material: Text? = match glyph {
    '%' => "brick"
    '~' | 'e' => "water"
    '#' => paint.wall
    '.' | 'g' | 'r' => paint.ground else plan.ground
    else => if is_overridden(glyph) { paint.door } else { none }
  }

  Stuff { kind: kind_of_square(glyph), material }
}

// A square's tile, and its character in the preview.
data Look { tile: Text, glyph: Char }

fn look_at(plan: Plan, spot: Spot, owners: [Int]) -> Look {
  around = List.filled_by(9, n => {
    near = (spot.0 + n % 3 - 1, spot.1 + n / 3 - 1)
    room = owners.first_where(i => plan.rooms[i].squares.has(near)) else return Stuff { kind: '_' }
    stuff_at(plan, room, near)
  })

  (middle, owner) = (around[4], owners[0])
  drawn = plan.rooms[owner].squares[spot]
  best = best_pattern(plan.patterns, around) else {
    if middle.kind == '#' or middle.material is not none { fail Fault.no_pattern }
    return Look { tile: kind_name(middle.kind), glyph: drawn }
  }

  tile = plan.patterns[best]
  shown = tile.glyph else if middle.kind == '#' { '#' } else { drawn }
  has_creature = plan.rooms[owner].legend.creature(drawn) is not none
  Look { tile: tile.name, glyph: if has_creature { drawn } else { shown } }
}

// The kinds that a pattern's symbol stands for.
fn kinds_allowed_by(symbol: Char) -> Text {
  match symbol {
    '=' => "#+"
    '-' => "._"
    '!' => ".+_"
    '?' => "#.+_"
    else => "{symbol}"
  }
}

// What a symbol scores for a neighbor, or none if it doesn't match.
fn points(symbol: Char, neighbor: Stuff, middle: Stuff) -> F64? {
  (fits, score) = match symbol {
    's' => (neighbor == middle, 4.0)
    'x' => (neighbor != middle, 0.5)
    else =>
      (kinds_allowed_by(symbol).contains("{neighbor.kind}"), F64(4 - kinds_allowed_by(symbol).size))
  }

  if fits { score } else { none }
}

// The position of the pattern for the middle of nine squares.
fn best_pattern(patterns: [Tile], around: [Stuff]) -> Int? {
  var ranked = List<(Int, F64)>()
  for index, pattern in patterns {
    if Char(pattern.symbols[4]) != around[4].kind or pattern.material != around[4].material {
      continue
    }

    scores = [0, 1, 2, 3, 5, 6, 7, 8].filter_map(
      i => points(Char(pattern.symbols[i]), around[i], around[4])
    )
    if scores.size == 8 { ranked.push((index, scores.sum())) }
  }

  (try ranked.sorted_by(((_, score)) => -score).first()).0
}

fn pictured(plan: Plan, looks: Map<Spot, Look>) -> Picture {
  var picture = Picture { map: listed_tiles(plan.patterns) }
  (_, (right, bottom)) = corners(looks.keys())
  picture.map.width = right + 1
  picture.map.height = bottom + 1
  for y in 0..=bottom {
    var line = "", row = List<Int>()
    for x in 0..=right {
      look = looks.get((x, y)) else Look { tile: "empty", glyph: ' ' }
      line.push_char(look.glyph)
      row.push(picture.map.tiles.find(look.tile) else panic("it's listed"))
    }

    picture.preview.add("{line.trim_end()}\n")
    picture.map.rows.push(row)
  }

  for room in 0..plan.rooms.size { picture.list_room(plan, room) }
  picture
}

// A map with just its three lists of tiles.
fn listed_tiles(patterns: [Tile]) -> MapFile {
  var map = MapFile {
    tiles: ["empty", "floor", "door"],
    kinds: ["empty", "floor", "door"],
    materials: [none, none, none],
  }

  for tile in patterns {
    if map.tiles.has(tile.name) { continue }
    map.tiles.push(tile.name)
    map.kinds.push(kind_name(Char(tile.symbols[4])))
    map.materials.push(tile.material)
  }

  map
}

table kind_name(symbol: Char) -> Str {
  '#'  => "wall"
  '.'  => "floor"
  else => "door"
}

// Adds a room, its creatures and its doors to their lists.
fn Picture.list_room(edit self, plan: Plan, i: Int) {
  room = "r{i}"
  ((left, top), (right, bottom)) = plan.rooms[i].corners()
  @map.rooms.push(RoomLine {
    name: room,
    x: left,
    y: top,
    width: right - left + 1,
    height: bottom - top + 1,
  })

  for (x, y), glyph in plan.rooms[i].squares {
    if plan.rooms[i].legend.creature(glyph) is some(name) {
      @creatures.push(CreatureLine { name, room, x, y })
    }

    join = plan.joins.first_where(each_join => each_join.letter == glyph) else continue
    step = if join.a == i { join.step } else { (-join.step.0, -join.step.1) }
    @map.doors.push(DoorLine { name: "{glyph}", room, x, y, facing: compass(step) })
  }
}

fn compass(step: Spot) -> Str {
  ["north", "east", "south", "west"][steps.find(step) else panic("it's one of the four steps")]
}
