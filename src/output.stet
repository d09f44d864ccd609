// Writes a world as a map, a creature list and a preview. In all three, (0, 0) is the top left
// corner of the world. They're written a line at a time, since a sprawling world is mostly empty
// squares, which would take far more memory than its rooms do.
import io
import json { Json }
import ./grid { Area, Kind, Material, Point }
import ./patterns { Pattern }
import ./rooms { Creature, Door, Square }
import ./tileset
import ./world { World }

data RoomEntry is Json { name: Text, x: Int, y: Int, width: Int, height: Int }
data DoorEntry is Json { name: Text, room: Text, x: Int, y: Int, facing: Text }
data CreatureEntry is Json { name: Text, room: Text, x: Int, y: Int }

// Where a point of a room's drawing is in the output.
fn position(world: World, room: Size, at: Point) -> Point {
  world.origins[room].plus(at).minus(world.area.corner())
}

// Whether a point of a room's drawing is at (x, y) in the output.
spec fn is_at(world: World, room: Int, at: Point, x: Int, y: Int) -> Bool {
  world.origins.get(room) is some(origin)
    and world.area.left + x == origin.x + at.x
    and world.area.top + y == origin.y + at.y
}

// Whether (x, y) is on the map, and is a square of this kind.
spec fn map_has(world: World, x: Int, y: Int, kind: Kind) -> Bool {
  0 <= x <= world.area.right - world.area.left
    and 0 <= y <= world.area.bottom - world.area.top
    and grid.get_at(world.cells, world.area.left + x, world.area.top + y)?.square.kind == kind
}

// The tile that a square is drawn with, and its character in the preview.
fn look(world: World, place: Point) -> (Str, Char) {
  claim never panics
  claim if world.cells.get(place) is some(drawn) {
    if world.patterns.any(pattern => pattern.matches(drawn.site())) {
      any i, best in world.patterns {
        patterns.is_best(world.patterns, drawn.site(), i)
          and result.0 == best.tile
          and result.1 == match drawn.square {
            Square { has_creature: true, .. } => drawn.square.glyph
            Square { kind: :wall, .. } => best.glyph else '#'
            else => best.glyph else drawn.square.glyph
          }
      }
    } else {
      result.0 == drawn.square.kind.name and result.1 == drawn.square.glyph
    }
  } else {
    result.0 == "empty" and result.1 == ' '
  }

  index = world.cells.position(place) else return ("empty", ' ')
  square = world.cells.value_at(index).square
  pattern = world.patterns[world.winners[index] else return (square.kind.name, square.glyph)]
  if square.has_creature { return (pattern.tile, square.glyph) }
  (pattern.tile, pattern.glyph else if square.kind is :wall { '#' } else { square.glyph })
}

pub fn write_preview(world: World, add: fn([u8]) fails io.Error) {
  for row, end in row_ends(world) {
    y = world.area.top + row
    var line = ""
    for x in world.area.left..end { line.push_char(look(world, Point { x, y }).1) }
    add(line)
    add("\n")
  }
}

// For each of the map's rows, the x just past its last square. The preview looks no farther, so
// that its time follows what it prints, and not the map's area.
fn row_ends(world: World) -> List<Int> {
  claim result.size == world.area.height()
  claim every place, _ in world.cells { place.x < result[place.y - world.area.top] }
  claim every row, end in result {
    end == world.area.left or grid.get_at(world.cells, end - 1, world.area.top + row) is not none
  }

  var ends = List.filled(world.area.height(), world.area.left)
  for place, _ in world.cells {
    edit end = ends[place.y - world.area.top]
    end = max(end, place.x + 1)
  }

  ends
}

pub fn write_creatures(world: World, add: fn([u8]) fails io.Error) {
  creatures = creature_entries(world)
  write_list(creatures.size, "", add, i => json.encode(creatures[i]))
  add("\n")
}

spec fn lists_creature(
  entries: [CreatureEntry],
  world: World,
  room: Int,
  creature: Creature,
) -> Bool {
  any entry in entries {
    entry.name == creature.name
      and world.rooms.get(room)?.name == entry.room
      and is_at(world, room, creature.at, entry.x, entry.y)
  }
}

fn creature_entries(world: World) -> List<CreatureEntry> {
  claim result.size == world.rooms.sum(room => room.creatures.size)
  claim every r, room in world.rooms {
    every creature in room.creatures { lists_creature(result, world, r, creature) }
  }

  // No creature is off the map or inside a wall.
  claim every entry in result { map_has(world, entry.x, entry.y, :floor) }

  var creatures = List<CreatureEntry>()
  for index, room in world.rooms {
    invariant creatures.size == world.rooms[..index].sum(earlier => earlier.creatures.size)
    invariant every entry in creatures { map_has(world, entry.x, entry.y, :floor) }
    invariant every r in 0..index {
      every creature in world.rooms[r].creatures { lists_creature(creatures, world, r, creature) }
    }

    for done, creature in room.creatures {
      invariant creatures.size == world.rooms[..index].sum(earlier => earlier.creatures.size) + done
      invariant every entry in creatures { map_has(world, entry.x, entry.y, :floor) }
      invariant every r in 0..index {
        every earlier in world.rooms[r].creatures { lists_creature(creatures, world, r, earlier) }
      }

      invariant every c in 0..done { lists_creature(creatures, world, index, room.creatures[c]) }

      at = position(world, index, creature.at)
      creatures.push(CreatureEntry { name: creature.name, room: room.name, x: at.x, y: at.y })
    }
  }

  creatures
}

pub fn write_map(world: World, add: fn([u8]) fails io.Error) {
  area = world.area
  tiles = list_tiles(world)
  add("\{\n  \"width\": {area.width()},\n  \"height\": {area.height()},\n")
  add("  \"tiles\": {json.encode(tiles.names)},\n")
  add("  \"kinds\": {json.encode(tiles.kinds)},\n")
  add("  \"materials\": {json.encode(tiles.materials)},\n  \"rows\": ")
  write_list(area.height(), "  ", add, row => {
    json.encode(List.filled_by(area.width(), column => {
      tile_number(world, tiles, Point { x: area.left + column, y: area.top + row })
    }))
  })

  add(",\n  \"rooms\": ")
  write_list(world.rooms.size, "  ", add, i => json.encode(room_entry(world, i)))
  add(",\n  \"doors\": ")
  doors = door_entries(world)
  write_list(doors.size, "  ", add, i => json.encode(doors[i]))
  add("\n}\n")
}

// The map's three lists, which have an item for each tile, and each name's position in them.
data Tiles {
  names: List<Text> = [],
  kinds: List<Text> = [],
  materials: List<Text?> = [],
  numbers: Map<Text, Size> = Map(),
}

// Whether the three lists say this of tile `number`.
spec fn Tiles.say(self, number: Int, name: Str, kind: Kind, material: Material) -> Bool {
  0 <= number < @names.size
    and @kinds.size == @names.size
    and @materials.size == @names.size
    and @names[number] == name
    and @kinds[number] == kind.name
    and @materials[number] == material?.value
}

spec fn Tiles.has(self, name: Str, kind: Kind, material: Material) -> Bool {
  @numbers.get(name) is some(number) and @say(number, name, kind, material)
}

spec fn Tiles.cover(self, all: [Pattern]) -> Bool {
  @has("empty", :empty, none)
    and @has("floor", :floor, none)
    and @has("door", :door, none)
    and every pattern in all { @has(pattern.tile, pattern.kind, pattern.material) }
}

fn Tiles.add(edit self, name: Str, kind: Kind, material: Material) {
  @numbers[name] = @names.size
  @names.push(name)
  @kinds.push(kind.name)
  @materials.push(material?.value)
}

// Unused tiles get numbers too, so that redrawing a room never renumbers the tile set.
fn list_tiles(world: World) -> Tiles {
  claim result.cover(world.patterns)

  var tiles = Tiles {}
  for done, kind in tileset.plain_kinds {
    invariant tiles.kinds.size == tiles.names.size and tiles.materials.size == tiles.names.size
    invariant every i in 0..done {
      tiles.has(tileset.plain_kinds[i].name, tileset.plain_kinds[i], none)
    }

    invariant every name, _ in tiles.numbers { tileset.is_reserved(name) }

    tiles.add(kind.name, kind, none)
  }

  for done, pattern in world.patterns {
    invariant tiles.cover(world.patterns[..done])
    invariant every name, _ in tiles.numbers {
      tileset.is_reserved(name) or any i in 0..done { world.patterns[i].tile == name }
    }

    if not tiles.numbers.has(pattern.tile) {
      tiles.add(pattern.tile, pattern.kind, pattern.material)
    }
  }

  tiles
}

fn tile_number(world: World, tiles: Tiles, place: Point) -> Size {
  proved require tiles.cover(world.patterns)

  // The map's own lists give each square's tile the kind and the material that were drawn there.
  claim if world.cells.get(place) is some(drawn) {
    tiles.say(result, look(world, place).0, drawn.square.kind, drawn.square.material)
  } else {
    tiles.say(result, "empty", :empty, none)
  }

  tiles.numbers.get(look(world, place).0) else panic("every tile has a number")
}

fn room_entry(world: World, index: Size) -> RoomEntry {
  require index < world.rooms.size

  // It's the smallest rectangle on the map that has all of the room's squares.
  claim result.name == world.rooms[index].name and any area: Area {
    (every at, _ in world.rooms[index].squares { area.has(at) })
      and area.is_touched_by(world.rooms[index].squares.keys())
      and is_at(world, index, Point { x: area.left, y: area.top }, result.x, result.y)
      and result.width == area.right - area.left + 1
      and result.height == area.bottom - area.top + 1
  }

  // A pinned room is listed at exactly its two numbers.
  claim if world.rooms[index].pin is some(pin) { result.x == pin.at.x and result.y == pin.at.y }

  room = world.rooms[index]
  area = room.area
  at = position(world, index, area.corner())
  RoomEntry { name: room.name, x: at.x, y: at.y, width: area.width(), height: area.height() }
}

spec fn lists_door(entries: [DoorEntry], world: World, room: Int, door: Door) -> Bool {
  any entry in entries {
    entry.name == door.name
      and world.rooms.get(room)?.name == entry.room
      and entry.facing == door.facing.name
      and is_at(world, room, door.at, entry.x, entry.y)
  }
}

fn door_entries(world: World) -> List<DoorEntry> {
  claim result.size == world.rooms.sum(room => room.doors.size)
  claim every r, room in world.rooms {
    every door in room.doors { lists_door(result, world, r, door) }
  }

  claim every entry in result { map_has(world, entry.x, entry.y, :door) }

  var doors = List<DoorEntry>()
  for index, room in world.rooms {
    invariant doors.size == world.rooms[..index].sum(earlier => earlier.doors.size)
    invariant every entry in doors { map_has(world, entry.x, entry.y, :door) }
    invariant every r in 0..index {
      every door in world.rooms[r].doors { lists_door(doors, world, r, door) }
    }

    for done, door in room.doors {
      invariant doors.size == world.rooms[..index].sum(earlier => earlier.doors.size) + done
      invariant every entry in doors { map_has(world, entry.x, entry.y, :door) }
      invariant every r in 0..index {
        every earlier in world.rooms[r].doors { lists_door(doors, world, r, earlier) }
      }

      invariant every d in 0..done { lists_door(doors, world, index, room.doors[d]) }

      at = position(world, index, door.at)
      doors.push(DoorEntry {
        name: door.name,
        room: room.name,
        x: at.x,
        y: at.y,
        facing: door.facing.name,
      })
    }
  }

  doors
}

// Writes a JSON list with one item on each line, which keeps a diff of two maps readable.
fn write_list(count: Int, indent: Str, add: fn([u8]) fails io.Error, item: fn(Int) -> Text) {
  add("[")
  for i in 0..count { add("{if i == 0 { "" } else { "," }}\n{indent}  {item(i)}") }
  add(if count == 0 { "]" } else { "\n{indent}]" })
}
