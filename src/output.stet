// Writes a world as a map, a creature list and a preview. In all three, (0, 0) is the top left
// corner of the world. They're written a line at a time, since a sprawling world is mostly empty
// squares, which would take far more memory than its rooms do.
import io
import json { Json }
import ./grid { Area, Point }
import ./level
import ./world { World }

data RoomEntry is Json { name: Text, x: Int, y: Int, width: Int, height: Int }
data DoorEntry is Json { name: Text, room: Text, x: Int, y: Int, facing: Text }
data CreatureEntry is Json { name: Text, room: Text, x: Int, y: Int }

// Where a point of a room's drawing is in the output.
fn position(world: World, room: Size, at: Point) -> Point {
  world.origins[room].plus(at).minus(world.area.corner())
}

// The tile that a square is drawn with, and its character in the preview.
fn look(world: World, place: Point) -> (Str, Char) {
  cell = world.cells.get(place) else return ("empty", ' ')
  if cell.square.kind is not :wall { return (cell.square.kind.name, cell.square.glyph) }
  pattern = world.patterns[world.wall_patterns.get(place) else panic("every wall has a pattern")]
  (pattern.tile, pattern.glyph)
}

pub fn write_preview(world: World, add: fn([u8]) fails io.Error) {
  for y in world.area.top..=world.area.bottom {
    var line = ""
    for x in world.area.left..=world.area.right { line.push_char(look(world, Point { x, y }).1) }
    add(line.trim_end())
    add("\n")
  }
}

pub fn write_creatures(world: World, add: fn([u8]) fails io.Error) {
  var creatures = List<CreatureEntry>()
  for index, room in world.rooms {
    for creature in room.creatures {
      at = position(world, index, creature.at)
      creatures.push(CreatureEntry { name: creature.name, room: room.name, x: at.x, y: at.y })
    }
  }

  write_list(creatures.size, "", add, i => json.encode(creatures[i]))
  add("\n")
}

pub fn write_map(world: World, add: fn([u8]) fails io.Error) {
  area = world.area
  numbers = tile_numbers(world)
  add("\{\n  \"width\": {area.width()},\n  \"height\": {area.height()},\n")
  add("  \"tiles\": {json.encode(numbers.keys())},\n  \"rows\": ")
  write_list(area.height(), "  ", add, row => {
    json.encode(List.filled_by(area.width(), column => {
      (tile, _) = look(world, Point { x: area.left + column, y: area.top + row })
      numbers.get(tile) else panic("every tile has a number")
    }))
  })

  add(",\n  \"rooms\": ")
  write_list(world.rooms.size, "  ", add, i => json.encode(room_entry(world, i)))
  add(",\n  \"doors\": ")
  doors = door_entries(world)
  write_list(doors.size, "  ", add, i => json.encode(doors[i]))
  add("\n}\n")
}

// Unused tiles get numbers too, so that redrawing a room never renumbers the tile set.
fn tile_numbers(world: World) -> Map<Text, Int> {
  var numbers = Map<Text, Int>()
  for tile in level.plain_tiles + world.patterns.map(pattern => pattern.tile) {
    if not numbers.has(tile) { numbers[tile] = numbers.size }
  }

  numbers
}

fn room_entry(world: World, index: Size) -> RoomEntry {
  room = world.rooms[index]
  area = Area.around(room.squares.keys())
  at = position(world, index, area.corner())
  RoomEntry { name: room.name, x: at.x, y: at.y, width: area.width(), height: area.height() }
}

fn door_entries(world: World) -> List<DoorEntry> {
  var doors = List<DoorEntry>()
  for index, room in world.rooms {
    for door in room.doors {
      at = position(world, index, door.at)
      doors.push(DoorEntry {
        name: door.name,
        room: room.name,
        x: at.x,
        y: at.y,
        facing: door.facing.name,
      })
    }
  }

  doors
}

// Writes a JSON list with one item on each line, which keeps a diff of two maps readable.
fn write_list(count: Int, indent: Str, add: fn([u8]) fails io.Error, item: fn(Int) -> Text) {
  add("[")
  for i in 0..count { add("{if i == 0 { "" } else { "," }}\n{indent}  {item(i)}") }
  add(if count == 0 { "]" } else { "\n{indent}]" })
}
