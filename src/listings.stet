// Lists the rooms, the doors and the creatures, each with its place on the map.
import json { Json }
import ./grid { Area, Kind, Point }
import ./rooms { Creature, Door, Room }
import ./world { World }

pub data RoomEntry is Json { name: Text, x: Int, y: Int, width: Int, height: Int }
pub data DoorEntry is Json { name: Text, room: Text, x: Int, y: Int, facing: Text }
pub data CreatureEntry is Json { name: Text, room: Text, x: Int, y: Int }

// Where a point of a room's drawing is in the output.
fn position(world: World, room: Size, at: Point) -> Point {
  world.origins[room].plus(at).minus(world.area.corner())
}

// Whether a point of a room's drawing is at (x, y) in the output.
spec fn is_at(world: World, room: Int, at: Point, x: Int, y: Int) -> Bool {
  world.origins.get(room) is some(origin)
    and world.area.left + x == origin.x + at.x
    and world.area.top + y == origin.y + at.y
}

// Whether (x, y) is on the map, and is a square of this kind.
spec fn map_has(world: World, x: Int, y: Int, kind: Kind) -> Bool {
  0 <= x <= world.area.right - world.area.left
    and 0 <= y <= world.area.bottom - world.area.top
    and grid.get_at(world.cells, world.area.left + x, world.area.top + y)?.square.kind == kind
}

pub fn room_entry(world: World, index: Size) -> RoomEntry {
  require index < world.rooms.size

  // It's the smallest rectangle on the map that has all of the room's squares.
  claim result.name == world.rooms[index].name and any area: Area {
    (every at, _ in world.rooms[index].squares { area.has(at) })
      and area.is_touched_by(world.rooms[index].squares.keys())
      and is_at(world, index, Point { x: area.left, y: area.top }, result.x, result.y)
      and result.width == area.right - area.left + 1
      and result.height == area.bottom - area.top + 1
  }

  // A pinned room is listed at exactly its two numbers.
  claim if world.rooms[index].pin is some(pin) { result.x == pin.at.x and result.y == pin.at.y }

  room = world.rooms[index]
  area = room.area
  at = position(world, index, area.corner())
  RoomEntry { name: room.name, x: at.x, y: at.y, width: area.width(), height: area.height() }
}

// Makes `count` entries for each room in turn. `entry` gets the room's position and the item's.
fn list_by_room<T>(rooms: [Room], count: fn(Room) -> Size, entry: fn(Size, Size) -> T) -> List<T> {
  var entries = List<T>()
  for r, room in rooms {
    for i in 0..count(room) { entries.push(entry(r, i)) }
  }

  entries
}

spec fn lists_creature(
  entries: [CreatureEntry],
  world: World,
  room: Int,
  creature: Creature,
) -> Bool {
  any entry in entries {
    entry.name == creature.name
      and world.rooms.get(room)?.name == entry.room
      and is_at(world, room, creature.at, entry.x, entry.y)
  }
}

pub fn creature_entries(world: World) -> List<CreatureEntry> {
  claim result.size == world.rooms.sum(room => room.creatures.size)
  claim every r, room in world.rooms {
    every creature in room.creatures { lists_creature(result, world, r, creature) }
  }

  // No creature is off the map or inside a wall.
  claim every entry in result { map_has(world, entry.x, entry.y, :floor) }

  list_by_room(world.rooms, room => room.creatures.size, (r, i) => creature_entry(world, r, i))
}

fn creature_entry(world: World, r: Size, i: Size) -> CreatureEntry {
  claim map_has(world, result.x, result.y, :floor)

  room = world.rooms[r]
  creature = room.creatures[i]
  at = position(world, r, creature.at)
  CreatureEntry { name: creature.name, room: room.name, x: at.x, y: at.y }
}

spec fn lists_door(entries: [DoorEntry], world: World, room: Int, door: Door) -> Bool {
  any entry in entries {
    entry.name == door.name
      and world.rooms.get(room)?.name == entry.room
      and entry.facing == door.facing.name
      and is_at(world, room, door.at, entry.x, entry.y)
  }
}

pub fn door_entries(world: World) -> List<DoorEntry> {
  claim result.size == world.rooms.sum(room => room.doors.size)
  claim every r, room in world.rooms {
    every door in room.doors { lists_door(result, world, r, door) }
  }

  claim every entry in result { map_has(world, entry.x, entry.y, :door) }

  list_by_room(world.rooms, room => room.doors.size, (r, i) => door_entry(world, r, i))
}

fn door_entry(world: World, r: Size, i: Size) -> DoorEntry {
  claim map_has(world, result.x, result.y, :door)

  room = world.rooms[r]
  door = room.doors[i]
  at = position(world, r, door.at)
  DoorEntry { name: door.name, room: room.name, x: at.x, y: at.y, facing: door.facing.name }
}
