// Writes a world as a map, a creature list and a preview. In all three, (0, 0) is the top left
// corner of the world. They're written a line at a time, since a sprawling world is mostly empty
// squares, which would take far more memory than its rooms do.
import io
import json
import ./grid { Point }
import ./listings { creature_entries, door_entries, room_entry }
import ./looks { look, row_ends }
import ./numbering { list_tiles, tile_number }
import ./world { World }

pub fn write_preview(world: World, add: fn([u8]) fails io.Error) {
  for row, end in row_ends(world) {
    y = world.area.top + row
    var line = ""
    for x in world.area.left..end { line.push_char(look(world, Point { x, y }).glyph) }
    add(line)
    add("\n")
  }
}

pub fn write_creatures(world: World, add: fn([u8]) fails io.Error) {
  creatures = creature_entries(world)
  write_list(creatures.size, "", add, i => json.encode(creatures[i]))
  add("\n")
}

pub fn write_map(world: World, add: fn([u8]) fails io.Error) {
  area = world.area
  tiles = list_tiles(world)
  add("\{\n  \"width\": {area.width()},\n  \"height\": {area.height()},\n")
  add("  \"tiles\": {json.encode(tiles.names)},\n")
  add("  \"kinds\": {json.encode(tiles.kinds)},\n")
  add("  \"materials\": {json.encode(tiles.materials)},\n  \"rows\": ")
  write_list(area.height(), "  ", add, row => {
    json.encode(List.filled_by(area.width(), column => {
      tile_number(world, tiles, Point { x: area.left + column, y: area.top + row })
    }))
  })

  add(",\n  \"rooms\": ")
  write_list(world.rooms.size, "  ", add, i => json.encode(room_entry(world, i)))
  add(",\n  \"doors\": ")
  doors = door_entries(world)
  write_list(doors.size, "  ", add, i => json.encode(doors[i]))
  add("\n}\n")
}

// Writes a JSON list with one item on each line, which keeps a diff of two maps readable.
fn write_list(count: Int, indent: Str, add: fn([u8]) fails io.Error, item: fn(Int) -> Text) {
  add("[")
  for i in 0..count { add("{if i == 0 { "" } else { "," }}\n{indent}  {item(i)}") }
  add(if count == 0 { "]" } else { "\n{indent}]" })
}
