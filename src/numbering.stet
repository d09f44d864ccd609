// Gives each tile its number in the map.
import ./grid { Kind, Material, Point }
import ./looks { look }
import ./patterns { Pattern }
import ./tileset
import ./world { World }

// The map's three lists, which have an item for each tile, and each name's position in them.
pub data Tiles {
  names: List<Text> = [],
  kinds: List<Text> = [],
  materials: List<Text?> = [],
  numbers: Map<Text, Size> = Map(),
}

// Whether the three lists say this of tile `number`.
pub spec fn Tiles.say(self, number: Int, name: Str, kind: Kind, material: Material) -> Bool {
  0 <= number < @names.size
    and @kinds.size == @names.size
    and @materials.size == @names.size
    and @names[number] == name
    and @kinds[number] == kind.name
    and @materials[number] == material?.value
}

spec fn Tiles.has(self, name: Str, kind: Kind, material: Material) -> Bool {
  @numbers.get(name) is some(number) and @say(number, name, kind, material)
}

pub spec fn Tiles.cover(self, all: [Pattern]) -> Bool {
  @has("empty", :empty, none)
    and @has("floor", :floor, none)
    and @has("door", :door, none)
    and every pattern in all { @has(pattern.tile, pattern.kind, pattern.material) }
}

fn Tiles.add(edit self, name: Str, kind: Kind, material: Material) {
  @numbers[name] = @names.size
  @names.push(name)
  @kinds.push(kind.name)
  @materials.push(material?.value)
}

// Unused tiles get numbers too, so that redrawing a room never renumbers the tile set.
pub fn list_tiles(world: World) -> Tiles {
  claim result.cover(world.patterns)

  var tiles = Tiles {}
  for done, kind in tileset.plain_kinds {
    invariant tiles.kinds.size == tiles.names.size and tiles.materials.size == tiles.names.size
    invariant every i in 0..done {
      tiles.has(tileset.plain_kinds[i].name, tileset.plain_kinds[i], none)
    }

    invariant every name, _ in tiles.numbers { tileset.is_reserved(name) }

    tiles.add(kind.name, kind, none)
  }

  for done, pattern in world.patterns {
    invariant tiles.cover(world.patterns[..done])
    invariant every name, _ in tiles.numbers {
      tileset.is_reserved(name) or any i in 0..done { world.patterns[i].tile == name }
    }

    if not tiles.numbers.has(pattern.tile) {
      tiles.add(pattern.tile, pattern.kind, pattern.material)
    }
  }

  tiles
}

pub fn tile_number(world: World, tiles: Tiles, place: Point) -> Size {
  proved require tiles.cover(world.patterns)

  // The map's own lists give each square's tile the kind and the material that were drawn there.
  claim if world.cells.get(place) is some(drawn) {
    tiles.say(result, look(world, place).tile, drawn.square.kind, drawn.square.material)
  } else {
    tiles.say(result, "empty", :empty, none)
  }

  tiles.numbers.get(look(world, place).tile) else panic("every tile has a number")
}
