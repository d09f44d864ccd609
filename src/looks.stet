// Works out what the map and the preview show at each place.
import ./grid { Point }
import ./patterns
import ./rooms { Square }
import ./world { World }

// The tile that a square is drawn with, and its character in the preview.
pub data Look { tile: Str, glyph: Char }

pub fn look(world: World, place: Point) -> Look {
  claim never panics
  claim if world.cells.get(place) is some(drawn) {
    if world.patterns.any(pattern => pattern.matches(drawn.site())) {
      any i, best in world.patterns {
        patterns.is_best(world.patterns, drawn.site(), i)
          and result.tile == best.tile
          and result.glyph == match drawn.square {
            Square { has_creature: true, .. } => drawn.square.glyph
            Square { kind: :wall, .. } => best.glyph else '#'
            else => best.glyph else drawn.square.glyph
          }
      }
    } else {
      result.tile == drawn.square.kind.name and result.glyph == drawn.square.glyph
    }
  } else {
    result.tile == "empty" and result.glyph == ' '
  }

  index = world.cells.position(place) else return Look { tile: "empty", glyph: ' ' }
  square = world.cells.value_at(index).square
  winner = world.winners[index] else return Look { tile: square.kind.name, glyph: square.glyph }
  pattern = world.patterns[winner]
  if square.has_creature { return Look { tile: pattern.tile, glyph: square.glyph } }
  glyph = pattern.glyph else if square.kind is :wall { '#' } else { square.glyph }
  Look { tile: pattern.tile, glyph }
}

// For each of the map's rows, the x just past its last square. The preview looks no farther, so
// that its time follows what it prints, and not the map's area.
pub fn row_ends(world: World) -> List<Int> {
  claim result.size == world.area.height()
  claim every place, _ in world.cells { place.x < result[place.y - world.area.top] }
  claim every row, end in result {
    end == world.area.left or grid.get_at(world.cells, end - 1, world.area.top + row) is not none
  }

  var ends = List.filled(world.area.height(), world.area.left)
  for place, _ in world.cells {
    edit end = ends[place.y - world.area.top]
    end = max(end, place.x + 1)
  }

  ends
}
