// Compiles a level into a world. The rules are claims on World, so nothing that breaks one can
// reach the output.
import ./grid { Area, Neighbors, Point }
import ./layout
import ./level { Level }
import ./links
import ./overlay { Cells }
import ./patterns { Pattern }
import ./rooms { Room }

pub type World {
  pub readonly rooms: List<Room>,
  pub readonly patterns: List<Pattern>,
  pub readonly origins: List<Point>,  // one for each room
  pub readonly cells: Cells,
  pub readonly wall_patterns: Map<Point, Size>,  // positions in `patterns`
  pub readonly area: Area,
}
  claim links.are_paired(@rooms) and layout.are_connected(@rooms)
  claim layout.doors_meet(@rooms, @origins)
  claim overlay.are_apart(@rooms, @origins)
  claim overlay.shows_all(@cells, @rooms, @origins, @rooms.size)
  claim overlay.adds_nothing(@cells, @rooms, @origins)
  claim overlay.all_see(@cells, @rooms, @origins, @rooms.size)
  claim are_best(@wall_patterns, @cells, @patterns)
  claim every place, _ in @cells { @area.has(place) }
  claim @area.is_touched_by(@cells.keys())

spec fn are_best(wall_patterns: Map<Point, Size>, cells: Cells, all: [Pattern]) -> Bool {
  every place, cell in cells {
    if cell.square.kind is :wall {
      wall_patterns.get(place) is some(chosen) and patterns.is_best(all, cell.neighbors, chosen)
    }
  }
}

// Whether some pattern matches each wall, by what the rooms draw around it.
spec fn has_every_tile(level: Level, origins: [Point]) -> Bool {
  opaque
  every place: Point {
    every neighbors: Neighbors {
      if overlay.has_wall(level.rooms, origins, place)
          and overlay.sees(level.rooms, origins, level.rooms.size, place, neighbors) {
        any pattern in level.patterns { pattern.matches(neighbors) }
      }
    }
  }
}

// Whether the level breaks no rule when its rooms are at these origins. The first room never moves.
spec fn is_valid(level: Level, origins: [Point]) -> Bool {
  origins.first() == Point { x: 0, y: 0 }
    and links.are_paired(level.rooms)
    and layout.are_connected(level.rooms)
    and layout.doors_meet(level.rooms, origins)
    and overlay.are_apart(level.rooms, origins)
    and has_every_tile(level, origins)
}

pub fn compile(take level: Level) -> World {
  // The world is made of this level's rooms and patterns, in their order.
  claim if succeeds {
    identical(result.rooms, old level.rooms) and result.patterns == old level.patterns
  }

  // A level is refused just if there's no valid way to lay it out.
  claim if succeeds { is_valid(old level, result.origins) }
  claim every origins: List<Point> {
    if is_valid(old level, origins) { succeeds }
  }

  origins = layout.arrange(level.rooms) catch layout.OpenLoop(open) {
    fail open.refusal(level.rooms)
  }

  cells = overlay.overlay(level.rooms, origins)
  proof overlay.neighbors_are_certain(level.rooms, origins)
  wall_patterns = choose_patterns(level, origins, cells)
  area = Area.around(cells.keys())
  World { rooms: level.rooms, patterns: level.patterns, origins, cells, wall_patterns, area }
}

fn choose_patterns(level: Level, origins: [Point], cells: Cells) -> Map<Point, Size> {
  claim if succeeds { are_best(result, cells, level.patterns) }
  claim succeeds == every _, cell in cells {
    if cell.square.kind is :wall {
      any pattern in level.patterns { pattern.matches(cell.neighbors) }
    }
  }

  var chosen = Map<Point, Size>()
  for place, cell in cells {
    if cell.square.kind is not :wall { continue }
    chosen[place] = patterns.choose(level.patterns, cell.neighbors) else {
      source = level.rooms[cell.room].source_of(place.minus(origins[cell.room]))
      fail source.refusal(
        "no pattern matches this wall. One that would is:\n{drawing(cell.neighbors)}"
      )
    }
  }

  chosen
}

// Draws the pattern that matches just these neighbors, ready to paste into a level.
fn drawing(neighbors: Neighbors) -> Text {
  s = neighbors.map(kind => patterns.exactly(kind).symbol)
  "  |{s[0]}{s[1]}{s[2]}\n  |{s[3]}#{s[4]}\n  |{s[5]}{s[6]}{s[7]}"
}
