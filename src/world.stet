// Compiles a level into a world. The rules are claims on World, so nothing that breaks one can
// reach the output.
import ./grid { Area, Point }
import ./layout
import ./level { Level }
import ./links
import ./overlay { Cells }
import ./patterns { Pattern, Site }
import ./pins
import ./rooms { Room }
import ./tileset { are_tiles_distinct }

pub type World {
  pub readonly rooms: List<Room>,
  pub readonly patterns: List<Pattern>,
  pub readonly origins: List<Point>,  // one for each room
  pub readonly cells: Cells,
  pub readonly winners: List<Size?>,  // for each cell in turn, a position in `patterns`
  pub readonly area: Area,            // what the map covers
}
  claim links.are_paired(@rooms) and layout.are_connected(@rooms)
  claim layout.doors_meet(@rooms, @origins)
  claim overlay.are_apart(@rooms, @origins)
  claim overlay.shows_all(@cells, @rooms, @origins, @rooms.size)
  claim overlay.adds_nothing(@cells, @rooms, @origins)
  claim overlay.all_see(@cells, @rooms, @origins, @rooms.size)
  claim are_tiles_distinct(@patterns)
  claim are_best(@winners, @cells, @patterns)
  claim every place, _ in @cells { @area.has(place) }
  claim pins.are_kept(@rooms, @origins, @area.corner())
  // Only a pin leaves empty space at an edge, and only to the west and the north.
  claim if pins.has_none(@rooms) { @area.is_touched_by(@cells.keys()) }
  claim any place in @cells.keys() { place.x == @area.right }
  claim any place in @cells.keys() { place.y == @area.bottom }

spec fn are_best(winners: [Size?], cells: Cells, all: [Pattern]) -> Bool {
  winners.size == cells.size
    and every i, winner in winners { is_winner(winner, cells.value_at(i).site(), all) }
}

// Whether it's the site's best pattern, or else none matches and the site can do without.
spec fn is_winner(winner: Size?, site: Site, all: [Pattern]) -> Bool {
  if winner is some(chosen) {
    patterns.is_best(all, site, chosen)
  } else {
    site.has_plain_tile() and every pattern in all { not pattern.matches(site) }
  }
}

spec fn has_tile(site: Site, all: [Pattern]) -> Bool {
  site.has_plain_tile() or any pattern in all { pattern.matches(site) }
}

// Whether there's a tile for each square, by what the rooms draw around it.
spec fn has_every_tile(level: Level, origins: [Point]) -> Bool {
  opaque
  every place: Point {
    every site: Site {
      if overlay.has_site(level.rooms, origins, place, site) { has_tile(site, level.patterns) }
    }
  }
}

// Whether the level breaks no rule when its rooms are at these origins. The first room never moves.
spec fn is_valid(level: Level, origins: [Point]) -> Bool {
  origins.first() == Point { x: 0, y: 0 }
    and links.are_paired(level.rooms)
    and layout.are_connected(level.rooms)
    and layout.doors_meet(level.rooms, origins)
    and overlay.are_apart(level.rooms, origins)
    and has_every_tile(level, origins)
    and pins.can_be_kept(level.rooms, origins)
}

pub fn compile(take level: Level) -> World {
  // The world is made of this level's rooms and patterns, in their order.
  claim if succeeds {
    identical(result.rooms, old level.rooms) and result.patterns == old level.patterns
  }

  // A level is refused just if there's no valid way to lay it out.
  claim if succeeds { is_valid(old level, result.origins) }
  claim every origins: List<Point> {
    if is_valid(old level, origins) { succeeds }
  }

  origins = layout.arrange(level.rooms) catch layout.OpenLoop(open) {
    fail open.refusal(level.rooms)
  }

  cells = overlay.overlay(level.rooms, origins)
  proof overlay.neighbors_are_certain(level.rooms, origins)
  winners = choose_patterns(level, origins, cells)
  drawn = Area.around(cells.keys())
  corner = pins.map_corner(level.rooms, origins) else drawn.corner()
  area = Area { ..drawn, left: corner.x, top: corner.y }
  World { rooms: level.rooms, patterns: level.patterns, origins, cells, winners, area }
}

fn choose_patterns(level: Level, origins: [Point], cells: Cells) -> List<Size?> {
  claim if succeeds { are_best(result, cells, level.patterns) }
  claim succeeds == every _, cell in cells { has_tile(cell.site(), level.patterns) }

  groups = patterns.grouped(level.patterns)
  var winners = List<Size?>()
  for place, cell in cells {
    site = cell.site()
    winner = patterns.choose(level.patterns, groups, site)
    if winner is none and not site.has_plain_tile() {
      source = level.rooms[cell.room].source_of(place.minus(origins[cell.room]))
      fail source.refusal("{complaint(site)}\n{drawing(site)}")
    }

    winners.push(winner)
  }

  winners
}

fn complaint(site: Site) -> Text {
  material =
    site.material else return "no pattern matches this {site.kind.name}. One that would is:"
  square = grid.describe(site.kind, site.material)
  "no pattern matches this {square}. One that would, under `tile NAME for {material.value}`, is:"
}

// Draws the pattern that matches just these kinds of neighbor, ready to paste into a level.
fn drawing(site: Site) -> Text {
  s = site.neighbors.map(neighbor => patterns.exactly(neighbor.kind(site.kind)).symbol)
  middle = patterns.exactly(site.kind).symbol
  "  |{s[0]}{s[1]}{s[2]}\n  |{s[3]}{middle}{s[4]}\n  |{s[5]}{s[6]}{s[7]}"
}
