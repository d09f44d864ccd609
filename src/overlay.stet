// Lays the rooms' drawings over one another.
import ./grid { Neighbor, Neighbors, Point, get_at }
import ./patterns { Site }
import ./rooms { Room, Square, neighbor_in }
import ./syntax { Refusal }

// A square of the world. Only a wall can be drawn by several rooms. It then belongs to the first of
// them, and its neighbors are whatever any of them draws around it.
pub data Cell { room: Size, square: Square, neighbors: Neighbors }

pub fn Cell.site(self) -> Site {
  Site { kind: @square.kind, material: @square.material, neighbors: @neighbors }
}

pub type Cells = Map<Point, Cell>

// Whether the rooms share nothing but walls that are of the same material in each.
pub spec fn are_apart(rooms: [Room], origins: [Point]) -> Bool {
  origins.size == rooms.size and every a in 0..rooms.size {
    every b in 0..rooms.size {
      every p, one in rooms[a].squares {
        every q, other in rooms[b].squares {
          if a != b
              and origins[a].x + p.x == origins[b].x + q.x
              and origins[a].y + p.y == origins[b].y + q.y {
            one.kind is :wall and other.kind is :wall and one.material == other.material
          }
        }
      }
    }
  }
}

// Whether a square that a room draws is in the world, and is that room's own unless it's a wall.
spec fn shows(cells: Cells, room: Int, origin: Point, at: Point, square: Square) -> Bool {
  cell = get_at(cells, origin.x + at.x, origin.y + at.y) else return false
  cell.square.kind == square.kind
    and cell.square.material == square.material
    and (square.kind is :wall or (cell.room == room and cell.square == square))
}

pub spec fn shows_all(cells: Cells, rooms: [Room], origins: [Point], count: Int) -> Bool {
  count <= rooms.size and count <= origins.size and every r in 0..count {
    every at, square in rooms[r].squares { shows(cells, r, origins[r], at, square) }
  }
}

// Whether the world has nothing that a room doesn't draw.
pub spec fn adds_nothing(cells: Cells, rooms: [Room], origins: [Point]) -> Bool {
  origins.size == rooms.size and every place, cell in cells {
    cell.room < rooms.size
      and get_at(
        rooms[cell.room].squares,
        place.x - origins[cell.room].x,
        place.y - origins[cell.room].y,
      ) == cell.square
  }
}

// What a room shows as neighbor `i` of a place in the world. It's empty unless it draws that place.
spec fn seen_in(room: Room, origin: Point, place: Point, i: Int) -> Neighbor {
  (x, y) = (place.x - origin.x, place.y - origin.y)
  offset = grid.neighbor_offsets.get(i) else return :other(:empty)
  middle = get_at(room.squares, x, y) else return :other(:empty)
  neighbor_in(room.squares, middle, x + offset.x, y + offset.y)
}

// Whether these neighbors are what the first `count` rooms draw around a place. Only the rooms that
// draw the place itself count, and a neighbor is empty only if it's empty in all of them.
pub spec fn sees(
  rooms: [Room],
  origins: [Point],
  count: Int,
  place: Point,
  neighbors: Neighbors,
) -> Bool {
  count <= rooms.size and count <= origins.size and every i in 0..8 {
    if neighbors[i] is :other(:empty) {
      every r in 0..count { seen_in(rooms[r], origins[r], place, i) is :other(:empty) }
    } else {
      any r in 0..count { seen_in(rooms[r], origins[r], place, i) == neighbors[i] }
    }
  }
}

pub spec fn all_see(cells: Cells, rooms: [Room], origins: [Point], count: Int) -> Bool {
  every place, cell in cells { sees(rooms, origins, count, place, cell.neighbors) }
}

// Whether some room draws a square like this at a place, and these are its neighbors.
pub spec fn has_site(rooms: [Room], origins: [Point], place: Point, site: Site) -> Bool {
  sees(rooms, origins, rooms.size, place, site.neighbors) and any r in 0..rooms.size {
    get_at(rooms[r].squares, place.x - origins[r].x, place.y - origins[r].y) is some(square)
      and square.kind == site.kind
      and square.material == site.material
  }
}

// Rooms that share a wall never disagree about what's next to it, so their order doesn't matter.
pub proof fn neighbors_are_certain(rooms: [Room], origins: [Point]) {
  require are_apart(rooms, origins)
  claim every place: Point {
    every one: Neighbors {
      every other: Neighbors {
        if sees(rooms, origins, rooms.size, place, one)
            and sees(rooms, origins, rooms.size, place, other) {
          one == other
        }
      }
    }
  }
}

pub fn overlay(rooms: [Room], origins: [Point]) -> Cells {
  require origins.size == rooms.size
  claim succeeds == are_apart(rooms, origins)
  claim if succeeds {
    shows_all(result, rooms, origins, rooms.size) and adds_nothing(result, rooms, origins)
  }

  claim if succeeds { all_see(result, rooms, origins, rooms.size) }

  var cells = Cells()
  cells.reserve(rooms.sum(room => room.squares.size))
  for index, room in rooms {
    invariant shows_all(cells, rooms, origins, index) and adds_nothing(cells, rooms, origins)
    invariant every _, cell in cells { cell.room < index }
    invariant all_see(cells, rooms, origins, index)

    for at, square in room.squares {
      invariant shows_all(cells, rooms, origins, index) and adds_nothing(cells, rooms, origins)
      invariant every done, drawn in room.squares {
        _rest.has(done) or shows(cells, index, origins[index], done, drawn)
      }

      invariant every pending, _ in room.squares {
        if _rest.has(pending)
            and get_at(cells, origins[index].x + pending.x, origins[index].y + pending.y)
              is some(cell) {
          cell.room < index
        }
      }

      invariant every _, cell in cells { cell.room <= index }
      invariant every place, cell in cells {
        is_pending = any pending, _ in room.squares {
          _rest.has(pending)
            and origins[index].x + pending.x == place.x
            and origins[index].y + pending.y == place.y
        }

        sees(rooms, origins, if is_pending { index } else { index + 1 }, place, cell.neighbors)
      }

      place = origins[index].plus(at)
      if cells.get(place) is some(cell) and not can_overlap(cell.square, square) {
        other = rooms[cell.room]
        fail collision(room, at, other, place.minus(origins[cell.room]))
      }

      add_cell(edit cells, place, Cell {
        room: index,
        square,
        neighbors: room.neighbors(at, square),
      })
    }
  }

  cells
}

fn can_overlap(one: Square, other: Square) -> Bool {
  one.kind is :wall and other.kind is :wall and one.material == other.material
}

fn collision(room: Room, at: Point, other: Room, other_at: Point) -> Refusal {
  (top, bottom) = (room.squares[at], other.squares[other_at])
  (above, below) = if top.kind is :wall and bottom.kind is :wall {
    (
      "this {grid.describe(:wall, top.material)} in room {room.name}",
      "a {grid.describe(:wall, bottom.material)} in room {other.name}",
    )
  } else {
    ("this {top.kind.name} of room {room.name}", "a {bottom.kind.name} of room {other.name}")
  }

  room.source_of(at).refusal("{above} lands on {below}, at {other.source_of(other_at).text()}")
}

fn add_cell(edit cells: Cells, place: Point, cell: Cell) {
  claim every other: Point { other == place or cells.get(other) == (old cells).get(other) }
  claim cells.get(place) is some(now)
    and if (old cells).get(place) is some(was) {
      now.room == was.room
        and now.square == was.square
        and now.neighbors == combined(was.neighbors, cell.neighbors)
    } else {
      now == cell
    }

  edit kept = cells.get_or_insert(place, cell)
  kept.neighbors = combined(kept.neighbors, cell.neighbors)
}

// Where both rooms draw a neighbor it's the same wall in both, or else the level is refused.
fn combined(first: Neighbors, second: Neighbors) -> Neighbors {
  claim every i in 0..8 {
    result[i] == if second[i] is :other(:empty) { first[i] } else { second[i] }
  }

  var both = first
  for i, neighbor in second {
    if neighbor is not :other(:empty) { both[i] = neighbor }
  }

  both
}
