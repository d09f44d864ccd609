// Places the map around the rooms, so that each pinned room is at its pin. The doors have already
// settled where the rooms are from one another, so a pin can only move the map's top left corner.
import ./grid { Point }
import ./rooms { Room }
import ./syntax { Pin }

pub spec fn has_none(rooms: [Room]) -> Bool {
  every room in rooms { room.pin is none }
}

// Whether each pinned room is at its pin, on a map whose (0, 0) is at `corner`.
pub spec fn are_kept(rooms: [Room], origins: [Point], corner: Point) -> Bool {
  origins.size == rooms.size and every r, room in rooms {
    if room.pin is some(pin) {
      origins[r].x + room.area.left == corner.x + pin.at.x
        and origins[r].y + room.area.top == corner.y + pin.at.y
    }
  }
}

// Whether, with any one room at its pin, all the rooms are on the map and at their own pins.
pub spec fn can_be_kept(rooms: [Room], origins: [Point]) -> Bool {
  origins.size == rooms.size and every a, pinned in rooms {
    if pinned.pin is some(pin) {
      every b, room in rooms {
        x = pin.at.x + (origins[b].x + room.area.left) - (origins[a].x + pinned.area.left)
        y = pin.at.y + (origins[b].y + room.area.top) - (origins[a].y + pinned.area.top)
        x >= 0 and y >= 0 and if room.pin is some(own) { own.at.x == x and own.at.y == y }
      }
    }
  }
}

// Returns where the pins put the map's (0, 0), or none if no room is pinned.
pub fn map_corner(rooms: [Room], origins: [Point]) -> Point? {
  require origins.size == rooms.size
  claim succeeds == can_be_kept(rooms, origins)
  claim if succeeds { (result is none) == has_none(rooms) }
  claim if succeeds and result is some(found) {
    are_kept(rooms, origins, found) and every r, room in rooms {
      found.x <= origins[r].x + room.area.left and found.y <= origins[r].y + room.area.top
    }
  }

  first = try rooms.find_where(room => room.pin is not none)
  pin = rooms[first].pin else panic("it was found by its pin")
  corner = origins[first].plus(rooms[first].area.corner()).minus(pin.at)
  places = List.filled_by(rooms.size, r => origins[r].plus(rooms[r].area.corner()).minus(corner))
  for r, room in rooms {
    if room.pin is some(own) and own.at != places[r] {
      fail own.source.refusal(
        "room {room.name} can't be pinned at {own.at.text()}, since the doors put it at {places[r].text()} when room {rooms[first].name} is pinned at {pin.at.text()} by {pin.source.text()}"
      )
    }
  }

  check_edge(rooms, places.map(place => place.x), "west", pin)
  check_edge(rooms, places.map(place => place.y), "north", pin)
  corner
}

// Names the room that's farthest over an edge of the map, which says how far the pins have to move.
fn check_edge(rooms: [Room], distances: [Int], edge: Str, pin: Pin) {
  require distances.size == rooms.size
  claim succeeds == every distance in distances { distance >= 0 }

  farthest = distances.find_min_by(distance => distance) else return
  if distances[farthest] < 0 {
    squares = distances[farthest].abs().with_noun("square", "squares")
    fail pin.source.refusal(
      "with this pin, room {rooms[farthest].name} would reach {squares} over the map's {edge} edge"
    )
  }
}
