// Positions the rooms by lining up their doors.
import graph
import ./grid { Point }
import ./links { End, Link, Links, are_drawn, are_paired, has_every_door, is_drawn, pair_doors }
import ./rooms { Door, Room }
import ./syntax { Refusal }

// A loop of rooms that can't close.
pub type OpenLoop { pub readonly links: List<Link>, pub readonly gap: Point }
  // Each link leads on from the room where the last one ended, and they end where they began.
  claim @links.size >= 2 and is_walk(@links, @links[@links.size - 1].to.room)
  // Wherever the rooms go, these doors can't all be lined up.
  claim every origins: List<Point> { not all_meet(@links, origins) }
  // If all the others are, the last link's far door is `gap` away from where it has to be.
  claim every origins: List<Point> {
    if @links.last() is some(closing) and all_meet(@links[..@links.size - 1], origins) {
      misses_by(closing, origins, @gap)
    }
  }

spec fn is_walk(links: [Link], start: Int) -> Bool {
  every i, link in links {
    link.from.room == if i == 0 { start } else { links[i - 1].to.room }
  }
}

spec fn all_meet(links: [Link], origins: [Point]) -> Bool {
  every link in links { misses_by(link, origins, Point { x: 0, y: 0 }) }
}

// Whether the far door is `gap` away from the square that's in front of the near one.
spec fn misses_by(link: Link, origins: [Point], gap: Point) -> Bool {
  from = origins.get(link.from.room) else return false
  to = origins.get(link.to.room) else return false
  (near, far) = (link.from.door, link.to.door)
  from.x + near.at.x + near.facing.step.x + gap.x == to.x + far.at.x
    and from.y + near.at.y + near.facing.step.y + gap.y == to.y + far.at.y
}

spec fn are_all_drawn(rooms: [Room], links: [Link]) -> Bool {
  every link in links { is_drawn(rooms, link.from) and is_drawn(rooms, link.to) }
}

// Whether a step out of one door lands on the other, when their rooms are at these origins.
spec fn leads_to(from: Door, from_origin: Point, to: Door, to_origin: Point) -> Bool {
  from_origin.x + from.at.x + from.facing.step.x == to_origin.x + to.at.x
    and from_origin.y + from.at.y + from.facing.step.y == to_origin.y + to.at.y
}

// Whether all doors with the same name are side by side and face each other.
pub spec fn doors_meet(rooms: [Room], origins: [Point]) -> Bool {
  origins.size == rooms.size and every a in 0..rooms.size {
    every b in 0..rooms.size {
      every from in rooms[a].doors {
        every to in rooms[b].doors {
          if a != b and from.name == to.name { leads_to(from, origins[a], to, origins[b]) }
        }
      }
    }
  }
}

// Whether no door leads out of a group of rooms.
spec fn is_closed(rooms: [Room], group: [Bool]) -> Bool {
  group.size == rooms.size and every a in 0..rooms.size {
    every b in 0..rooms.size {
      every from in rooms[a].doors {
        every to in rooms[b].doors {
          if from.name == to.name and group[a] { group[b] }
        }
      }
    }
  }
}

// Whether doors lead from the first room to all the others, so that no group can shut one out.
pub spec fn are_connected(rooms: [Room]) -> Bool {
  opaque
  every group: List<Bool> {
    if is_closed(rooms, group) and group.first() == true { not group.has(false) }
  }
}

// Returns where each room's (0, 0) goes. The first room stays where it is.
pub fn arrange(rooms: [Room]) -> List<Point> {
  require not rooms.is_empty()
  claim if succeeds {
    are_paired(rooms) and are_connected(rooms) and doors_meet(rooms, result)
  }

  // There's no other layout that leaves the first room where it is.
  claim if succeeds {
    result[0] == Point { x: 0, y: 0 } and every other: List<Point> {
      if doors_meet(rooms, other) and other[0] == result[0] { other == result }
    }
  }

  // Apart from a loop, there are just two reasons to refuse.
  claim if are_paired(rooms) and are_connected(rooms) { never fails Refusal { .. } }

  // A loop is only blamed if there's no way at all to line up the doors.
  claim every origins: List<Point> {
    if doors_meet(rooms, origins) { never fails OpenLoop { .. } }
  }

  // The loop's doors are the level's own.
  claim if fails OpenLoop { links: named, .. } { are_all_drawn(rooms, named) }

  // However many loops are broken, it searches for only so many of them.
  claim graph.Network.shortest_path.calls.size <= max_loop_searches

  links = pair_doors(rooms)
  origins = spread(rooms, links)
  if links.any((_, link) => not is_lined_up(link, origins)) {
    fail short_open_loop(links.values(), origins)
  }

  origins
}

// How far the origin of the room that a link leads to has to be from that of the room it leaves.
fn offset(link: Link) -> Point {
  link.from.door.at.plus(link.from.door.facing.step).minus(link.to.door.at)
}

fn gap(link: Link, origins: [Point]) -> Point {
  origins[link.to.room].minus(origins[link.from.room]).minus(offset(link))
}

fn is_lined_up(link: Link, origins: [Point]) -> Bool { gap(link, origins) == Point { x: 0, y: 0 } }

spec fn agrees(origins: [Point], other: [Point], room: Int) -> Bool {
  origins[room].x == other[room].x - other[0].x and origins[room].y == other[room].y - other[0].y
}

// Whether the rooms on both sides of a door have been placed.
spec fn is_followed(links: Links, is_placed: [Bool], door: Door) -> Bool {
  links.get(door.name) is some(link)
    and is_placed.get(link.from.room) == true
    and is_placed.get(link.to.room) == true
}

// Whether doors lead from the first room to each one that has been placed.
spec fn is_only_reached(rooms: [Room], is_placed: [Bool]) -> Bool {
  is_placed.size == rooms.size and every group: List<Bool> {
    if is_closed(rooms, group) and group.first() == true {
      every r in 0..rooms.size {
        if is_placed[r] { group[r] }
      }
    }
  }
}

// Walks out from the first room, and places each of the others by the first door that reaches it.
fn spread(rooms: [Room], links: Links) -> List<Point> {
  require not rooms.is_empty()
  proved require are_drawn(rooms, links), has_every_door(rooms, links)
  claim succeeds == are_connected(rooms)
  claim if succeeds { result.first() == Point { x: 0, y: 0 } }

  // The doors leave no choice, so any layout in which they meet is this one, moved as a whole.
  claim if succeeds {
    result.size == rooms.size and every other: List<Point> {
      if doors_meet(rooms, other) {
        every r in 0..rooms.size { agrees(result, other, r) }
      }
    }
  }

  var origins = List.filled(rooms.size, Point { x: 0, y: 0 })
  var is_placed = List.filled(rooms.size, false), waiting = Deque<Size>()
  is_placed[0] = true
  waiting.push_back(0)
  while waiting.pop_front() is some(room) {
    invariant every r in waiting { r < rooms.size and is_placed[r] }
    invariant every r in 0..rooms.size {
      if is_placed[r] and not waiting.items().has(r) {
        every door in rooms[r].doors { is_followed(links, is_placed, door) }
      }
    }

    for done, door in rooms[room].doors {
      invariant is_placed.size == rooms.size and is_placed[0] and is_placed[room]
      invariant is_only_reached(rooms, is_placed)
      invariant every d in 0..done { is_followed(links, is_placed, rooms[room].doors[d]) }
      invariant every r in 0..rooms.size {
        if r != room and is_placed[r] and not waiting.items().has(r) {
          every other in rooms[r].doors { is_followed(links, is_placed, other) }
        }
      }

      invariant every other: List<Point> {
        if doors_meet(rooms, other) {
          every r in 0..rooms.size {
            if is_placed[r] { agrees(origins, other, r) }
          }
        }
      }

      pair = links.get(door.name) else panic("every door has been paired")
      link = if is_placed[pair.from.room] { pair } else { pair.reversed() }
      if is_placed[link.from.room] and not is_placed[link.to.room] {
        origins[link.to.room] = origins[link.from.room].plus(offset(link))
        is_placed[link.to.room] = true
        waiting.push_back(link.to.room)
      }
    }
  }

  // So no door leads to a room that's left, which is what the message says.
  prove is_closed(rooms, is_placed)
  if is_placed.find(false) is some(apart) {
    fail rooms[apart].source.refusal(
      "no doors lead from room {rooms[0].name} to room {rooms[apart].name}"
    )
  }

  origins
}

// Each search may cover the whole level, so their number mustn't grow with it.
const max_loop_searches = 100

// One misplaced door can break many loops, and a short one is the easiest to mend.
fn short_open_loop(links: [Link], origins: [Point]) -> OpenLoop {
  claim every link in result.links { is_among(link, links) }

  lined_up = links.filter(link => is_lined_up(link, origins))
  edges = lined_up.map(link => (Int(link.from.room), Int(link.to.room)))
  network = graph.Network.undirected(origins.size, edges) else panic("links join the level's rooms")
  costs = List.filled(edges.size, u32(1))

  // allow(slow-guard): it checks a list of one room.
  suspects = nearest_broken(links, origins, network.shortest_paths([0], costs))
  var shortest: OpenLoop? = none
  for searched, closing in suspects {
    invariant graph.Network.shortest_path.calls.size <= searched
    invariant if shortest is some(open) {
      every link in open.links { is_among(link, links) }
    }

    path = network.shortest_path(closing.to.room, closing.from.room, costs) else {
      panic("the doors that placed the rooms connect them all")
    }

    if shortest is some(loop_so_far) and loop_so_far.links.size <= path.edges.size + 1 { continue }
    shortest = walk_around(path.edges.map(edge => lined_up[edge]), closing, origins)
  }

  shortest else panic("some link isn't lined up")
}

// The links that aren't lined up, in their order, or if there are too many to search, those nearest
// the first room. A misplaced door only shifts the rooms beyond it, so those tend to be near it.
fn nearest_broken(links: [Link], origins: [Point], from_first: graph.ShortestPaths) -> List<Link> {
  claim result.size <= max_loop_searches
  claim every link in result { links.has(link) and not is_lined_up(link, origins) }

  broken = links.filter(link => not is_lined_up(link, origins))
  nearest_first = List.filled_by(broken.size, i => i).sorted_by(i => {
    from_first.cost(broken[i].from.room) else panic("every room was placed from the first")
  })

  nearest_first.first_items(max_loop_searches).sorted().map(i => broken[i])
}

spec fn is_among(link: Link, links: [Link]) -> Bool {
  any other in links {
    link == other or (link.from == other.to and link.to == other.from)
  }
}

// Turns each link of the path to face onward, from the far side of `closing` back to its near side.
// The graph library doesn't claim that its paths join up, so that's checked here.
fn walk_around(path: [Link], closing: Link, origins: [Point]) -> OpenLoop {
  proved require all_meet(path, origins), not all_meet([closing], origins)
  claim every link in result.links { link == closing or is_among(link, path) }

  start = closing.to.room
  var around = List<Link>(), room = start
  for link in path {
    invariant is_walk(around, start) and room == (around.last()?.to.room else start)
    invariant every other: List<Point> {
      if not around.is_empty() and all_meet(around, other) {
        start < other.size
          and room < other.size
          and start < origins.size
          and room < origins.size
          and other[room].x - other[start].x == origins[room].x - origins[start].x
          and other[room].y - other[start].y == origins[room].y - origins[start].y
      }
    }

    onward = if link.from.room == room { link } else { link.reversed() }
    if onward.from.room != room { panic("each link of a path begins where the last one ended") }
    room = onward.to.room
    around.push(onward)
  }

  if room != closing.from.room { panic("the path leads back to the closing link") }
  around.push(closing)
  OpenLoop { links: around, gap: gap(closing, origins) }
}

pub fn OpenLoop.refusal(self, rooms: [Room]) -> Refusal {
  closing = @links[@links.size - 1]
  names = @links.map(link => link.from.door.name).join(", ")
  var message = "the loop through doors {names} can't close"
  for link in @links {
    message.add(
      "\n  {link.from.door.name} joins {describe(link.from, rooms)} to {describe(link.to, rooms)}"
    )
  }

  message.add(
    "\n  With the others lined up, {closing.to.door.name} in {rooms[closing.to.room].name} is {distance(@gap)}."
  )
  closing.to.door.source.refusal(message)
}

fn describe(end: End, rooms: [Room]) -> Text { "{rooms[end.room].name} ({end.door.source.text()})" }

fn distance(gap: Point) -> Text {
  var parts = List<Text>()
  for (squares, ahead, behind) in [(gap.x, "east", "west"), (gap.y, "south", "north")] {
    if squares == 0 { continue }
    parts.push(
      "{squares.abs().with_noun("square", "squares")} too far {if squares > 0 { ahead } else { behind }}"
    )
  }

  parts.join(" and ")
}
