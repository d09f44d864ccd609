// Pairs the doors that have the same name.
import ./rooms { Door, Room }

// A door, and the position of its room in the level's list.
pub data End { room: Size, door: Door }

pub type Link { pub readonly from: End, pub readonly to: End }
  claim @from.room != @to.room and @from.door.name == @to.door.name
  claim @to.door.facing == @from.door.facing.opposite()

// Each pair of doors, by their name.
pub type Links = Map<Text, Link>

pub fn Link.reversed(self) -> Link { Link { from: @to, to: @from } }

pub spec fn has_end(links: Links, room: Int, door: Door) -> Bool {
  links.get(door.name) is some(link)
    and ((link.from.room == room and link.from.door == door)
      or (link.to.room == room and link.to.door == door))
}

pub spec fn is_drawn(rooms: [Room], end: End) -> Bool {
  end.room < rooms.size and rooms[end.room].doors.has(end.door)
}

pub spec fn are_drawn(rooms: [Room], links: Links) -> Bool {
  every _, link in links { is_drawn(rooms, link.from) and is_drawn(rooms, link.to) }
}

pub spec fn has_every_door(rooms: [Room], links: Links) -> Bool {
  every index, room in rooms {
    every door in room.doors { has_end(links, index, door) }
  }
}

// Whether another room has a door of this name.
spec fn has_partner(rooms: [Room], room: Int, name: Text) -> Bool {
  any other in 0..rooms.size {
    other != room and any door in rooms[other].doors { door.name == name }
  }
}

// Whether each door has a partner, and any two doors with the same name are in different rooms and
// face opposite ways. Three can't all do that, so each name has exactly two.
pub spec fn are_paired(rooms: [Room]) -> Bool {
  opaque
  (every a in 0..rooms.size {
    every door in rooms[a].doors { has_partner(rooms, a, door.name) }
  })
    and every a in 0..rooms.size {
      every b in 0..rooms.size {
        every one in rooms[a].doors {
          every other in rooms[b].doors {
            if one.name == other.name and (a != b or one.at != other.at) {
              a != b and one.facing == other.facing.opposite()
            }
          }
        }
      }
    }
}

pub fn pair_doors(rooms: [Room]) -> Links {
  claim succeeds == are_paired(rooms)
  claim if succeeds { are_drawn(rooms, result) }

  // No door is left out.
  claim if succeeds { has_every_door(rooms, result) }

  var links = Links(), unpaired = Map<Text, End>()
  for index, room in rooms {
    invariant are_drawn(rooms, links)
    invariant every name, end in unpaired { is_drawn(rooms, end) and end.door.name == name }
    invariant every r in 0..index {
      every door in rooms[r].doors { is_noted(links, unpaired, r, door) }
    }

    invariant every name, link in links {
      link.from.door.name == name
        and not unpaired.has(name)
        and link.from.room < index
        and link.to.room < index
    }

    invariant every _, end in unpaired { end.room < index }

    for at, door in room.doors {
      invariant are_drawn(rooms, links)
      invariant every name, end in unpaired { is_drawn(rooms, end) and end.door.name == name }
      invariant every r in 0..index {
        every earlier in rooms[r].doors { is_noted(links, unpaired, r, earlier) }
      }

      invariant every d in 0..at { is_noted(links, unpaired, index, room.doors[d]) }
      invariant every name, link in links {
        link.from.door.name == name
          and not unpaired.has(name)
          and comes_before(rooms, link.from, index, at)
          and comes_before(rooms, link.to, index, at)
      }

      invariant every _, end in unpaired { comes_before(rooms, end, index, at) }

      if links.get(door.name) is some(link) {
        others = "{link.from.door.source.text()} and {link.to.door.source.text()}"
        fail door.source.refusal("door {door.name} is drawn a third time, after {others}")
      }

      end = End { room: index, door }
      if unpaired.swap_remove(door.name) is some(first) {
        links[door.name] = link_ends(first, end)
      } else {
        unpaired[door.name] = end
      }
    }
  }

  for name, end in unpaired {
    // This is just what the message says.
    prove is_drawn(rooms, end) and end.door.name == name and not has_partner(rooms, end.room, name)
    fail end.door.source.refusal(
      "door {name} leads nowhere, since no other room has a door of that name"
    )
  }

  links
}

// Whether the end is an earlier one than door `at` of this room.
spec fn comes_before(rooms: [Room], end: End, room: Int, at: Int) -> Bool {
  end.room < room
    or (end.room == room
      and room < rooms.size
      and any d in 0..at { rooms[room].doors.get(d) == end.door })
}

spec fn is_noted(links: Links, unpaired: Map<Text, End>, room: Int, door: Door) -> Bool {
  has_end(links, room, door)
    or (unpaired.get(door.name) is some(end) and end.room == room and end.door == door)
}

fn link_ends(take from: End, take to: End) -> Link {
  require from.door.name == to.door.name

  door = to.door
  other = from.door.source.text()
  if from.room == to.room {
    fail door.source.refusal("door {door.name} is already in this room, at {other}")
  }

  if door.facing != from.door.facing.opposite() {
    fail door.source.refusal(
      "door {door.name} faces {door.facing.name}, but has to face {from.door.facing.opposite().name} to meet its partner at {other}"
    )
  }

  Link { from, to }
}
