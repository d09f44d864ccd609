// Pairs the doors that have the same name.
import ./rooms { Door, Room }

// A door, and the position of its room in the level's list.
pub data End { room: Size, door: Door }
pub data Link { from: End, to: End }

// Each pair of doors, by their name.
pub type Links = Map<Text, Link>

pub fn Link.reversed(self) -> Link { Link { from: @to, to: @from } }

pub spec fn has_end(links: Links, room: Int, door: Door) -> Bool {
  links.get(door.name) is some(link)
    and ((link.from.room == room and link.from.door == door)
      or (link.to.room == room and link.to.door == door))
}

pub fn pair_doors(rooms: [Room]) -> Links {
  // No door is left out.
  claim if succeeds {
    every index, room in rooms {
      every door in room.doors { has_end(result, index, door) }
    }
  }

  var links = Links(), unpaired = Map<Text, End>()
  for index, room in rooms {
    invariant every r in 0..index {
      every door in rooms[r].doors { is_noted(links, unpaired, r, door) }
    }

    for at, door in room.doors {
      invariant every r in 0..index {
        every earlier in rooms[r].doors { is_noted(links, unpaired, r, earlier) }
      }

      invariant every d in 0..at { is_noted(links, unpaired, index, room.doors[d]) }

      if links.get(door.name) is some(link) {
        others = "{link.from.door.source.text()} and {link.to.door.source.text()}"
        fail door.source.refusal("door {door.name} is drawn a third time, after {others}")
      }

      end = End { room: index, door }
      if unpaired.swap_remove(door.name) is some(first) {
        links[door.name] = link_ends(first, end)
      } else {
        unpaired[door.name] = end
      }
    }
  }

  for name, end in unpaired {
    fail end.door.source.refusal(
      "door {name} leads nowhere, since no other room has a door of that name"
    )
  }

  links
}

spec fn is_noted(links: Links, unpaired: Map<Text, End>, room: Int, door: Door) -> Bool {
  has_end(links, room, door)
    or (unpaired.get(door.name) is some(end) and end.room == room and end.door == door)
}

fn link_ends(take from: End, take to: End) -> Link {
  door = to.door
  other = from.door.source.text()
  if from.room == to.room {
    fail door.source.refusal("door {door.name} is already in this room, at {other}")
  }

  if door.facing != from.door.facing.opposite() {
    fail door.source.refusal(
      "door {door.name} faces {door.facing.name}, but has to face {from.door.facing.opposite().name} to meet its partner at {other}"
    )
  }

  Link { from, to }
}
