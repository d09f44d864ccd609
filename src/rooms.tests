import ./helpers { caught_refusal, level_of, with_legend }

// Reads a room whose heading is on line 1 of the file "a".
pub fn room_of(body: Str) -> Room { level_of(with_legend("room r\n{body}")).rooms[0] }

fn neighbors_of(body: Str, x: Int, y: Int) -> Neighbors {
  room = room_of(body)
  room.neighbors(Point { x, y }, room.squares[Point { x, y }])
}

test "a creature stands on a floor, and a space is empty" {
  room = room_of("| #\n|#g.")
  expect room.squares.size == 4
  expect kind_at(room.squares, Point { x: 0, y: 0 }) == :empty
  expect kind_at(room.squares, Point { x: 1, y: 0 }) == :wall
  expect kind_at(room.squares, Point { x: 1, y: 1 }) == :floor
  expect room.creatures == [Creature { name: "goblin", at: Point { x: 1, y: 1 } }]
}

test "a room's area leaves out the blank margins of its drawing" {
  expect room_of("|\n|    #\n|  #g\n|").area == Area { left: 2, top: 1, right: 4, bottom: 2 }
}

test "neighbors are in reading order, and empty beyond the drawing" {
  expect neighbors_of("|#.A\n|##\n|g", 1, 1) == [
    :same,
    :other(:floor),
    :other(:door),
    :same,
    :other(:empty),
    :other(:floor),
    :other(:empty),
    :other(:empty),
  ]
  expect neighbors_of("|#", 0, 0) == [Neighbor.other(:empty); 8]
}

test "a neighbor is the same only if both its kind and its material are" {
  legend = "floor ~ water\nfloor , water\ncreature e eel water\nwall W water\nfloor L lava\n"
  expect neighbors_of("{legend}|~,e\n|W~L\n|.g", 1, 1) == [
    :same,
    :same,
    :same,
    :other(:wall),
    :other(:floor),
    :other(:floor),
    :other(:floor),
    :other(:empty),
  ]
}

test "a room has one pin, which it may repeat" {
  expect room_of("|#").pin is none
  expect room_of("at 3 2\n|#\nat 03 2").pin?.at == Point { x: 3, y: 2 }
  (x, y) = each((3, 1), (4, 2), (2, 3))
  expect caught_refusal(() => room_of("at 3 2\nat 3 2\n|#\nat {x} {y}"))
    == "a:5:1: the room can't be pinned at ({x}, {y}), since it's pinned at (3, 2) by a:2:1"
}

test "a door faces away from its floor" {
  room = room_of("|#A#\n|A.A\n|#A#")
  expect room.doors.map(door => door.facing) == [:north, :west, :east, :south]
  expect room.doors[2].source.text() == "a:3:4"
}

test "a door can open into a notch in its own room" {
  expect room_of("|###\n|.A #\n|###").doors[0].facing == :east
}

test "a door has to face exactly one way" {
  drawing = each("|.A.", "|#A", "|.A#", "| A")
  expect caught_refusal(() => room_of(drawing))
    == "a:2:3: door a needs floor on one side and nothing on the opposite side"
  expect caught_refusal(() => room_of("|.A\n|.."))
    == "a:2:3: door a could face north or east. Put a wall beside it"
}

test "a drawing has to have something in it, and only what the legend lists" {
  expect caught_refusal(() => room_of("|\n|  ")) == "a:1:1: room r has no drawing"
  expect caught_refusal(() => room_of("|##\n  |#é")) == "a:3:5: `é` isn't in the legend"
  expect caught_refusal(() => room_of("|\t#")) == "a:2:2: U+0009 isn't in the legend"
  expect caught_refusal(() => room_of("|\u{2800}#")) == "a:2:2: U+2800 isn't in the legend"
}
