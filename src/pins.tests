// Pins, from a level's text to what's written.
import ./helpers { any_wall, preview_of, refusal_of, with_legend, world_of, written }
import ./output

const cell = "|###\n|#g#\n|###\n"

test "a pin leaves empty space to the west and the north, in all three files" {
  text = with_legend("room cell\nat 3 2\n{cell}{any_wall}")
  expect preview_of(text) == "\n\n   ###\n   #g#\n   ###\n"
  map = written(world_of(text), output.write_map)
  expect map.contains("\"width\": 6,\n  \"height\": 5,")
  expect map.contains(
    "[\n    [0,0,0,0,0,0],\n    [0,0,0,0,0,0],\n    [0,0,0,3,3,3],\n    [0,0,0,3,1,3],\n    [0,0,0,3,3,3]\n  ]"
  )
  expect map.contains(`{"name":"cell","x":3,"y":2,"width":3,"height":3}`)
  expect written(world_of(text), output.write_creatures).contains(`"x":4,"y":3}`)
}

test "the other rooms follow a pinned room in a later file" {
  expect preview_of(
    with_legend("room bridge\n|####\n|#..A\n|####\nroom attic\n|###\n|#.#\n|#B#\n{any_wall}"),
    "room hall\nat 6 4\n|##B##\n|A.g.#\n|#####\n",
  ) == "\n       ###\n       #.#\n       #B#\n  ######B##\n  #..AA.g.#\n  #########\n"
}

test "a drawing's blank margins don't count" {
  expect preview_of(
    with_legend("room cave\nat 1 1\n|\n|\n|     ##\n|   ###g#\n|   #####\n{any_wall}")
  ) == "\n   ##\n ###g#\n #####\n"
}

test "several rooms may be pinned, above or below their drawings" {
  expect preview_of(
    with_legend(
      "room west\nat 2 0\n|###\n|#.A\n|###\nat 2 0\nroom east\n|####\n|A.g#\n|####\nat 5 0\n{any_wall}"
    )
  ) == "  #######\n  #.AA.g#\n  #######\n"
}

test "a wrong pin is refused at its line" {
  expect refusal_of(with_legend("room cell\nat 10000 2\n{cell}")).starts_with("a:2:")
  expect refusal_of(with_legend("room cell\nat +3 2\n{cell}")).starts_with("a:2:")
  expect refusal_of(with_legend("room cell\n{cell}legend\nat 3 2\n")).starts_with("a:6:")
  expect refusal_of(with_legend("room cell\nat 3 2\nat 3 1\n{cell}")).starts_with("a:3:")
}

test "a pinned room, its doors and its creatures stay put when a room is added to the west" {
  (bridge, gate) = each(("", "#"), ("room bridge\n|.....A\n", "A"))
  built =
    world_of(with_legend("{bridge}room hall\nat 40 30\n|{gate}g.B\nroom store\n|B.\n{any_wall}"))
  map = written(built, output.write_map)
  expect map.contains(`{"name":"hall","x":40,"y":30,`)
  expect map.contains(`{"name":"b","room":"store","x":44,"y":30,`)
  expect written(built, output.write_creatures).contains(`"x":41,"y":30}`)
}

test "pins that disagree with the doors are refused" {
  (x, y) = each((4, 1), (6, 1), (5, 0), (5, 2), (3, 1))
  expect refusal_of(with_legend("room west\nat 3 1\n|.A\n"), "room east\nat {x} {y}\n|A.\n")
    == "b:2:1: room east can't be pinned at ({x}, {y}), since the doors put it at (5, 1) when room west is pinned at (3, 1) by a:2:1"
}

test "a pin that leaves a gap between two doors is refused" {
  rooms = "room hall\nat 3 1\n|###\n|#.A\n|###\nroom study\nat 7 1\n|###\n|A.#\n|###\n"
  expect refusal_of(with_legend(rooms + any_wall))
    .starts_with("a:7:1: room study can't be pinned at (7, 1), since the doors put it at (6, 1)")
}

test "a room may touch the map's edges, but the one that's farthest over them is refused" {
  others = "room porch\n|B.A\nroom tower\n|#\n|#\n|.B\n{any_wall}"
  expect preview_of(with_legend("room hall\nat 5 2\n|A.\n"), others) == "#\n#\n.BB.AA.\n"
  expect refusal_of(with_legend("room hall\nat 4 2\n|A.\n"), others)
    == "a:2:1: with this pin, room tower would reach 1 square over the map's west edge"
  expect refusal_of(with_legend("room hall\nat 0 2\n|A.\n"), others)
    == "a:2:1: with this pin, room tower would reach 5 squares over the map's west edge"
  expect refusal_of(with_legend("room hall\nat 5 1\n|A.\n"), others)
    == "a:2:1: with this pin, room tower would reach 1 square over the map's north edge"
}

test "a blank margin may hang over the map's edges" {
  expect preview_of(with_legend("room hall\nat 2 0\n|A.\nroom porch\n|\n|   .A\n")) == ".AA.\n"
}

test "a room that stands apart is refused, even if it's pinned" {
  expect refusal_of(with_legend("room p\nat 0 0\n|.\nroom q\nat 5 5\n|.\n"))
    == "a:4:1: no doors lead from room p to room q"
}
