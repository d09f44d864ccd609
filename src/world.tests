import ./helpers { any_wall, preview_of, refusal_of, tile, with_legend, world_of }

fn tile_at(world: World, x: Int, y: Int) -> Text? {
  world.patterns[try world.winners[try world.cells.position(Point { x, y })]].tile
}

test "each wall gets a tile, and the area fits around the rooms" {
  world = world_of(
    with_legend("{any_wall}tile lintel\n|???\n|?#?\n|?+?\nroom p\n|\n| ##\n| A.\nroom q\n|.A")
  )
  expect tile_at(world, 1, 1) == "lintel"
  expect tile_at(world, 2, 1) == "any"
  expect tile_at(world, 2, 2) is none
  expect world.area == Area { left: -1, top: 1, right: 2, bottom: 2 }
}

test "a wall that no pattern matches is refused, with a pattern that would do" {
  room = "room p\n| #\n|.A\nroom q\n|A.\n"
  expect refusal_of(with_legend(room))
    == "a:2:3: no pattern matches this wall. One that would is:\n  |___\n  |_#_\n  |.+_"
  expect refusal_of(with_legend("{room}tile t\n  |___\n  |_#_\n  |.+_")) == "accepted"
}

test "rooms whose doors line up are still refused if they collide" {
  expect refusal_of(with_legend("room p\n|.A\n|.#..\nroom q\n|A.\n|#."))
    == "a:6:2: this wall of room q lands on a floor of room p, at a:3:4"
  expect refusal_of(
    with_legend("room hall\n|###\n|#.A\n|#.# .\n|###\nroom study\n|###\n|A.#\n|#.#\n|###")
  ) == "a:9:3: this floor of room study lands on a floor of room hall, at a:4:6"
}

test "a ring of walled rooms compiles, unless one of them is too wide" {
  tiles = with_legend(any_wall + tile("across -", "??? =#= ???") + tile("down |", "?=? ?#? ?=?"))
  rooms = "room hall\n|####\n|#g.A\n|#D##\nroom study\n|####\n|A..#\n|##B#\n"
    + "room store\n|##B#\n|C..#\n|####\n"
  expect preview_of(tiles, "{rooms}room crypt\n|#D##\n|#..C\n|####")
    == "#--##--#\n|g.AA..|\n#D-##-B#\n#D-##-B#\n|..CC..|\n#--##--#\n"
  expect refusal_of(tiles, "{rooms}room crypt\n|#D###\n|#...C\n|#####")
    .starts_with("b:15:6: the loop through doors d, a, b, c can't close")
}

test "an open loop is named, and not the collision that it causes" {
  expect refusal_of(with_legend("room p\n|.A\n|.#.B\nroom q\n|A.\n|B."))
    .contains("the loop through doors a, b")
}

test "a pattern is only for squares of its middle's kind" {
  tiles = "tile gate\n|???\n|?+?\n|???\n{any_wall}tile slab\n|???\n|?.?\n|???\n"
  world = world_of(with_legend("{tiles}room p\n|#g.A\nroom q\n|A."))
  expect [0, 1, 2, 3].map(x => tile_at(world, x, 0) else "") == ["any", "slab", "slab", "gate"]
  expect refusal_of(with_legend("tile slab\n|???\n|?.?\n|???\nroom p\n|#"))
    .contains("no pattern matches")
}

test "a floor or a door doesn't see the room next door" {
  tiles = "{any_wall}tile east\n|???\n|.+_\n|???\ntile edge\n|???\n|?._\n|???\n"
  world = world_of(with_legend("{tiles}room p\n|.A\n|.#\n|..\nroom q\n|A.\n|#.\n|.."))
  expect tile_at(world, 1, 0) == "east"
  expect tile_at(world, 1, 2) == "edge"
}

test "doors get tiles by the way that they face and their material" {
  text = "legend\nwall #\nfloor .\ndoor A one\ndoor B two\n"
    + tile("wall", "??? ?#? ???")
    + tile("east >", "??? .+_ ???")
    + tile("south v", "?.? ?+? ?_?")
    + tile("iron_west < for iron", "??? _+. ???")
    + "room hall\n|###\n|#.A\n|#B#\n"
    + "room vault\ndoor A one iron\n|###\n|A.#\n|###\n"
    + "room cellar\n|#B#\n|#.#\n|###\n"
  expect preview_of(text) == "######\n#.><.#\n#v####\n#B#\n#.#\n###\n"
}

test "a square with a material needs a pattern for just that material, and is told one" {
  (entry, kind, middle) =
    each(("wall X", "wall", "#"), ("floor X", "floor", "."), ("creature X eel", "floor", "."))
  others = "tile t\n|???\n|?{middle}?\n|???\ntile u for water\n|???\n|?{middle}?\n|???\n"
  text = "room p\n{entry} watr\n|.X\n{others}"
  drawn = "  |___\n  |.{middle}_\n  |___"
  expect refusal_of(with_legend(text))
    == "a:3:3: no pattern matches this {kind} of watr. One that would, under `tile NAME for watr`, is:\n{drawn}"
  expect refusal_of(with_legend("{text}tile v for watr\n{drawn}")) == "accepted"
}

test "a misspelled material is refused" {
  text = "legend\nwall #\nfloor .\nfloor ~ watr\n"
    + tile("wall", "??? ?#? ???")
    + tile("tiles", "??? ?.? ???")
    + tile("pool for water", "??? ?.? ???")
    + "room bath\n|####\n|#.~#\n|####\n"
  expect refusal_of(text)
    == "a:19:4: no pattern matches this floor of watr. One that would, under `tile NAME for watr`, is:\n  |###\n  |..#\n  |###"
}

test "paired doors may differ in material" {
  text = "room p\n|.A\nroom q\ndoor A a iron\n|A.\n"
  expect refusal_of(with_legend(text)).starts_with("a:5:2: no pattern matches this door of iron.")
  world = world_of(with_legend("{text}tile bars for iron\n|???\n|?+?\n|???"))
  expect tile_at(world, 1, 0) is none and tile_at(world, 2, 0) == "bars"
}
