import ./helpers { preview_of, tile, with_legend, world_of, written }

const two_rooms = """
  tile any ▒
    |???
    |?#?
    |???
  tile unused
    |+++
    |+#+
    |+++
  tile lintel ▄
    |???
    |?#?
    |?+?
  tile any ▒
    |???
    |?#?
    |?.?
  room "hall"
    | ###
    | A.g
  room cell
    |gA
    |#
  """

test "the preview shows walls by their patterns, and the rest as it was drawn" {
  expect written(world_of(with_legend(two_rooms)), write_preview) == "  ▄▒▒\ngAA.g\n▒\n"
}

test "the map numbers each tile once, in the order they're written" {
  expect written(world_of(with_legend(two_rooms)), write_map) == """
    \{
      "width": 5,
      "height": 3,
      "tiles": ["empty","floor","door","any","unused","lintel"],
      "kinds": ["empty","floor","door","wall","wall","wall"],
      "materials": [null,null,null,null,null,null],
      "rows": [
        [0,0,5,3,3],
        [1,2,2,1,1],
        [3,0,0,0,0]
      ],
      "rooms": [
        \{"name":"\\"hall\\"","x":2,"y":0,"width":3,"height":2},
        \{"name":"cell","x":0,"y":1,"width":2,"height":2}
      ],
      "doors": [
        \{"name":"a","room":"\\"hall\\"","x":2,"y":1,"facing":"west"},
        \{"name":"a","room":"cell","x":1,"y":1,"facing":"east"}
      ]
    }

    """
}

test "a room's place and size leave out the empty rows and columns around its drawing" {
  map = written(
    world_of(with_legend("room p\n|\n|\n|  .A\n|\nroom q\n|\n|  g\n| A.\n|  .\n|")),
    write_map,
  )
  expect map.contains(`{"name":"p","x":0,"y":1,"width":2,"height":1}`)
  expect map.contains(`{"name":"q","x":2,"y":0,"width":2,"height":3}`)
}

test "creatures are listed by room, with their places on the map" {
  expect written(world_of(with_legend(two_rooms)), write_creatures) == """
    [
      \{"name":"goblin","room":"\\"hall\\"","x":4,"y":1},
      \{"name":"goblin","room":"cell","x":0,"y":1}
    ]

    """
  expect written(world_of(with_legend("room r\n|.")), write_creatures) == "[]\n"
}

const floors_and_doors = """
  tile slab
    |???
    |#.?
    |???
  tile rock
    |???
    |?#?
    |???
  tile mat m
    |???
    |?.+
    |???
  tile east >
    |???
    |.+_
    |???
  room p
    wall %
    |%..A
    |%g.#
    |#.gB
  room q
    |A.
    |#.
    |B.
  """

test "a floor or a door shows its pattern's character or else its own, and a creature itself" {
  expect written(world_of(with_legend(floors_and_doors)), write_preview)
    == "#.m>A.\n#g.##.\n#.g>B.\n"
}

test "floors and doors are numbered among the walls, and a creature has its floor's tile" {
  map = written(world_of(with_legend(floors_and_doors)), write_map)
  expect map.contains(`"tiles": ["empty","floor","door","slab","rock","mat","east"]`)
  expect map.contains(`"kinds": ["empty","floor","door","floor","wall","floor","door"]`)
  expect map.contains("[4,3,5,6,2,1],\n    [4,3,1,4,4,3],\n    [4,3,5,6,2,1]\n")
}

test "a pool has a shore, and brick has its own tile" {
  text = "legend\nwall #\nwall % brick\nfloor .\nfloor ~ water\ncreature e eel water\n"
    + tile("wall", "??? ?#? ???")
    + tile("brick B for brick", "??? ?#? ???")
    + tile("pool for water", "??? ?.? ???")
    + tile("shore ^ for water", "?x? ?.? ???")
    + "room bath\n|###%%%\n|#....%\n|#.~~~%\n|#.~e~%\n|#.~~.%\n|######\n"
  expect preview_of(text) == "###BBB\n#....B\n#.^^^B\n#.~e~B\n#.~~.B\n######\n"
  map = written(world_of(text), write_map)
  expect map.contains(`"kinds": ["empty","floor","door","wall","wall","floor","floor"]`)
  expect map.contains(`"materials": [null,null,null,null,"brick","water","water"]`)
  expect map.contains("[3,1,5,5,5,4]")
}
