// A bathhouse with a pool, walls of stone and of brick, and doors that face each way. It has its own
// tiles, so compile it alone.

legend
  ground marble
  wall # stone
  wall % brick
  floor .
  floor ~ water
  creature @ player
  creature e eel water
  door A garden_gate
  door B boiler_hatch

tile stone █ for stone
  |???
  |?#?
  |???

tile brick ▒ for brick
  |???
  |?#?
  |???

// These two give no character, so the preview shows the one that was drawn.
tile marble for marble
  |???
  |?.?
  |???

tile pool for water
  |???
  |?.?
  |???

// Water with anything else to its north, and more water to its south.
tile shore ≈ for water
  |?x?
  |?.?
  |?s?

tile moss , for moss
  |???
  |?.?
  |???

// A door has floor behind it and nothing in front.
tile door_east >
  |???
  |.+_
  |???

tile door_west <
  |???
  |_+.
  |???

tile door_south v
  |?.?
  |?+?
  |?_?

tile iron_door_north ^ for iron
  |?_?
  |?+?
  |?.?

room baths
  |############
  |#..........#
  |#..~~~~~~..#
  |#..~~e~~~..A
  |#...~~~~...#
  |#..........#
  |###B########

room garden
  ground moss
  |%%%%%%%
  |%.....%
  |A..@..%
  |%.....%
  |%%%%%%%

room boiler
  door B boiler_hatch iron
  |%%B%%%%
  |%.....%
  |%%%%%%%
