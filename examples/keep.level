// Four rooms in a loop, and a gatehouse. Compile it together with tiles.level.

legend
  door A gate
  door B pantry
  door C stairs
  door D tunnel
  door E trapdoor

room hall
  |###############
  |#.............#
  |#..#...#...#..B
  |A......g......#
  |#..#...#...#..#
  |#.............#
  |###E###########

room gatehouse
  |#######
  |#.@...A
  |#######

room kitchen
  |###########
  |#....#....#
  |B....#..r.#
  |#.........#
  |######....#
  |     #....#
  |     #....#
  |     ##C###

room cellar
  |    ###C###
  |#####.....#
  |D.......r.#
  |#####.r...#
  |    #######

room crypt
  creature K skeleton_king
  |###E#######
  |#.........#
  |#..g......#####
  |#....K........D
  |#..g......#####
  |#.........#
  |###########
