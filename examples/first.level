legend
  wall #
  floor .
  creature g goblin
  door A cellar

tile wall
  |???
  |?#?
  |???

tile across ─
  |???
  |=#=
  |???

room hall
  |#####
  |#.g.A
  |#####

room store
  |####
  |A..#
  |####
