// A legend and a tile set for walls that are one square thick.
//
// Each pattern only says where the wall goes on. A corner also matches `horizontal` and `pillar`,
// but its own pattern is more specific, so that one wins.

legend
  wall #
  floor .
  creature @ player
  creature g goblin
  creature r rat

tile pillar o
  |???
  |?#?
  |???

tile horizontal ─
  |???
  |=#?
  |???

tile horizontal ─
  |???
  |?#=
  |???

tile vertical │
  |?=?
  |?#?
  |???

tile vertical │
  |???
  |?#?
  |?=?

tile top_left ┌
  |???
  |?#=
  |?=?

tile top_right ┐
  |???
  |=#?
  |?=?

tile bottom_left └
  |?=?
  |?#=
  |???

tile bottom_right ┘
  |?=?
  |=#?
  |???

tile tee_down ┬
  |???
  |=#=
  |?=?

tile tee_up ┴
  |?=?
  |=#=
  |???

tile tee_right ├
  |?=?
  |?#=
  |?=?

tile tee_left ┤
  |?=?
  |=#?
  |?=?

tile cross ┼
  |?=?
  |=#=
  |?=?
