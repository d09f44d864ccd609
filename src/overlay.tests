import ./helpers { caught_refusal, level_of, preview_of, refusal_of, tile, with_legend }

// Lays room q over room p, with its origin at (x, y).
fn cells_of(p: Str, q: Str, x: Int, y: Int) -> Cells {
  overlay(level_of(with_legend("room p\n{p}\nroom q\n{q}")).rooms, [
    Point { x: 0, y: 0 },
    Point { x, y },
  ])
}

test "only walls may overlap" {
  expect caught_refusal(() => cells_of("|#.", "|.#", 1, 0))
    == "a:4:2: this floor of room q lands on a floor of room p, at a:2:3"
  expect caught_refusal(() => cells_of("|#g", "|#", 1, 0))
    == "a:4:2: this wall of room q lands on a floor of room p, at a:2:3"
  expect caught_refusal(() => cells_of("|#", "|.A", -1, 0))
    == "a:4:3: this door of room q lands on a wall of room p, at a:2:2"
  expect caught_refusal(() => cells_of("|.A", "|A.", 1, 0))
    == "a:4:2: this door of room q lands on a door of room p, at a:2:3"
  expect caught_refusal(() => cells_of("|.#", "|#.", 1, 0)) == "accepted"
}

test "a shared wall has one material, or none" {
  expect caught_refusal(() => cells_of("wall # brick\n|.#", "wall % brick\n|%.", 1, 0))
    == "accepted"
  expect caught_refusal(() => cells_of("wall # brick\n|.#", "wall # stone\n|#.", 1, 0))
    == "a:6:2: this wall of stone in room q lands on a wall of brick in room p, at a:3:3"
  expect caught_refusal(() => cells_of("|.#", "wall # stone\n|#.", 1, 0))
    == "a:5:2: this wall of stone in room q lands on a wall with no material in room p, at a:2:3"
  expect caught_refusal(() => cells_of("wall # brick\n|.#", "|#.", 1, 0))
    == "a:5:2: this wall with no material in room q lands on a wall of brick in room p, at a:3:3"
}

test "rooms can't share a wall of two materials" {
  text = "legend\nfloor .\ndoor A d\n"
    + tile("brick b for brick", "??? ?#? ???")
    + tile("brick_run - for brick", "??? s#s ???")
    + tile("stone for stone", "??? ?#? ???")
    + "room west\nwall # brick\n|####\n|#.A\n|####\n"
    + "room east\nwall # stone\n|###\n|A.#\n|###\n"
  expect refusal_of(text)
    == "a:23:2: this wall of stone in room east lands on a wall of brick in room west, at a:18:5"
}

test "a room fits in another's empty corner" {
  cells = cells_of("|.\n|..", "|.", 1, 0)
  expect cells.size == 4 and cells.get(Point { x: 1, y: 0 })?.room == 1
}

test "a shared wall sees both rooms" {
  expect cells_of("|##\n|.#", "|##\n|#.", 1, 0).get(Point { x: 1, y: 0 })?.neighbors == [
    :other(:empty),
    :other(:empty),
    :other(:empty),
    :same,
    :same,
    :other(:floor),
    :same,
    :other(:floor),
  ]
}

test "a shared wall sees the same material in both rooms" {
  text = "legend\nfloor .\ndoor A d\n"
    + tile("brick b for brick", "??? ?#? ???")
    + tile("brick_run - for brick", "??? s#s ???")
    + tile("stone for stone", "??? ?#? ???")
    + "room west\nwall # brick\n|####\n|#.A\n|####\n"
    + "room east\nwall # brick\n|###\n|A.#\n|###\n"
  expect preview_of(text) == "b----b\nb.AA.b\nb----b\n"
}

test "a wall that isn't shared doesn't see the room next door" {
  expect cells_of("|.#", "|#.", 2, 0).get(Point { x: 1, y: 0 })?.neighbors == [
    :other(:empty),
    :other(:empty),
    :other(:empty),
    :other(:floor),
    :other(:empty),
    :other(:empty),
    :other(:empty),
    :other(:empty),
  ]
}
