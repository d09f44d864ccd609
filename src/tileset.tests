import server/scenarios { CommandResult, run_command, write_file }
import ./helpers { level_of, refusal_of, tile }
import ./main { example_keep, example_tiles, with_tool }

test "a pattern is read around its middle" {
  expect level_of("room r\nwall #\n|#\ntile t ┌\n|#.+\n|_#=\n|-!?").patterns == [
    Pattern {
      tile: "t",
      glyph: '┌',
      kind: :wall,
      material: none,
      conditions: [
        :wall,
        :floor,
        :door,
        :empty,
        :wall_or_door,
        :floor_or_empty,
        :not_wall,
        :anything,
      ],
    },
  ]
}

test "a malformed pattern is refused" {
  drawing = each("", "|???\n|?#?", "|???\n|?#?\n|????", "|???\n|?#?\n|???\n|???")
  expect refusal_of("tile t\n{drawing}") == "a:1:1: tile t needs a pattern of 3 rows of 3 symbols"
  expect refusal_of("tile t\n|???\n|?{each("?", "_", "=")}?\n|???")
    == "a:3:3: the middle of a pattern has to be `#`, `.` or `+`, the square itself"
  expect refusal_of("tile t\n|???\n|?#?\n|??z")
    == "a:4:4: a pattern's symbols are # . + _ = - ! ? s x"
}

test "no kind of tile can have a reserved name" {
  name = each("empty", "floor", "door")
  expect refusal_of("tile {name}\n|???\n|?{each("#", ".", "+")}?\n|???")
    == "a:1:1: a tile can't be called {name}, since that name is taken"
}

test "all of a tile's patterns are for one kind and material" {
  expect refusal_of("tile t\n|???\n|?#?\n|???\ntile t\n|???\n|?+?\n|???")
    == "a:5:1: tile t is for a door with no material here, but for a wall with no material at a:1:1"
  floor = "\n|???\n|?.?\n|???\n"
  expect refusal_of("tile t for water{floor}tile u{floor}tile t ~ for lava{floor}")
    == "a:9:1: tile t is for a floor of lava here, but for a floor of water at a:1:1"
  expect refusal_of("tile t for water{floor}tile t{floor}")
    == "a:5:1: tile t is for a floor with no material here, but for a floor of water at a:1:1"
}

test "a tile can't be for two materials" {
  text = "legend\nwall #\nfloor .\n"
    + tile("wall", "??? ?#? ???")
    + tile("ripple for water", "??? ?.? ???")
    + tile("ripple for lava", "?x? ?.? ???")
    + "room cell\n|###\n|#.#\n|###\n"
  expect refusal_of(text)
    == "a:12:1: tile ripple is for a floor of lava here, but for a floor of water at a:8:1"
}

test "a tile's characters have to agree across files, even if no square uses it" with scenarios {
  with_tool(() => {
    floor = "for water\n|???\n|?.?\n|???\n"
    write_file("a", "tile pool {floor}")
    write_file("b", "tile pool ~ {floor}tile pool ≈ {floor}")
    expect run_command("common small a b") == CommandResult {
      exit_code: 1,
      stderr: "levelmap: b:5:1: tile pool is shown as `≈` here, but as `~` at b:1:1\n",
    }
  })
}

test "a tile may repeat its character, leave it out, or share it with another" with scenarios {
  with_tool(() => {
    write_file(
      "t",
      "legend\nwall #\nfloor .\n"
        + "tile rock X\n|???\n|?#?\n|???\ntile rock\n|???\n|?#.\n|???\n"
        + "tile rock X\n|???\n|.#?\n|???\ntile post X\n|???\n|.#.\n|???\n",
    )

    write_file("a", "room yard\n|##.#.##\n")
    expect run_command("t a t") == CommandResult { stdout: "X#.X.XX\n" }
  })
}

test "a copied pattern that keeps its tile's name is refused" with scenarios {
  with_tool(() => {
    write_file("tiles", example_tiles.replace("tile top_right ┐", "tile top_left ┐"))
    write_file("keep", example_keep)
    expect run_command("tiles keep") == CommandResult {
      exit_code: 1,
      stderr: "levelmap: tiles:43:1: tile top_left is shown as `┐` here, but as `┌` at tiles:38:1\n",
    }
  })
}
