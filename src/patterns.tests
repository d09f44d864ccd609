import ./helpers { preview_of, tile }

// `symbols` lists the eight conditions in reading order.
fn pattern(symbols: Str) -> Pattern {
  var conditions = [Condition.anything; 8]
  for i, symbol in symbols.char_list() {
    conditions[i] = Condition.all.first_where(c => c.symbol == symbol) else panic("no such symbol")
  }

  Pattern { tile: symbols, glyph: none, kind: :wall, material: none, conditions }
}

fn best_of(all: [Pattern], site: Site) -> Size? { choose(all, grouped(all), site) }

const top_left_corner = Site {
  kind: :wall,
  material: none,
  neighbors: [
    :other(:empty),
    :other(:empty),
    :other(:empty),
    :other(:empty),
    :same,
    :other(:empty),
    :same,
    :other(:floor),
  ],
}

test "a condition on kinds ignores materials, and scores a point for each kind that it rules out" {
  condition = each(Condition.all.filter(c => c is not :same | :different))
  is_same = each(true, false)
  expect condition.half_points == 2 * Kind.all.count(kind => not allows(condition, kind, is_same))
}

test "s scores 4 points, and x half a point" {
  expect pattern("s???????").specificity() == pattern("!!!!????").specificity()
  expect pattern("xx??????").specificity() == pattern("!???????").specificity()
}

test "s is a special case of the middle's kind, and ! of x around a wall" {
  expect best_of([pattern("????#???"), pattern("????s???")], top_left_corner) == 1
  expect best_of([pattern("????????"), pattern("x???????")], top_left_corner) == 1
  expect best_of([pattern("x???????"), pattern("!???????")], top_left_corner) == 1
  expect best_of([pattern("s???????"), pattern("????x???")], top_left_corner) is none
}

test "s outscores the symbols for kinds, and x only beats ?" {
  text = "legend\nwall #\nwall % brick\nfloor .\n"
    + tile("wall", "??? ?#? ???")
    + tile("any 0 for brick", "??? ?#? ???")
    + tile("other 1 for brick", "??? x#? ???")
    + tile("open 2 for brick", "??? !#? ???")
    + tile("walled 3 for brick", "?#? ?#? ???")
    + tile("same 4 for brick", "?s? ?#? ???")
    + "room yard\n|%%#%\n|%.%%\n|####\n"
  expect preview_of(text) == "20#1\n4.34\n####\n"
}

test "the most specific match wins, wherever it's listed" {
  fallback = pattern("????????")
  edge = pattern("????#???")
  corner = pattern("?-?-#?#?")
  expect best_of([fallback, edge, corner], top_left_corner) == 2
  expect best_of([corner, edge, fallback], top_left_corner) == 0
  expect best_of([fallback, edge], top_left_corner) == 1
}

test "a more specific pattern that doesn't match is passed over" {
  expect best_of([pattern("____#_#_"), pattern("????????")], top_left_corner) == 1
}

test "an exact symbol beats a loose one" {
  expect best_of([pattern("?!??????"), pattern("?-??????"), pattern("?_??????")], top_left_corner)
    == 2
}

test "the first of two equally specific patterns wins" {
  expect best_of([pattern("????#???"), pattern("??????#?")], top_left_corner) == 0
  expect best_of([pattern("??????#?"), pattern("????#???")], top_left_corner) == 0
}

test "there's no choice if nothing matches" {
  expect best_of([], top_left_corner) is none
  expect best_of([pattern("#???????")], top_left_corner) is none
}
