// `symbols` lists the eight conditions in reading order.
fn pattern(symbols: Str) -> Pattern {
  var conditions = [Condition.anything; 8]
  for i, symbol in symbols.char_list() {
    conditions[i] = Condition.all.first_where(c => c.symbol == symbol) else panic("no such symbol")
  }

  Pattern { tile: symbols, glyph: none, kind: :wall, material: none, conditions }
}

const top_left_corner = Site {
  kind: :wall,
  material: none,
  neighbors: [:empty, :empty, :empty, :empty, :wall, :empty, :wall, :floor],
}

test "a condition scores a point for each kind that it rules out" {
  condition = each(Condition.all)
  expect condition.points == Kind.all.count(kind => not allows(condition, kind))
}

test "the most specific match wins, wherever it's listed" {
  fallback = pattern("????????")
  edge = pattern("????#???")
  corner = pattern("?-?-#?#?")
  expect choose([fallback, edge, corner], top_left_corner) == 2
  expect choose([corner, edge, fallback], top_left_corner) == 0
  expect choose([fallback, edge], top_left_corner) == 1
}

test "a more specific pattern that doesn't match is passed over" {
  expect choose([pattern("____#_#_"), pattern("????????")], top_left_corner) == 1
}

test "an exact symbol beats a loose one" {
  expect choose([pattern("?!??????"), pattern("?-??????"), pattern("?_??????")], top_left_corner)
    == 2
}

test "the first of two equally specific patterns wins" {
  expect choose([pattern("????#???"), pattern("??????#?")], top_left_corner) == 0
  expect choose([pattern("??????#?"), pattern("????#???")], top_left_corner) == 0
}

test "there's no choice if nothing matches" {
  expect choose([], top_left_corner) is none
  expect choose([pattern("#???????")], top_left_corner) is none
}
