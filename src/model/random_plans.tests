// Draws random plans. Many have a fault, so that each kind of refusal is tried too.
import random
import ./plans { Join, OwnLegend, Plan, PlannedRoom, Spot, Tile, kind_of_square, place, steps }

pub fn random_plan(seed: u64, has_materials: Bool, has_pins: Bool) -> Plan {
  var rng = random.new(seed), plan = Plan {}
  count = 1 + rng.below(6)
  for _ in 0..count {
    squares = random_squares(edit rng)
    plan.rooms.push(PlannedRoom { squares, legend: OwnLegend.all[rng.below(OwnLegend.all.size)] })
  }

  // Each room is joined to an earlier one, and any further doors make loops.
  for n in 1..count + rng.below(3) {
    b = if n < count { n } else { rng.below(count) }
    a = rng.below(min(n, count))
    step = steps[rng.below(4)]
    a_at = doorway(edit rng, plan.rooms[a].squares, step) else continue
    b_at = doorway(edit rng, plan.rooms[b].squares, (-step.0, -step.1)) else continue
    if a == b { continue }
    letter = Char(u8(64 + n))
    plan.rooms[a].squares[a_at] = letter
    plan.rooms[b].squares[b_at] = letter
    plan.joins.push(Join { letter, a, a_at, b, b_at, step })
  }

  for _ in 0..20 {
    var pattern = ""
    for i in 0..9 {
      pattern.push_char(if i == 4 { '#' } else { pick(edit rng, "#.+_=-!????????????") })
    }

    plan.patterns.push(Tile { symbols: pattern })
  }

  if rng.below(8) > 0 {
    plan.patterns.insert(rng.below(20), Tile { symbols: "????#????" })
  }

  for i, edit tile in plan.patterns { tile.glyph = tile_glyph(i) }
  if rng.below(8) == 0 { spoil_a_door(edit plan, edit rng) }
  if has_materials { add_materials(edit plan, edit rng) }
  if has_pins { add_pins(edit plan, edit rng) }
  name_tiles(edit plan, edit rng)
  plan
}

fn pick(edit rng: random.Rng, symbols: Str) -> Char { Char(symbols[rng.below(symbols.size)]) }

fn maybe(edit rng: random.Rng, one_in: Int, material: Str) -> Text? {
  if rng.below(one_in) == 0 { material } else { none }
}

// A walled rectangle, which may have margins. A ragged one also has holes, and walls inside it.
fn random_squares(edit rng: random.Rng) -> Map<Spot, Char> {
  var room = Map<Spot, Char>()
  (left, top) = (rng.below(3), rng.below(3))
  width = 3 + rng.below(3)
  height = 3 + rng.below(3)
  is_ragged = rng.below(3) == 0
  for y in 0..height {
    for x in 0..width {
      is_inside = 0 < x < width - 1 and 0 < y < height - 1
      var glyph = if is_inside { pick(edit rng, "....gr") } else { '#' }
      if is_ragged and (x, y) != (1, 1) and rng.below(3) == 0 { glyph = pick(edit rng, "   #.") }
      if glyph != ' ' { room[(left + x, top + y)] = glyph }
    }
  }

  room
}

// A wall that could become a door that faces this way, and no other.
fn doorway(edit rng: random.Rng, room: Map<Spot, Char>, step: Spot) -> Spot? {
  walls = room.keys().filter(((x, y)) => {
    ways_out = steps.filter(
      ((dx, dy)) => not room.has((x + dx, y + dy))
        and kind_of_square(room.get((x - dx, y - dy))) == '.'
    )
    room[(x, y)] == '#' and ways_out == [step]
  })

  copy try rng.choice(walls)
}

// Brick and water are each used by two kinds of square, which `s` has to tell apart.
fn add_materials(edit plan: Plan, edit rng: random.Rng) {
  plan.ground = maybe(edit rng, 3, "sand")
  for edit room in plan.rooms {
    edit paint = room.paint
    paint.wall = maybe(edit rng, 4, "brick")
    paint.ground = maybe(edit rng, 4, "brick") else maybe(edit rng, 6, "water")
    paint.door = maybe(edit rng, 3, "iron") else maybe(edit rng, 4, "water")
  }

  for edit room in plan.rooms {
    for spot in room.squares.keys() {
      edit glyph = room.squares[spot]
      if glyph == '#' { glyph = pick(edit rng, "#######%") }
      if glyph == '.' { glyph = pick(edit rng, "...~~e") }
    }
  }

  for middle in ['#', '.', '+'] {
    for name in ["", "brick", "water", "sand", "iron"] {
      material: Text? = if name.is_empty() { none } else { name }
      for n in 0..4 {
        // The first is a fallback, which the squares that need one usually get.
        if n == 0 and rng.below(if material is none { 2 } else { 12 }) == 0 { continue }
        symbols = List
          .filled_by(9, i => {
            "{if i == 4 { middle } else if n == 0 { '?' } else { pick(edit rng, "#._=-!ssxxxxx??????????????????????") }}"
          })
          .join("")
        glyph: Char? = if rng.below(3) == 0 { none } else { tile_glyph(plan.patterns.size) }
        plan.patterns.push(Tile { symbols, glyph, material })
      }
    }
  }

  rng.shuffle(edit plan.patterns)
}

// Most pins agree with the doors, though they may leave too little space for the other rooms.
fn add_pins(edit plan: Plan, edit rng: random.Rng) {
  origins = place(plan.joins, 0) else Map()
  (east, south) = (rng.below(14), rng.below(14))
  for i, edit room in plan.rooms {
    if rng.below(3) == 0 { continue }
    ((x, y), _) = room.moved(origins.get(i) else (0, 0)).corners()
    (dx, dy) = if rng.below(16) == 0 { steps[rng.below(4)] } else { (0, 0) }
    pin = (x + east + dx, y + south + dy)
    if pin.0 >= 0 and pin.1 >= 0 { room.pin = pin }
  }
}

// Some patterns join an earlier one's tile. They mostly give its character or none, but a few keep
// their own.
fn name_tiles(edit plan: Plan, edit rng: random.Rng) {
  is_careless = rng.below(16) == 0
  for i in 0..plan.patterns.size {
    earlier = copy plan.patterns[rng.below(max(i, 1))]
    edit tile = plan.patterns[i]
    tile.name = "t{i}"
    is_alike = (earlier.symbols[4], earlier.material) == (tile.symbols[4], tile.material)
    if i == 0 or not is_alike or rng.below(2) == 0 { continue }
    tile.name = earlier.name
    if not is_careless or rng.below(2) == 0 { tile.glyph = earlier.glyph }
    if rng.below(3) == 0 { tile.glyph = none }
  }
}

// Draws a third door, a lone one, or two that can't meet.
fn spoil_a_door(edit plan: Plan, edit rng: random.Rng) {
  letter = if rng.below(3) == 0 and plan.joins.size > 0 {
    plan.joins[rng.below(plan.joins.size)].letter
  } else {
    'Y'
  }

  var drawn = List<(Int, Spot)>()
  for _ in 0..=rng.below(2) {
    (room, step) = (rng.below(plan.rooms.size), steps[rng.below(4)])
    if drawn is [(first_room, (dx, dy))] and first_room != room and step == (-dx, -dy) { continue }
    at = doorway(edit rng, plan.rooms[room].squares, step) else continue
    plan.rooms[room].squares[at] = letter
    plan.spoiled = letter
    drawn.push((room, step))
  }
}

fn tile_glyph(pattern: Int) -> Char { Char.of(u32(0x100 + pattern)) else panic("it's a letter") }
