// Compares the whole compiler with a slow, plain model, on random levels. The model never reads the
// level's text: it works from the plan that the text was written from.
import json { Json }
import random
import ./helpers
import ./level
import ./output
import ./syntax
import ./world

type Spot = (Int, Int)

// A door's name is its letter. It faces `step` in room `a`, and the opposite way in room `b`.
data Join { letter: Char, a: Int, a_at: Spot, b: Int, b_at: Spot, step: Spot }

// What a room's own legend says, and so which creature each of its characters is. The shared legend
// has `.` as a floor, `g` as a goblin and `r` as a rat.
table OwnLegend | entries: Str                   | dot: Str? | g: Str?  | r: Str? {
  shared_only   | ""                             | none      | "goblin" | "rat"
  haunted       | "creature g ghost\n"           | none      | "ghost"  | "rat"
  cleared       | "floor g\ncreature r goblin\n" | none      | none     | "goblin"
  infested      | "creature . mite\n"            | "mite"    | "goblin" | "rat"
}

// The materials that a room's own legend gives to `#`, to its ground and to the doors that it
// lists.
data Paint { wall: Text? = none, ground: Text? = none, door: Text? = none }

// One of a tile's patterns, whose nine symbols are in reading order.
data Tile { name: Text = "", symbols: Text, glyph: Char? = none, material: Text? = none }

data Plan {
  rooms: List<Map<Spot, Char>> = [],
  legends: List<OwnLegend> = [],  // one for each room
  paints: List<Paint> = [],       // one for each room
  ground: Text? = none,           // the shared one
  pins: Map<Int, Spot> = Map(),   // by room, in their order
  joins: List<Join> = [],
  patterns: List<Tile> = [],
  spoiled: Char? = none,  // a door that isn't one of a proper pair
}

const steps: List<Spot> = [(0, -1), (1, 0), (0, 1), (-1, 0)]

fn pick(edit rng: random.Rng, symbols: Str) -> Char { Char(symbols[rng.below(symbols.size)]) }

// A walled rectangle, which may have margins. A ragged one also has holes, and walls inside it.
fn random_room(edit rng: random.Rng) -> Map<Spot, Char> {
  var room = Map<Spot, Char>()
  (left, top) = (rng.below(3), rng.below(3))
  width = 3 + rng.below(3)
  height = 3 + rng.below(3)
  is_ragged = rng.below(3) == 0
  for y in 0..height {
    for x in 0..width {
      is_inside = 0 < x < width - 1 and 0 < y < height - 1
      var glyph = if is_inside { pick(edit rng, "....gr") } else { '#' }
      if is_ragged and (x, y) != (1, 1) and rng.below(3) == 0 { glyph = pick(edit rng, "   #.") }
      if glyph != ' ' { room[(left + x, top + y)] = glyph }
    }
  }

  room
}

// A wall that could become a door that faces this way, and no other.
fn doorway(edit rng: random.Rng, room: Map<Spot, Char>, step: Spot) -> Spot? {
  walls = room.keys().filter(((x, y)) => {
    ways_out = steps.filter(
      ((dx, dy)) => not room.has((x + dx, y + dy)) and kind(room.get((x - dx, y - dy))) == '.'
    )
    room[(x, y)] == '#' and ways_out == [step]
  })

  copy try rng.choice(walls)
}

// The top left and bottom right corners of the smallest rectangle around some spots.
fn corners(spots: [Spot]) -> (Spot, Spot) {
  xs = spots.map(spot => spot.0).sorted()
  ys = spots.map(spot => spot.1).sorted()
  ((xs[0], ys[0]), (xs[xs.size - 1], ys[ys.size - 1]))
}

fn random_plan(seed: u64, has_materials: Bool, has_pins: Bool) -> Plan {
  var rng = random.new(seed), plan = Plan {}
  count = 1 + rng.below(6)
  for _ in 0..count {
    plan.rooms.push(random_room(edit rng))
    plan.legends.push(OwnLegend.all[rng.below(OwnLegend.all.size)])
    plan.paints.push(Paint {})
  }

  // Each room is joined to an earlier one, and any further doors make loops.
  for n in 1..count + rng.below(3) {
    b = if n < count { n } else { rng.below(count) }
    a = rng.below(min(n, count))
    step = steps[rng.below(4)]
    a_at = doorway(edit rng, plan.rooms[a], step) else continue
    b_at = doorway(edit rng, plan.rooms[b], (-step.0, -step.1)) else continue
    if a == b { continue }
    letter = Char(u8(64 + n))
    plan.rooms[a][a_at] = letter
    plan.rooms[b][b_at] = letter
    plan.joins.push(Join { letter, a, a_at, b, b_at, step })
  }

  for _ in 0..20 {
    var pattern = ""
    for i in 0..9 {
      pattern.push_char(if i == 4 { '#' } else { pick(edit rng, "#.+_=-!????????????") })
    }

    plan.patterns.push(Tile { symbols: pattern })
  }

  if rng.below(8) > 0 {
    plan.patterns.insert(rng.below(20), Tile { symbols: "????#????" })
  }

  for i, edit tile in plan.patterns { tile.glyph = tile_glyph(i) }
  if rng.below(8) == 0 { plan.spoil_a_door(edit rng) }
  if has_materials { plan.add_materials(edit rng) }
  if has_pins { plan.add_pins(edit rng) }
  plan.name_tiles(edit rng)
  plan
}

fn maybe(edit rng: random.Rng, one_in: Int, material: Str) -> Text? {
  if rng.below(one_in) == 0 { material } else { none }
}

// Brick and water are each used by two kinds of square, which `s` has to tell apart.
fn Plan.add_materials(edit self, edit rng: random.Rng) {
  @ground = maybe(edit rng, 3, "sand")
  for edit paint in @paints {
    paint.wall = maybe(edit rng, 4, "brick")
    paint.ground = maybe(edit rng, 4, "brick") else maybe(edit rng, 6, "water")
    paint.door = maybe(edit rng, 3, "iron") else maybe(edit rng, 4, "water")
  }

  for edit room in @rooms {
    for spot in room.keys() {
      if room[spot] == '#' { room[spot] = pick(edit rng, "#######%") }
      if room[spot] == '.' { room[spot] = pick(edit rng, "...~~e") }
    }
  }

  for middle in ['#', '.', '+'] {
    for name in ["", "brick", "water", "sand", "iron"] {
      material: Text? = if name.is_empty() { none } else { name }
      for n in 0..4 {
        // The first is a fallback, which the squares that need one usually get.
        if n == 0 and rng.below(if material is none { 2 } else { 12 }) == 0 { continue }
        symbols = List
          .filled_by(9, i => {
            "{if i == 4 { middle } else if n == 0 { '?' } else { pick(edit rng, "#._=-!ssxxxxx??????????????????????") }}"
          })
          .join("")
        glyph: Char? = if rng.below(3) == 0 { none } else { tile_glyph(@patterns.size) }
        @patterns.push(Tile { symbols, glyph, material })
      }
    }
  }

  rng.shuffle(edit @patterns)
}

// Most pins agree with the doors, though they may leave too little space for the other rooms.
fn Plan.add_pins(edit self, edit rng: random.Rng) {
  origins = place(@joins, 0) else Map()
  (east, south) = (rng.below(14), rng.below(14))
  for i, room in @rooms {
    if rng.below(3) == 0 { continue }
    ((x, y), _) = corners(moved(room, origins.get(i) else (0, 0)).keys())
    (dx, dy) = if rng.below(16) == 0 { steps[rng.below(4)] } else { (0, 0) }
    pin = (x + east + dx, y + south + dy)
    if pin.0 >= 0 and pin.1 >= 0 { @pins[i] = pin }
  }
}

// Some patterns join an earlier one's tile. They mostly give its character or none, but a few keep
// their own.
fn Plan.name_tiles(edit self, edit rng: random.Rng) {
  is_careless = rng.below(16) == 0
  for i in 0..@patterns.size {
    earlier = copy @patterns[rng.below(max(i, 1))]
    edit tile = @patterns[i]
    tile.name = "t{i}"
    is_alike = (earlier.symbols[4], earlier.material) == (tile.symbols[4], tile.material)
    if i == 0 or not is_alike or rng.below(2) == 0 { continue }
    tile.name = earlier.name
    if not is_careless or rng.below(2) == 0 { tile.glyph = earlier.glyph }
    if rng.below(3) == 0 { tile.glyph = none }
  }
}

// Draws a third door, a lone one, or two that can't meet.
fn Plan.spoil_a_door(edit self, edit rng: random.Rng) {
  letter = if rng.below(3) == 0 and @joins.size > 0 {
    @joins[rng.below(@joins.size)].letter
  } else {
    'Y'
  }

  var drawn = List<(Int, Spot)>()
  for _ in 0..=rng.below(2) {
    (room, step) = (rng.below(@rooms.size), steps[rng.below(4)])
    if drawn is [(first_room, (dx, dy))] and first_room != room and step == (-dx, -dy) { continue }
    at = doorway(edit rng, @rooms[room], step) else continue
    @rooms[room][at] = letter
    @spoiled = letter
    drawn.push((room, step))
  }
}

fn tile_glyph(pattern: Int) -> Char { Char.of(u32(0x100 + pattern)) else panic("it's a letter") }

// For these letters, the shared legend has the wrong door, and the rooms have the right one.
fn is_overridden(letter: Char) -> Bool { Int(letter) % 2 == 0 }

fn Plan.legend_sections(self) -> List<Text> {
  var sections: List<Text> = [
    "legend\nwall #\nfloor .\ndoor Y Y\n",
    "legend\ncreature g goblin\ncreature r rat\n",
    "legend\nwall % brick\nfloor ~ water\ncreature e eel water\n",
  ]
  if @ground is some(ground) { sections.push("legend\nground {ground}\n") }
  for join in @joins {
    name = if is_overridden(join.letter) { "wrong" } else { "{join.letter}" }
    sections.push("legend\ndoor {join.letter} {name}\n")
  }

  sections
}

fn Plan.tile_section(self, i: Int) -> Text {
  Tile { name, symbols: p, glyph, material } = @patterns[i]
  ending = if material is some(stuff) { "for {stuff}" } else { "" }
  "tile {name} {glyph else ' '} {ending}\n|{p[..3]}\n|{p[3..6]}\n|{p[6..]}\n"
}

fn Plan.room_section(self, i: Int) -> Text {
  var text = "room r{i}\n{@legends[i].entries}"
  paint = @paints[i]
  if paint.wall is some(material) { text.add("wall # {material}\n") }
  if paint.ground is some(material) { text.add("ground {material}\n") }
  if @pins.get(i) is some((x, y)) { text.add("at {x} {y}\n") }
  for join in @joins {
    if is_overridden(join.letter) {
      text.add("door {join.letter} {join.letter} {paint.door else ""}\n")
    }
  }

  // Every other room ends with an empty row.
  room = @rooms[i]
  (_, (right, bottom)) = corners(room.keys())
  for y in 0..=bottom + i % 2 {
    row = List.filled_by(right + 1, x => "{room.get((x, y)) else ' '}").join("")
    text.add("|{row}\n")
  }

  text
}

// Mixes the three kinds of section, keeping each kind in its order, and cuts them into files.
fn Plan.files(self, seed: u64) -> List<level.File> {
  var rng = random.new(seed)
  var piles = [
    @legend_sections(),
    List.filled_by(@patterns.size, i => @tile_section(i)),
    List.filled_by(@rooms.size, i => @room_section(i)),
  ]

  var turns = List<Int>()
  for i, pile in piles { turns.grow_by(pile.size, i) }
  rng.shuffle(edit turns)
  var files = List<level.File>()
  for turn in turns {
    // The names are random, so that sorting them wouldn't give their order.
    if files.is_empty() or rng.below(10) == 0 {
      files.push(level.File { name: "f{rng.below(1000)}_{files.size}", text: "" })
    }

    files[files.size - 1].text.add(piles[turn].remove(0))
  }

  files
}

fn kind(glyph: Char?) -> Char {
  match glyph else ' ' {
    ' ' => '_'
    '#' | '%' => '#'
    '.' | '~' | 'g' | 'r' | 'e' => '.'
    else => '+'
  }
}

// The kinds that a pattern's symbol stands for.
fn kinds(symbol: Char) -> Text {
  match symbol {
    '=' => "#+"
    '-' => "._"
    '!' => ".+_"
    '?' => "#.+_"
    else => "{symbol}"
  }
}

// Places the rooms that can be reached from `start`, or returns none if the joins disagree.
fn place(joins: [Join], start: Int) -> Map<Int, Spot>? {
  var origins = Map.of_pairs([(start, (0, 0))])
  for _ in 0..=joins.size {
    for join in joins {
      dx = join.a_at.0 + join.step.0 - join.b_at.0
      dy = join.a_at.1 + join.step.1 - join.b_at.1
      if origins.get(join.a) is some((x, y)) {
        if origins.get_or_insert(join.b, (x + dx, y + dy)) != (x + dx, y + dy) { return none }
      } else if origins.get(join.b) is some((x, y)) {
        origins[join.a] = (x - dx, y - dy)
      }
    }
  }

  origins
}

// A square's kind, as a pattern's symbol, and its material.
type Stuff = (Char, Text?)

fn Plan.stuff(self, room: Int, glyph: Char) -> Stuff {
  paint = @paints[room]
  (
    kind(glyph),
    match glyph {
      '%' => "brick"
      '~' | 'e' => "water"
      '#' => paint.wall
      '.' | 'g' | 'r' => paint.ground else @ground
      else => if is_overridden(glyph) { paint.door } else { none }
    },
  )
}

// What a symbol scores for a neighbor, or none if it doesn't match.
fn points(symbol: Char, neighbor: Stuff, middle: Stuff) -> F64? {
  (fits, score) = match symbol {
    's' => (neighbor == middle, 4.0)
    'x' => (neighbor != middle, 0.5)
    else => (kinds(symbol).contains("{neighbor.0}"), F64(4 - kinds(symbol).size))
  }

  if fits { score } else { none }
}

// The position of the pattern for the middle of nine squares.
fn best_pattern(patterns: [Tile], around: [Stuff]) -> Int? {
  var ranked = List<(Int, F64)>()
  for index, pattern in patterns {
    if (Char(pattern.symbols[4]), pattern.material) != around[4] { continue }
    scores = [0, 1, 2, 3, 5, 6, 7, 8].filter_map(
      i => points(Char(pattern.symbols[i]), around[i], around[4])
    )
    if scores.size == 8 { ranked.push((index, scores.sum())) }
  }

  (try ranked.sorted_by(((_, score)) => -score).first()).0
}

data RoomLine is Json { name: Text, x: Int, y: Int, width: Int, height: Int }
data DoorLine is Json { name: Text, room: Text, x: Int, y: Int, facing: Text }
data CreatureLine is Json { name: Text, room: Text, x: Int, y: Int }

data MapFile is Json {
  width: Int = 0,
  height: Int = 0,
  tiles: List<Text> = [],
  kinds: List<Text> = [],
  materials: List<Text?> = [],
  rows: List<List<Int>> = [],
  rooms: List<RoomLine> = [],
  doors: List<DoorLine> = [],
}

// All that's in the three files.
data Picture { preview: Text = "", map: MapFile = MapFile {}, creatures: List<CreatureLine> = [] }

type Outcome =
  | two_characters(tile: Text, later: Char, earlier: Char)
  | unpaired(Char)
  | apart(room: Int)
  | open_loop
  | collision
  | walls_differ
  | no_pattern
  | pins_disagree(room: Int)
  | off_the_map
  | built(Picture, shares_a_wall: Bool)

fn modeled(plan: Plan) -> Outcome {
  for i, later in plan.patterns {
    own = later.glyph else continue
    for earlier in plan.patterns[..i] {
      if earlier.glyph is some(other) and other != own and earlier.name == later.name {
        return :two_characters(later.name, own, other)
      }
    }
  }

  if plan.spoiled is some(letter) { return :unpaired(letter) }
  var reached = Set.of([0])
  for _ in plan.rooms {
    for join in plan.joins {
      if reached.has(join.a) or reached.has(join.b) { reached.extend([join.a, join.b]) }
    }
  }

  for room in 0..plan.rooms.size {
    if not reached.has(room) { return :apart(room) }
  }

  origins = place(plan.joins, 0) else return :open_loop
  unshifted = List.filled_by(plan.rooms.size, i => moved(plan.rooms[i], origins[i]))
  ((left, top), _) = corners(unshifted.flat_map(room => room.keys()))
  var shift = (-left, -top)
  if plan.pins.keys().first() is some(first) {
    ((x, y), _) = corners(unshifted[first].keys())
    shift = (plan.pins[first].0 - x, plan.pins[first].1 - y)
  }

  placed = unshifted.map(room => moved(room, shift))
  ((west, north), (right, bottom)) = corners(placed.flat_map(room => room.keys()))
  var picture = listed(plan, placed), shares_a_wall = false, lacks_a_pattern = false
  var walls_differ = false
  picture.map.width = right + 1
  picture.map.height = bottom + 1

  // A square that's off the map can have a fault of its own, which comes first.
  for y in min(north, 0)..=bottom {
    var line = "", row = List<Int>()
    for x in min(west, 0)..=right {
      owners = List.filled_by(placed.size, i => i).filter(i => placed[i].has((x, y)))
      owner = owners.first() else {
        line.push(' ')
        row.push(0)
        continue
      }

      glyph = placed[owner][(x, y)]
      (middle, material) = plan.stuff(owner, glyph)
      if owners.size > 1 {
        drawn = owners.map(i => plan.stuff(i, placed[i][(x, y)]))
        if drawn.any(stuff => stuff.0 != '#') { return :collision }
        if drawn.any(stuff => stuff.1 != material) { walls_differ = true }
        shares_a_wall = true
      }

      around = List.filled_by(9, n => {
        spot = (x + n % 3 - 1, y + n / 3 - 1)
        i = owners.first_where(each_owner => placed[each_owner].has(spot)) else return ('_', none)
        plan.stuff(i, placed[i][spot])
      })

      if best_pattern(plan.patterns, around) is some(best) {
        shown = plan.patterns[best].glyph else if middle == '#' { '#' } else { glyph }
        line.push_char(if plan.legends[owner].creature(glyph) is none { shown } else { glyph })
        row.push(picture.map.tiles.find(plan.patterns[best].name) else panic("it's listed"))
      } else if middle == '#' or material is not none {
        lacks_a_pattern = true
      } else {
        line.push_char(glyph)
        row.push(if middle == '.' { 1 } else { 2 })
      }
    }

    picture.preview.add("{line.trim_end()}\n")
    picture.map.rows.push(row)
  }

  if walls_differ { return :walls_differ }
  if lacks_a_pattern { return :no_pattern }
  for room, pin in plan.pins {
    if corners(placed[room].keys()).0 != pin { return :pins_disagree(room) }
  }

  if west < 0 or north < 0 { :off_the_map } else { :built(picture, shares_a_wall) }
}

fn moved(room: Map<Spot, Char>, by: Spot) -> Map<Spot, Char> {
  Map.of(room.keys(), ((x, y)) => ((x + by.0, y + by.1), room[(x, y)]))
}

// The lists of tiles, rooms, doors and creatures, once the rooms are in their places on the map.
fn listed(plan: Plan, placed: [Map<Spot, Char>]) -> Picture {
  var picture = Picture {
    map: MapFile {
      tiles: ["empty", "floor", "door"],
      kinds: ["empty", "floor", "door"],
      materials: [none, none, none],
    },
  }

  for tile in plan.patterns {
    if picture.map.tiles.has(tile.name) { continue }
    picture.map.tiles.push(tile.name)
    picture.map.kinds.push(match tile.symbols[4] {
      '#' => "wall"
      '.' => "floor"
      else => "door"
    })

    picture.map.materials.push(tile.material)
  }

  for i, squares in placed {
    room = "r{i}"
    ((left, top), (right, bottom)) = corners(squares.keys())
    picture.map.rooms.push(RoomLine {
      name: room,
      x: left,
      y: top,
      width: right - left + 1,
      height: bottom - top + 1,
    })

    for (x, y), glyph in squares {
      if plan.legends[i].creature(glyph) is some(name) {
        picture.creatures.push(CreatureLine { name, room, x, y })
      }

      join = plan.joins.first_where(each_join => each_join.letter == glyph) else continue
      step = if join.a == i { join.step } else { (-join.step.0, -join.step.1) }
      picture.map.doors.push(DoorLine { name: "{glyph}", room, x, y, facing: compass(step) })
    }
  }

  picture
}

fn OwnLegend.creature(self, glyph: Char) -> Str? {
  match glyph {
    '.' => @dot
    'g' => @g
    'r' => @r
    'e' => "eel"
    else => none
  }
}

fn compass(step: Spot) -> Str {
  ["north", "east", "south", "west"][steps.find(step) else panic("it's one of the four steps")]
}

fn compiled(files: [level.File]) -> Picture {
  built = world.compile(level.read_level(files))
  Picture {
    preview: helpers.written(built, output.write_preview),
    map: json.decode<MapFile>(helpers.written(built, output.write_map)),
    creatures: json.decode<List<CreatureLine>>(helpers.written(built, output.write_creatures)),
  }
}

// Why the level is refused, without saying where.
fn reason_to_refuse(files: [level.File]) -> Text {
  _ = compiled(files) catch syntax.Refusal(refusal) { return refusal.message }
  "accepted"
}

// The room that these doors lead to, or none if one of them isn't in the room that it's tried in.
fn walk(joins: [Join], start: Int) -> Int? {
  var room = start
  for join in joins {
    if room != join.a and room != join.b { return none }
    room = if room == join.a { join.b } else { join.a }
  }

  room
}

// The named doors are in the order that you'd walk through them, back to where you began. They
// can't all be lined up, but they can if any one of them is left out.
fn expect_an_open_loop(plan: Plan, message: Str) {
  names = message.lines()[0].trim_prefix("the loop through doors ").trim_suffix(" can't close")
  named = names.split(',').map(name => {
    copy plan.joins.first_where(join => "{join.letter}" == name.trim()) else panic("no such door")
  })

  expect [named[0].a, named[0].b].any(start => walk(named, start) == start)
  expect named.size >= 2 and place(named, named[0].a) is none
  for left_out in named {
    expect place(named.filter(join => join != left_out), left_out.a) is not none
  }
}

const door_faults: List<Text> = ["nowhere", "a third time", "already in this room", "has to face"]

test "the compiler agrees with the model" {
  set_time_limit(120s)
  (has_materials, has_pins) = (each(false, true), each(false, true))
  var seen = Map<Text, Int>()
  for seed in 0..8000 {
    plan = random_plan(u64(seed), has_materials, has_pins)
    files = plan.files(u64(seed))
    match modeled(plan) {
      :two_characters(tile, later, earlier) => {
        expect reason_to_refuse(files)
          .starts_with("tile {tile} is shown as `{later}` here, but as `{earlier}` at ")
        seen.increment("two characters")
      }
      :unpaired(letter) => {
        message = reason_to_refuse(files)
        expect message.starts_with("door {letter} ")
        seen.increment(
          door_faults.first_where(fault => message.contains(fault)) else panic("{message}")
        )
      }
      :apart(room) => {
        expect reason_to_refuse(files) == "no doors lead from room r0 to room r{room}"
        seen.increment("apart")
      }
      :open_loop => {
        expect_an_open_loop(plan, reason_to_refuse(files))
        seen.increment("open loop")
      }
      :collision => {
        expect reason_to_refuse(files).contains("lands on")
        seen.increment("collision")
      }
      :walls_differ => {
        message = reason_to_refuse(files)
        expect message.contains("wall of brick in room")
          and message.contains("wall with no material in room")
        seen.increment("walls differ")
      }
      :no_pattern => {
        expect reason_to_refuse(files).starts_with("no pattern matches")
        seen.increment("no pattern")
      }
      :pins_disagree(room) => {
        expect reason_to_refuse(files).starts_with("room r{room} can't be pinned at")
        seen.increment("pins disagree")
      }
      :off_the_map => {
        expect reason_to_refuse(files).contains("over the map's")
        seen.increment("off the map")
      }
      :built(picture, shares_a_wall) => {
        expect compiled(files) == picture
        seen.increment(if shares_a_wall { "shared wall" } else { "built" })
        if plan.joins.size >= plan.rooms.size { seen.increment("closed loop") }
        if plan.pins.size > 1 { seen.increment("several pins") }
        if 0 < plan.pins.size < plan.rooms.size { seen.increment("follows a pin") }
      }
    }
  }

  expect seen.size == (if has_materials { 13 } else { 12 }) + (if has_pins { 4 } else { 0 })
  expect seen.all((_, count) => count >= 10)
}

// Changes one character of a valid level, or cuts the level off there.
test "a damaged level is compiled or refused, and never panics" (
  seed: u64,
  has_materials: Bool,
  has_pins: Bool,
  position: u16,
  new: Char?,
) {
  var chars = random_plan(seed, has_materials, has_pins)
    .files(seed)
    .map(file => file.text)
    .join("")
    .char_list()
  index = chars.size - 1 - Int(position) % chars.size
  if new is some(c) { chars[index] = c } else { chars.truncate(index) }
  _ = reason_to_refuse([level.File { name: "a", text: chars.map(c => "{c}").join("") }])
}
