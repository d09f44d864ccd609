// Writes a plan as a level's files.
import random
import ../level
import ./plans { Plan, Tile, is_overridden }

// Mixes the three kinds of section, keeping each kind in its order, and cuts them into files.
pub fn files_of(plan: Plan, seed: u64) -> List<level.File> {
  var rng = random.new(seed)
  var piles = [
    legend_sections(plan),
    List.filled_by(plan.patterns.size, i => tile_section(plan, i)),
    List.filled_by(plan.rooms.size, i => room_section(plan, i)),
  ]

  var turns = List<Int>()
  for i, pile in piles { turns.grow_by(pile.size, i) }
  rng.shuffle(edit turns)
  var files = List<level.File>()
  for turn in turns {
    // The names are random, so that sorting them wouldn't give their order.
    if files.is_empty() or rng.below(10) == 0 {
      files.push(level.File { name: "f{rng.below(1000)}_{files.size}", text: "" })
    }

    files[files.size - 1].text.add(piles[turn].remove(0))
  }

  files
}

fn legend_sections(plan: Plan) -> List<Text> {
  var sections: List<Text> = [
    "legend\nwall #\nfloor .\ndoor Y Y\n",
    "legend\ncreature g goblin\ncreature r rat\n",
    "legend\nwall % brick\nfloor ~ water\ncreature e eel water\n",
  ]
  if plan.ground is some(ground) { sections.push("legend\nground {ground}\n") }
  for join in plan.joins {
    name = if is_overridden(join.letter) { "wrong" } else { "{join.letter}" }
    sections.push("legend\ndoor {join.letter} {name}\n")
  }

  sections
}

fn tile_section(plan: Plan, i: Int) -> Text {
  Tile { name, symbols: p, glyph, material } = plan.patterns[i]
  ending = if material is some(stuff) { "for {stuff}" } else { "" }
  "tile {name} {glyph else ' '} {ending}\n|{p[..3]}\n|{p[3..6]}\n|{p[6..]}\n"
}

fn room_section(plan: Plan, i: Int) -> Text {
  room = plan.rooms[i]
  paint = room.paint
  var text = "room r{i}\n{room.legend.entries}"
  if paint.wall is some(material) { text.add("wall # {material}\n") }
  if paint.ground is some(material) { text.add("ground {material}\n") }
  if room.pin is some((x, y)) { text.add("at {x} {y}\n") }
  for join in plan.joins {
    if is_overridden(join.letter) {
      text.add("door {join.letter} {join.letter} {paint.door else ""}\n")
    }
  }

  // Every other room ends with an empty row.
  (_, (right, bottom)) = room.corners()
  for y in 0..=bottom + i % 2 {
    row = List.filled_by(right + 1, x => "{room.squares.get((x, y)) else ' '}").join("")
    text.add("|{row}\n")
  }

  text
}
