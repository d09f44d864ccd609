// Compares the whole compiler with the model, on random levels.
import json
import ../helpers
import ../level
import ../output
import ../syntax
import ../world
import ./model { CreatureLine, MapFile, Picture, modeled }
import ./plan_text { files_of }
import ./plans { Join, Plan, place }
import ./random_plans { random_plan }

fn compiled(files: [level.File]) -> Picture {
  built = world.compile(level.read_level(files))
  Picture {
    preview: helpers.written(built, output.write_preview),
    map: json.decode<MapFile>(helpers.written(built, output.write_map)),
    creatures: json.decode<List<CreatureLine>>(helpers.written(built, output.write_creatures)),
  }
}

// Why the level is refused, without saying where.
fn reason_to_refuse(files: [level.File]) -> Text {
  _ = compiled(files) catch syntax.Refusal(refusal) { return refusal.message }
  "accepted"
}

// The room that these doors lead to, or none if one of them isn't in the room that it's tried in.
fn walk(joins: [Join], start: Int) -> Int? {
  var room = start
  for join in joins {
    if room != join.a and room != join.b { return none }
    room = if room == join.a { join.b } else { join.a }
  }

  room
}

// The named doors are in the order that you'd walk through them, back to where you began. They
// can't all be lined up, but they can if any one of them is left out.
fn expect_an_open_loop(plan: Plan, message: Str) {
  names = message.lines()[0].trim_prefix("the loop through doors ").trim_suffix(" can't close")
  named = names.split(',').map(name => {
    copy plan.joins.first_where(join => "{join.letter}" == name.trim()) else panic("no such door")
  })

  expect [named[0].a, named[0].b].any(start => walk(named, start) == start)
  expect named.size >= 2 and place(named, named[0].a) is none
  for left_out in named {
    expect place(named.filter(join => join != left_out), left_out.a) is not none
  }
}

const door_faults: List<Text> = ["nowhere", "a third time", "already in this room", "has to face"]

test "the compiler agrees with the model" {
  set_time_limit(120s)
  (has_materials, has_pins) = (each(false, true), each(false, true))
  var seen = Map<Text, Int>()
  for seed in 0..8000 {
    plan = random_plan(u64(seed), has_materials, has_pins)
    files = files_of(plan, u64(seed))
    match modeled(plan) {
      :two_characters(tile, later, earlier) => {
        expect reason_to_refuse(files)
          .starts_with("tile {tile} is shown as `{later}` here, but as `{earlier}` at ")
        seen.increment("two characters")
      }
      :unpaired(letter) => {
        message = reason_to_refuse(files)
        expect message.starts_with("door {letter} ")
        seen.increment(
          door_faults.first_where(fault => message.contains(fault)) else panic("{message}")
        )
      }
      :apart(room) => {
        expect reason_to_refuse(files) == "no doors lead from room r0 to room r{room}"
        seen.increment("apart")
      }
      :open_loop => {
        expect_an_open_loop(plan, reason_to_refuse(files))
        seen.increment("open loop")
      }
      :collision => {
        expect reason_to_refuse(files).contains("lands on")
        seen.increment("collision")
      }
      :walls_differ => {
        message = reason_to_refuse(files)
        expect message.contains("wall of brick in room")
          and message.contains("wall with no material in room")
        seen.increment("walls differ")
      }
      :no_pattern => {
        expect reason_to_refuse(files).starts_with("no pattern matches")
        seen.increment("no pattern")
      }
      :pins_disagree(room) => {
        expect reason_to_refuse(files).starts_with("room r{room} can't be pinned at")
        seen.increment("pins disagree")
      }
      :off_the_map => {
        expect reason_to_refuse(files).contains("over the map's")
        seen.increment("off the map")
      }
      :built(picture, shares_a_wall) => {
        expect compiled(files) == picture
        seen.increment(if shares_a_wall { "shared wall" } else { "built" })
        if plan.joins.size >= plan.rooms.size { seen.increment("closed loop") }
        if plan.pins.size > 1 { seen.increment("several pins") }
        if 0 < plan.pins.size < plan.rooms.size { seen.increment("follows a pin") }
      }
    }
  }

  expect seen.size == (if has_materials { 13 } else { 12 }) + (if has_pins { 4 } else { 0 })
  expect seen.all((_, count) => count >= 10)
}

// Changes one character of a valid level, or cuts the level off there.
test "a damaged level is compiled or refused, and never panics" (
  seed: u64,
  has_materials: Bool,
  has_pins: Bool,
  position: u16,
  new: Char?,
) {
  var chars = files_of(random_plan(seed, has_materials, has_pins), seed)
    .map(file => file.text)
    .join("")
    .char_list()
  index = chars.size - 1 - Int(position) % chars.size
  if new is some(c) { chars[index] = c } else { chars.truncate(index) }
  _ = reason_to_refuse([level.File { name: "a", text: chars.map(c => "{c}").join("") }])
}
