// Compares the whole compiler with the model, on random levels.
import json
import ../helpers
import ../level
import ../output
import ../syntax
import ../world
import ./model { CreatureLine, Fault, MapFile, Picture, modeled }
import ./plan_text { files_of }
import ./plans { Join, Plan, place }
import ./random_plans { random_plan }

fn compiled(files: [level.File]) -> Picture {
  built = world.compile(level.read_level(files))
  Picture {
    preview: helpers.written(built, output.write_preview),
    map: json.decode<MapFile>(helpers.written(built, output.write_map)),
    creatures: json.decode<List<CreatureLine>>(helpers.written(built, output.write_creatures)),
  }
}

// Why the level is refused, without saying where.
fn reason_to_refuse(files: [level.File]) -> Text {
  _ = compiled(files) catch syntax.Refusal(refusal) { return refusal.message }
  "accepted"
}

// The room that these doors lead to, or none if one of them isn't in the room that it's tried in.
fn walk(joins: [Join], start: Int) -> Int? {
  var room = start
  for join in joins {
    if room != join.a and room != join.b { return none }
    room = if room == join.a { join.b } else { join.a }
  }

  room
}

// The named doors are in the order that you'd walk through them, back to where you began. They
// can't all be lined up, but they can if any one of them is left out.
fn expect_an_open_loop(plan: Plan, message: Str) {
  names = message.lines()[0].trim_prefix("the loop through doors ").trim_suffix(" can't close")
  named = names.split(',').map(name => {
    copy plan.joins.first_where(join => "{join.letter}" == name.trim()) else panic("no such door")
  })

  expect [named[0].a, named[0].b].any(start => walk(named, start) == start)
  expect named.size >= 2 and place(named, named[0].a) is none
  for left_out in named {
    expect place(named.filter(join => join != left_out), left_out.a) is not none
  }
}

// What the random levels have to include. Some can only come up with materials, or with pins.
table Case          | needs_materials: Bool | needs_pins: Bool {
  two_characters    | false                 | false
  lone_door         | false                 | false
  third_door        | false                 | false
  doors_in_one_room | false                 | false
  doors_not_facing  | false                 | false
  apart             | false                 | false
  open_loop         | false                 | false
  collision         | false                 | false
  walls_differ      | true                  | false
  no_pattern        | false                 | false
  pins_disagree     | false                 | true
  off_the_map       | false                 | true
  no_shared_wall    | false                 | false
  shared_wall       | false                 | false
  closed_loop       | false                 | false
  several_pins      | false                 | true
  follows_a_pin     | false                 | true
}

fn Case.can_come_up(self, has_materials: Bool, has_pins: Bool) -> Bool {
  (has_materials or not @needs_materials) and (has_pins or not @needs_pins)
}

fn door_case(message: Str) -> Case {
  if message.contains("nowhere") { return :lone_door }
  if message.contains("a third time") { return :third_door }
  if message.contains("already in this room") { return :doors_in_one_room }
  expect message.contains("has to face")
  :doors_not_facing
}

// Expects the message to be about the model's fault, and returns which case that is.
fn expect_refusal(plan: Plan, fault: Fault, message: Str) -> Case {
  match fault {
    :two_characters(tile, later, earlier) => {
      expect message.starts_with("tile {tile} is shown as `{later}` here, but as `{earlier}` at ")
      :two_characters
    }
    :unpaired(letter) => {
      expect message.starts_with("door {letter} ")
      door_case(message)
    }
    :apart(room) => {
      expect message == "no doors lead from room r0 to room r{room}"
      :apart
    }
    :open_loop => {
      expect_an_open_loop(plan, message)
      :open_loop
    }
    :collision => {
      expect message.contains("lands on")
      :collision
    }
    :walls_differ => {
      expect message.contains("wall of brick in room")
        and message.contains("wall with no material in room")
      :walls_differ
    }
    :no_pattern => {
      expect message.starts_with("no pattern matches")
      :no_pattern
    }
    :pins_disagree(room) => {
      expect message.starts_with("room r{room} can't be pinned at")
      :pins_disagree
    }
    :off_the_map => {
      expect message.contains("over the map's")
      :off_the_map
    }
  }
}

// Expects the compiler to give the model's answer, and returns the cases that the plan has.
fn expect_agreement(plan: Plan, files: [level.File]) -> List<Case> {
  built = modeled(plan) catch fault {
    return [expect_refusal(plan, fault, reason_to_refuse(files))]
  }

  expect compiled(files) == built.picture
  var cases: List<Case> = [if built.shares_a_wall { :shared_wall } else { :no_shared_wall }]
  pins = plan.rooms.count(room => room.pin is not none)
  if plan.joins.size >= plan.rooms.size { cases.push(:closed_loop) }
  if pins > 1 { cases.push(:several_pins) }
  if 0 < pins < plan.rooms.size { cases.push(:follows_a_pin) }
  cases
}

test "the compiler agrees with the model" {
  set_time_limit(120s)
  (has_materials, has_pins) = (each(false, true), each(false, true))
  var seen = Map<Case, Int>()
  for seed in 0..8000 {
    plan = random_plan(u64(seed), has_materials, has_pins)
    for case in expect_agreement(plan, files_of(plan, u64(seed))) { seen.increment(case) }
  }

  expect Case.all.filter(case => seen.has(case))
    == Case.all.filter(case => case.can_come_up(has_materials, has_pins))
  expect seen.all((_, count) => count >= 10)
}

// Changes one character of a valid level, or cuts the level off there.
test "a damaged level is compiled or refused, and never panics" (
  seed: u64,
  has_materials: Bool,
  has_pins: Bool,
  position: u16,
  new: Char?,
) {
  var chars = files_of(random_plan(seed, has_materials, has_pins), seed)
    .map(file => file.text)
    .join("")
    .char_list()
  index = chars.size - 1 - Int(position) % chars.size
  if new is some(c) { chars[index] = c } else { chars.truncate(index) }
  _ = reason_to_refuse([level.File { name: "a", text: chars.map(c => "{c}").join("") }])
}
