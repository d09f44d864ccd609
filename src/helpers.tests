// Helpers that several modules' tests share. None of them adds to a level's text unless asked to.
import io
import ./level { File, Level }
import ./output
import ./syntax { Refusal }
import ./world { World }

const legend = """
  legend
    wall #
    floor .
    creature g goblin
    door A a
    door B b
    door C c
    door D d
    door E e
  """

// The legend goes last, so that the lines of `text` keep their numbers.
pub fn with_legend(text: Str) -> Text { "{text}\n{legend}\n" }

pub const any_wall = "tile any\n|???\n|?#?\n|???\n"

// A tile section, whose pattern's three rows are separated by spaces.
pub fn tile(heading: Str, rows: Str) -> Text { "tile {heading}\n|{rows.replace(" ", "\n|")}\n" }

// Reads the two texts as the files "a" and "b". So do the next three functions.
pub fn level_of(a: Str, b: Str = "") -> Level {
  level.read_level([File { name: "a", text: a }, File { name: "b", text: b }])
}

pub fn world_of(a: Str, b: Str = "") -> World { world.compile(level_of(a, b)) }

pub fn preview_of(a: Str, b: Str = "") -> Text { written(world_of(a, b), output.write_preview) }

pub fn refusal_of(a: Str, b: Str = "") -> Text { caught_refusal(() => world_of(a, b)) }

// Where and why `step` is refused, or else "accepted".
pub fn caught_refusal<T>(step: fn() -> T fails Refusal) -> Text {
  _ = step() catch refusal { return refusal.text() }
  "accepted"
}

// What one of src/output.stet's functions writes.
pub fn written(world: World, write: fn(World, fn([u8]) fails io.Error) fails io.Error) -> Text {
  var bytes = List<u8>()
  write(world, piece => bytes.extend(piece))
  bytes.into_text() else panic("the output is UTF-8")
}
