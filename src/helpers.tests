// Helpers that several modules' tests share.
import io
import ./level { File, Level }
import ./world { World }

const legend = """
  legend
    wall #
    floor .
    creature g goblin
    door A a
    door B b
    door C c
    door D d
    door E e
  """

// Reads `text` as the file "a", with a shared legend.
pub fn level_of(text: Str) -> Level {
  level.read_level([File { name: "legend", text: legend }, File { name: "a", text }])
}

// What one of src/output.stet's functions writes.
pub fn written(world: World, write: fn(World, fn([u8]) fails io.Error) fails io.Error) -> Text {
  var bytes = List<u8>()
  write(world, piece => bytes.extend(piece))
  bytes.into_text() else panic("the output is UTF-8")
}
