// Helpers that several modules' tests share.
import ./level { File, Level }

const legend = """
  legend
    wall #
    floor .
    creature g goblin
    door A a
    door B b
    door C c
    door D d
    door E e
  """

// Reads `text` as the file "a", with a shared legend.
pub fn level_of(text: Str) -> Level {
  level.read_level([File { name: "legend", text: legend }, File { name: "a", text }])
}
