// Saves a world's three files in the output folder.
//
// No output may be a symlink, and that comes up in both steps. `check_inputs_are_safe` has to look
// where one leads, since one that leads to a file of the level has its own exit code. It refuses
// just that one, and any that it can't follow. `save` refuses the rest once it has the lock, along
// with any that appeared while it was waiting.
import cli
import io
import ./output
import ./saving/drafts { with_draft }
import ./saving/symlinks
import ./world { World }

table Output | file_name: Str {
  map        | "world.json"
  creatures  | "creatures.json"
  preview    | "preview.txt"
}

// One of the level's files is where an output would go.
pub data InputInTheWay { message: Text }

pub fn check_inputs_are_safe(inputs: [cli.File], out: Path) {
  for input in inputs {
    for file in Output.all { check_is_not_replaced(input, out, file.file_name) }
  }
}

fn check_is_not_replaced(input: cli.File, out: Path, name: Str) {
  path: Path = "{out}/{name}"
  if symlinks.is_symlink(path) {
    match symlinks.compare(out, name, input.path()) {
      :same_file => fail InputInTheWay {
        message: "{path.display()}: it's a symbolic link to a file of the level",
      }
      :out_of_reach => fail io.error(path, :link)
      :different => {}
    }
  } else if io.is_same_file(input.path(), path) {
    fail InputInTheWay { message: "{input.text()} is part of the level, and would be overwritten" }
  }
}

// The lock keeps two runs from leaving some files of each.
pub fn save(compiled: World, out: Path) {
  // No file is replaced until all three have been written. Disk.publish is how a save does that.
  claim never uses Fs.rename except [Disk.publish]
  claim before Disk.publish(_, _, _) {
    output.write_map returned _
      and output.write_creatures returned _
      and output.write_preview returned _
  }

  folder = io.Folder.open_or_create(out)
  _lock = folder.lock()
  check_for_symlinks(folder)
  with_draft(folder, Output.map.file_name, map => {
    with_draft(folder, Output.creatures.file_name, creatures => {
      with_draft(folder, Output.preview.file_name, preview => {
        map.write(add => output.write_map(compiled, add))
        creatures.write(add => output.write_creatures(compiled, add))
        preview.write(add => output.write_preview(compiled, add))

        // The map goes last, since freeing a large old one takes a while.
        creatures.put_in_place()
        preview.put_in_place()
        map.put_in_place()
      })
    })
  })

  folder.sync()
}

fn check_for_symlinks(folder: io.Folder) {
  for file in Output.all {
    if folder.stat(file.file_name)?.kind == :link { fail folder.error(file.file_name, :link) }
  }
}
