// levelmap FILE... [--out FOLDER]
import cli
import io
import ./drafts { with_draft }
import ./level
import ./output
import ./symlinks
import ./syntax { Refusal }
import ./world { World }

// Compiles rooms that are drawn in characters into one world. Without --out, it prints the preview.
data Options {
  files: Files,    // the level's legends, tiles and rooms
  out: cli.File?,  // write world.json, creatures.json and preview.txt in this folder
}

Options is cli.Cli { files as "FILE", out as "-o --out FOLDER" }

type Files = List<cli.File> where it.size > 0

table Output | file_name: Str {
  map        | "world.json"
  creatures  | "creatures.json"
  preview    | "preview.txt"
}

type Failure = refused(Refusal) | bad_input(Text) | write_failed(Text)

// Nothing is written unless the whole level has compiled.
claim before save(_, _) { world.compile returned _ }
claim never uses files except [files.read, save]

// What's compiled is the level that was read, and what's saved is the world that came of it.
claim before world.compile(given) {
  last level.read_level returned read and identical(given, read)
}

claim before save(saved, _) {
  last world.compile returned built and identical(saved, built)
}

fn run(options: Options) {
  // The files keep their order on the command line, since that settles a tie between patterns.
  claim before level.read_level(given) {
    given.size == options.files.size
      and every i, file in given { file.name == options.files[i].text() }
  }

  // Nothing is saved until all of them have been compared with the files that it would replace.
  claim before save(_, folder) {
    any check_inputs_are_safe(inputs, checked) returned _ {
      inputs == options.files and checked == folder
    }
  }

  // A run that succeeds has saved the files where it was told to, or else written the preview.
  claim before save(_, folder) { options.out is some(out) and folder == out.path() }
  claim if succeeds {
    if options.out is none { output.write_preview returned _ } else { save returned _ }
  }

  files = options.files.map(file => level.File {
    name: file.text(),
    text: io.read_text(file.path()),
  }) catch e {
    fail Failure.bad_input("{e.unquoted()}")
  }

  compiled = world.compile(level.read_level(files)) catch refusal { fail Failure.refused(refusal) }
  {
    if options.out is some(out) {
      check_inputs_are_safe(options.files, out.path())
      save(compiled, out.path())
    } else {
      io.with_stdout(add => output.write_preview(compiled, add))
    }
  } catch io.Error(e) {
    fail Failure.write_failed("{e.unquoted()}")
  }
}

fn check_inputs_are_safe(inputs: [cli.File], out: Path) {
  for input in inputs {
    for each_output in Output.all {
      path: Path = "{out}/{each_output.file_name}"
      if symlinks.is_link(path) {
        if symlinks.leads_to(out, each_output.file_name, input.path()) {
          fail Failure.bad_input("{path.display()}: it's a symbolic link to a file of the level")
        }
      } else if io.is_same_file(input.path(), path) {
        fail Failure.bad_input("{input.text()} is part of the level, and would be overwritten")
      }
    }
  }
}

// The lock keeps two runs from leaving some files of each.
fn save(compiled: World, out: Path) {
  // No file is replaced until all three have been written. Disk.publish is how a save does that.
  claim never uses Fs.rename except [Disk.publish]
  claim before Disk.publish(_, _, _) {
    output.write_map returned _
      and output.write_creatures returned _
      and output.write_preview returned _
  }

  folder = io.Folder.open_or_create(out)
  _lock = folder.lock()
  for file in Output.all {
    if folder.stat(file.file_name)?.kind == :link { fail folder.error(file.file_name, :link) }
  }

  with_draft(folder, Output.map.file_name, map => {
    with_draft(folder, Output.creatures.file_name, creatures => {
      with_draft(folder, Output.preview.file_name, preview => {
        map.write(add => output.write_map(compiled, add))
        creatures.write(add => output.write_creatures(compiled, add))
        preview.write(add => output.write_preview(compiled, add))

        // The map goes last, since freeing a large old one takes a while.
        creatures.put_in_place()
        preview.put_in_place()
        map.put_in_place()
      })
    })
  })

  folder.sync()
}

fn main() -> u8 {
  options = cli.read<Options>("levelmap") catch e { return cli.report(e) }
  run(options) catch failure {
    (code, message): (u8, Text) = match failure {
      :refused(refusal) => (1, refusal.text())
      :bad_input(problem) => (2, problem)
      :write_failed(problem) => (3, "can't write the output: {problem}")
    }

    io.print_error("levelmap: {message}")
    return code
  }

  0
}
