// levelmap FILE... [--out FOLDER]
import cli
import io
import ./level
import ./output
import ./saving { InputInTheWay, check_inputs_are_safe, save }
import ./syntax { Refusal }
import ./world

// Compiles rooms that are drawn in characters into one world. Without --out, it prints the preview.
data Options {
  files: Files,    // the level's legends, tiles and rooms
  out: cli.File?,  // write world.json, creatures.json and preview.txt in this folder
}

Options is cli.Cli { files as "FILE", out as "-o --out FOLDER" }

type Files = List<cli.File> where it.size > 0

type Failure = refused(Refusal) | bad_input(Text) | write_failed(Text)

// Nothing is written unless the whole level has compiled.
claim before save(_, _) { world.compile returned _ }
claim never uses files except [files.read, save]

// What's compiled is the level that was read, and what's saved is the world that came of it.
claim before world.compile(given) {
  last level.read_level returned read and identical(given, read)
}

claim before save(saved, _) {
  last world.compile returned built and identical(saved, built)
}

fn run(options: Options) {
  // The files keep their order on the command line, since that settles a tie between patterns.
  claim before level.read_level(given) {
    given.size == options.files.size
      and every i, file in given { file.name == options.files[i].text() }
  }

  // Nothing is saved until all of them have been compared with the files that it would replace.
  claim before save(_, folder) {
    any check_inputs_are_safe(inputs, checked) returned _ {
      inputs == options.files and checked == folder
    }
  }

  // A run that succeeds has saved the files where it was told to, or else written the preview.
  claim before save(_, folder) { options.out is some(out) and folder == out.path() }
  claim if succeeds {
    if options.out is none { output.write_preview returned _ } else { save returned _ }
  }

  files = options.files.map(file => level.File {
    name: file.text(),
    text: io.read_text(file.path()),
  }) catch e {
    fail Failure.bad_input("{e.unquoted()}")
  }

  compiled = world.compile(level.read_level(files)) catch refusal { fail Failure.refused(refusal) }
  {
    if options.out is some(out) {
      check_inputs_are_safe(options.files, out.path())
      save(compiled, out.path())
    } else {
      io.with_stdout(add => output.write_preview(compiled, add))
    }
  } catch e {
    fail match e {
      InputInTheWay(input) => Failure.bad_input(input.message)
      io.Error(error) => Failure.write_failed("{error.unquoted()}")
    }
  }
}

fn main() -> u8 {
  options = cli.read<Options>("levelmap") catch e { return cli.report(e) }
  run(options) catch failure {
    (code, message): (u8, Text) = match failure {
      :refused(refusal) => (1, refusal.text())
      :bad_input(problem) => (2, problem)
      :write_failed(problem) => (3, "can't write the output: {problem}")
    }

    io.print_error("levelmap: {message}")
    return code
  }

  0
}
