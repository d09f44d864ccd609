// These tests run the real main on a simulated machine.
import server/scenarios { CommandResult, run_command, write_file }
import ./helpers { any_wall, tile }

const common =
  "legend\nwall #\nfloor .\ndoor A a\ncreature g goblin\ntile rock ▒\n|???\n|?#?\n|???\n"

pub const small = "room p\n|#.A\nroom q\n|Ag#\n"
const large = "room p\n|#gg.A\nroom q\n|A...#\n"
const open_loop = "room p\ndoor B b\n|.A\n|.B\nroom q\ndoor B b\n|A.\n|#.\n|B.\n"

// The machine begins with the files "common", "small", "large" and "open".
pub fn with_tool(scene: fn()) {
  scenarios.run(
    main,
    autostart: false,
    files: [("common", common), ("small", small), ("large", large), ("open", open_loop)],
    scene,
  )
}

test "without --out, it prints the preview" with scenarios {
  with_tool(() => {
    expect run_command("common small") == CommandResult { stdout: "▒.AAg▒\n" }
  })
}

test "a tie goes to the pattern in the file that's named first" with scenarios {
  with_tool(() => {
    write_file("moss", "tile moss %\n|???\n|?#?\n|???\n")
    expect run_command("common moss small") == CommandResult { stdout: "▒.AAg▒\n" }
    expect run_command("small moss common") == CommandResult { stdout: "%.AAg%\n" }
  })
}

test "a file of one pattern wins a tie if it's named first, even with CR LF" with scenarios {
  with_tool(() => {
    write_file("moss", "// Named first.\r\ntile moss M\r\n  |???\r\n  |.#?\r\n  |???\r\n")
    write_file("yard", "room yard\n  |##.#.##\n")
    write_file("rock", "legend\nwall #\nfloor .\n" + tile("rock R", "??? ?#. ???") + any_wall)
    expect run_command("moss yard rock") == CommandResult { stdout: "#R.M.M#\n" }
  })
}

test "a file with rooms that's given twice is refused for that" with scenarios {
  with_tool(() => {
    expect run_command("common small small")
      == CommandResult { exit_code: 1, stderr: "levelmap: small has rooms, and is given twice\n" }
  })
}

table Operand | has_rooms: Bool {
  common      | false
  blank       | false
  west        | true
  east        | true
}

test "naming a file again changes nothing, unless it has rooms" with scenarios {
  operands = List.filled_by(each(2..=4), _ => each(Operand.all))
  with_tool(() => {
    write_file("blank", "// room r\n")
    write_file("west", "room p\n|#.A\n")
    write_file("east", "legend\nfloor .\nroom q\n|A.\n")
    var once = List<Text>(), repeated = List<Text>()
    for operand in operands {
      if operand.has_rooms and once.has(operand.name) { repeated.push(operand.name) }
      once.push_unique(operand.name)
    }

    expected = if repeated.first() is some(name) {
      CommandResult { exit_code: 1, stderr: "levelmap: {name} has rooms, and is given twice\n" }
    } else {
      run_command(once.join(" "))
    }

    expect run_command(operands.map(operand => operand.name).join(" ")) == expected
  })
}

test "a file that's spelled in two ways clashes at two places" with scenarios {
  with_tool(() => {
    expect run_command("common small ./small") == CommandResult {
      exit_code: 1,
      stderr: "levelmap: ./small:1:1: there's already a room p at small:1:1\n",
    }
  })
}

test "input that can't be read, or a wrong command line, exits with 2" with scenarios {
  with_tool(() => {
    write_file("latin", [0xe9])
    expect run_command("x")
      == CommandResult { exit_code: 2, stderr: "levelmap: x: no such file or folder\n" }
    expect run_command("latin").exit_code == 2
    expect run_command("").exit_code == 2
    expect run_command("--help").stdout.contains("usage")
  })
}

const readme: [u8] = embed "../README.md"
const example_first: [u8] = embed "../examples/first.level"

test "the README's first level prints the preview that it shows" with scenarios {
  with_tool(() => {
    write_file("first", example_first)
    run = run_command("first")
    expect run.exit_code == 0
    expect readme.contains("```\n{example_first.utf8_lossy()}```")
    expect readme.contains("```\n{run.stdout}```")
  })
}

pub const example_tiles: [u8] = embed "../examples/tiles.level"
pub const example_keep: [u8] = embed "../examples/keep.level"
const example_preview: [u8] = embed "../examples/keep.preview"

test "the example compiles to its preview" with scenarios {
  with_tool(() => {
    write_file("tiles", example_tiles)
    write_file("keep", example_keep)
    expect run_command("tiles keep") == CommandResult { stdout: example_preview.utf8_lossy() }
  })
}

const example_baths: [u8] = embed "../examples/baths.level"
const baths_preview: [u8] = embed "../examples/baths.preview"

test "the example with materials compiles to its preview" with scenarios {
  with_tool(() => {
    write_file("baths", example_baths)
    expect run_command("baths") == CommandResult { stdout: baths_preview.utf8_lossy() }
  })
}
