// These tests run the real main on a simulated machine.
import server/scenarios {
  CommandResult, check_concurrent, main_host, read_file, run_command, set_disk_fault, write_file,
}
import ./helpers { any_wall, tile }

const common =
  "legend\nwall #\nfloor .\ndoor A a\ncreature g goblin\ntile rock ▒\n|???\n|?#?\n|???\n"

const small = "room p\n|#.A\nroom q\n|Ag#\n"
const large = "room p\n|#gg.A\nroom q\n|A...#\n"
const open_loop = "room p\ndoor B b\n|.A\n|.B\nroom q\ndoor B b\n|A.\n|#.\n|B.\n"

// The machine begins with the files "common", "small", "large" and "open".
pub fn with_tool(scene: fn()) {
  scenarios.run(
    main,
    autostart: false,
    files: [("common", common), ("small", small), ("large", large), ("open", open_loop)],
    scene,
  )
}

fn outputs() -> List<Text?> { Output.all.map(file => read_file("out/{file.file_name}")) }

test "without --out, it prints the preview" with scenarios {
  with_tool(() => {
    expect run_command("common small") == CommandResult { stdout: "▒.AAg▒\n" }
  })
}

test "with --out, it writes three files" with scenarios {
  with_tool(() => {
    expect run_command("common small --out out") == CommandResult {}
    expect read_file("out/preview.txt") == "▒.AAg▒\n"
    expect read_file("out/world.json") is some(map) and map.contains("[3,1,2,2,1,3]")
    expect read_file("out/creatures.json") is some(list) and list.contains(`"room":"q","x":4,"y":0`)
  })
}

test "a tie goes to the pattern in the file that's named first" with scenarios {
  with_tool(() => {
    write_file("moss", "tile moss %\n|???\n|?#?\n|???\n")
    expect run_command("common moss small") == CommandResult { stdout: "▒.AAg▒\n" }
    expect run_command("small moss common") == CommandResult { stdout: "%.AAg%\n" }
  })
}

test "a file of one pattern wins a tie if it's named first, even with CR LF" with scenarios {
  with_tool(() => {
    write_file("moss", "// Named first.\r\ntile moss M\r\n  |???\r\n  |.#?\r\n  |???\r\n")
    write_file("yard", "room yard\n  |##.#.##\n")
    write_file("rock", "legend\nwall #\nfloor .\n" + tile("rock R", "??? ?#. ???") + any_wall)
    expect run_command("moss yard rock") == CommandResult { stdout: "#R.M.M#\n" }
  })
}

test "a file with rooms that's given twice is refused for that" with scenarios {
  with_tool(() => {
    expect run_command("common small small")
      == CommandResult { exit_code: 1, stderr: "levelmap: small has rooms, and is given twice\n" }
  })
}

table Operand | has_rooms: Bool {
  common      | false
  blank       | false
  west        | true
  east        | true
}

test "naming a file again changes nothing, unless it has rooms" with scenarios {
  operands = List.filled_by(each(2..=4), _ => each(Operand.all))
  with_tool(() => {
    write_file("blank", "// room r\n")
    write_file("west", "room p\n|#.A\n")
    write_file("east", "legend\nfloor .\nroom q\n|A.\n")
    var once = List<Text>(), repeated = List<Text>()
    for operand in operands {
      if operand.has_rooms and once.has(operand.name) { repeated.push(operand.name) }
      once.push_unique(operand.name)
    }

    expected = if repeated.first() is some(name) {
      CommandResult { exit_code: 1, stderr: "levelmap: {name} has rooms, and is given twice\n" }
    } else {
      run_command(once.join(" "))
    }

    expect run_command(operands.map(operand => operand.name).join(" ")) == expected
  })
}

test "a file that's spelled in two ways clashes at two places" with scenarios {
  with_tool(() => {
    expect run_command("common small ./small") == CommandResult {
      exit_code: 1,
      stderr: "levelmap: ./small:1:1: there's already a room p at small:1:1\n",
    }
  })
}

test "a refused level leaves the last output alone" with scenarios {
  with_tool(() => {
    expect run_command("common small -o out").exit_code == 0
    before = outputs()
    expect run_command("common open -o out") == CommandResult {
      exit_code: 1,
      stderr: """
        levelmap: open:9:2: the loop through doors a, b can't close
          a joins q (open:7:2) to p (open:3:3)
          b joins p (open:4:3) to q (open:9:2)
          With the others lined up, b in q is 1 square too far south.

        """,
    }

    expect outputs() == before
  })
}

test "a level's file is never overwritten" with scenarios {
  with_tool(() => {
    write_file("preview.txt", small)
    expect run_command("common preview.txt -o .") == CommandResult {
      exit_code: 2,
      stderr: "levelmap: preview.txt is part of the level, and would be overwritten\n",
    }

    expect read_file("preview.txt") == small
  })
}

test "none of the three files may replace any file of the level" with scenarios {
  name = each("world.json", "creatures.json", "preview.txt")
  files = each("out/{name} common", "common out/{name}")
  with_tool(() => {
    expect run_command("common large -o out").exit_code == 0
    write_file("out/{name}", small)
    before = outputs()
    expect run_command("{files} -o out") == CommandResult {
      exit_code: 2,
      stderr: "levelmap: out/{name} is part of the level, and would be overwritten\n",
    }

    expect outputs() == before
  })
}

test "input that can't be read, or a wrong command line, exits with 2" with scenarios {
  with_tool(() => {
    write_file("latin", [0xe9])
    expect run_command("x")
      == CommandResult { exit_code: 2, stderr: "levelmap: x: no such file or folder\n" }
    expect run_command("latin").exit_code == 2
    expect run_command("").exit_code == 2
    expect run_command("--help").stdout.contains("usage")
  })
}

test "a full disk exits with 3, and leaves the last output alone" with scenarios {
  with_tool(() => {
    expect run_command("common small -o out").exit_code == 0
    before = outputs()
    set_disk_fault(:full)
    expect run_command("common large -o out").exit_code == 3
    set_disk_fault(:ok)
    expect outputs() == before
  })
}

test "wherever in a save the disk fills up, the last output is left alone" with scenarios {
  with_tool(() => {
    // Each of its three files takes several writes.
    write_file("wide", "room p\nat 999 0\ncreature g {"g".repeat(999)}\n{"|#g\n".repeat(140)}")
    expect run_command("common wide -o out").exit_code == 0
    after = outputs()
    needed = after.sum(file => file?.size else panic("it was saved"))
    expect run_command("common small -o out").exit_code == 0
    before = outputs()
    for tenths in 1..=10 {
      main_host().edit_disk(disk => disk.free_bytes = needed * tenths / 10 - 1)
      expect run_command("common wide -o out").exit_code == 3
      expect outputs() == before
    }

    main_host().edit_disk(disk => disk.free_bytes = needed)
    expect run_command("common wide -o out").exit_code == 0
    expect outputs() == after
  })
}

test "whatever interrupts a save, each file is whole, and the next run mends the set"
    with scenarios {
  with_tool(() => {
    expect run_command("common large -o out").exit_code == 0
    after = outputs()
    expect run_command("common small -o out").exit_code == 0
    before = outputs()
    var exit_code = 0
    simulate(() => { exit_code = run_command("common large -o out").exit_code })
    for i, file in outputs() {
      expect file == after[i] or (exit_code != 0 and file == before[i])
    }

    expect run_command("common large -o out").exit_code == 0
    expect outputs() == after
  })
}

test "a save that has succeeded survives a power cut" with scenarios {
  seed = each(0..10)
  with_tool(() => {
    expect run_command("common small -o out").exit_code == 0
    expect run_command("common large -o out").exit_code == 0
    after = outputs()
    main_host().edit_disk(disk => disk.restart(seed))
    expect outputs() == after
  })
}

test "two runs at once leave the files of just one" with scenarios {
  with_tool(() => check_concurrent("common small -o out", "common large -o out"))
}

pub const example_tiles: [u8] = embed "../examples/tiles.level"
pub const example_keep: [u8] = embed "../examples/keep.level"
const example_preview: [u8] = embed "../examples/keep.preview"

test "the example compiles to its preview" with scenarios {
  with_tool(() => {
    write_file("tiles", example_tiles)
    write_file("keep", example_keep)
    expect run_command("tiles keep") == CommandResult { stdout: example_preview.utf8_lossy() }
  })
}

const example_baths: [u8] = embed "../examples/baths.level"
const baths_preview: [u8] = embed "../examples/baths.preview"

test "the example with materials compiles to its preview" with scenarios {
  with_tool(() => {
    write_file("baths", example_baths)
    expect run_command("baths") == CommandResult { stdout: baths_preview.utf8_lossy() }
  })
}
