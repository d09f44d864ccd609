// These tests run the real main on a simulated machine. Symlinks and large files are left to the
// scripts in test/.
import server/scenarios {
  CommandResult, check_concurrent, main_host, read_file, run_command, set_disk_fault, write_file,
}
import ./main { small, with_tool }

fn outputs() -> List<Text?> { Output.all.map(file => read_file("out/{file.file_name}")) }

test "with --out, it writes three files" with scenarios {
  with_tool(() => {
    expect run_command("common small --out out") == CommandResult {}
    expect read_file("out/preview.txt") == "▒.AAg▒\n"
    expect read_file("out/world.json") is some(map) and map.contains("[3,1,2,2,1,3]")
    expect read_file("out/creatures.json") is some(list) and list.contains(`"room":"q","x":4,"y":0`)
  })
}

test "a refused level leaves the last output alone" with scenarios {
  with_tool(() => {
    expect run_command("common small -o out").exit_code == 0
    before = outputs()
    expect run_command("common open -o out") == CommandResult {
      exit_code: 1,
      stderr: """
        levelmap: open:9:2: the loop through doors a, b can't close
          a joins q (open:7:2) to p (open:3:3)
          b joins p (open:4:3) to q (open:9:2)
          With the others lined up, b in q is 1 square too far south.

        """,
    }

    expect outputs() == before
  })
}

test "a level's file is never overwritten" with scenarios {
  with_tool(() => {
    write_file("preview.txt", small)
    expect run_command("common preview.txt -o .") == CommandResult {
      exit_code: 2,
      stderr: "levelmap: preview.txt is part of the level, and would be overwritten\n",
    }

    expect read_file("preview.txt") == small
  })
}

test "none of the three files may replace any file of the level" with scenarios {
  name = each("world.json", "creatures.json", "preview.txt")
  files = each("out/{name} common", "common out/{name}")
  with_tool(() => {
    expect run_command("common large -o out").exit_code == 0
    write_file("out/{name}", small)
    before = outputs()
    expect run_command("{files} -o out") == CommandResult {
      exit_code: 2,
      stderr: "levelmap: out/{name} is part of the level, and would be overwritten\n",
    }

    expect outputs() == before
  })
}

test "a full disk exits with 3, and leaves the last output alone" with scenarios {
  with_tool(() => {
    expect run_command("common small -o out").exit_code == 0
    before = outputs()
    set_disk_fault(:full)
    expect run_command("common large -o out").exit_code == 3
    set_disk_fault(:ok)
    expect outputs() == before
  })
}

test "wherever in a save the disk fills up, the last output is left alone" with scenarios {
  with_tool(() => {
    // Each of its three files takes several writes.
    write_file("wide", "room p\nat 999 0\ncreature g {"g".repeat(999)}\n{"|#g\n".repeat(140)}")
    expect run_command("common wide -o out").exit_code == 0
    after = outputs()
    needed = after.sum(file => file?.size else panic("it was saved"))
    expect run_command("common small -o out").exit_code == 0
    before = outputs()
    for tenths in 1..=10 {
      main_host().edit_disk(disk => disk.free_bytes = needed * tenths / 10 - 1)
      expect run_command("common wide -o out").exit_code == 3
      expect outputs() == before
    }

    main_host().edit_disk(disk => disk.free_bytes = needed)
    expect run_command("common wide -o out").exit_code == 0
    expect outputs() == after
  })
}

test "whatever interrupts a save, each file is whole, and the next run mends the set"
    with scenarios {
  with_tool(() => {
    expect run_command("common large -o out").exit_code == 0
    after = outputs()
    expect run_command("common small -o out").exit_code == 0
    before = outputs()
    var exit_code = 0
    simulate(() => { exit_code = run_command("common large -o out").exit_code })
    for i, file in outputs() {
      expect file == after[i] or (exit_code != 0 and file == before[i])
    }

    expect run_command("common large -o out").exit_code == 0
    expect outputs() == after
  })
}

test "a save that has succeeded survives a power cut" with scenarios {
  seed = each(0..10)
  with_tool(() => {
    expect run_command("common small -o out").exit_code == 0
    expect run_command("common large -o out").exit_code == 0
    after = outputs()
    main_host().edit_disk(disk => disk.restart(seed))
    expect outputs() == after
  })
}

test "two runs at once leave the files of just one" with scenarios {
  with_tool(() => check_concurrent("common small -o out", "common large -o out"))
}
