// Which files a log or `--memory` may replace, and that a log is saved whole.
import file_details
import server/scenarios {
  check_all_or_nothing, check_concurrent, main_host, read_file, read_file_bytes, run_command,
  write_file,
}
import ./tool { greeter, refused, with_tool }

test "recording doesn't overwrite the program, or its own log" with scenarios {
  with_tool(() => {
    expect run_command("record hi.asm ./hi.asm")
      == refused("saving ./hi.asm would overwrite hi.asm")
    expect run_command("record hi.asm log --memory hi.asm").exit_code == 2
    expect read_file("hi.asm") == greeter

    expect run_command("record hi.asm new --memory new").exit_code == 2
    expect read_file_bytes("new")?.size == 28
  })
}

test "the program isn't overwritten through a link, or by a replay" with scenarios {
  with_tool(() => {
    main_host().run_function(() => file_details.make_symlink("hi.asm", "alias"))
    expect run_command("record hi.asm alias") == refused("saving alias would overwrite hi.asm")
    expect run_command("record alias hi.asm") == refused("saving hi.asm would overwrite alias")
    expect run_command("record hi.asm log --memory alias").exit_code == 2
    expect run_command("replay hi.asm log --memory hi.asm").exit_code == 2
    expect read_file("hi.asm") == greeter
  })
}

test "another program isn't lost to a wildcard, swapped arguments or --memory" with scenarios {
  other = "IRRL: output \"b\"\nhalt\n"
  with_tool(() => {
    write_file("b.asm", other)
    write_file("run.log", "")
    no_log = refused("b.asm: this isn't a log, so it won't be replaced")
    expect run_command("record hi.asm b.asm --seed 2") == no_log
    expect run_command("record run.log b.asm") == no_log
    for command in ["record", "replay"] {
      ran = run_command("{command} hi.asm run.log --memory b.asm")
      expect ran.exit_code == 2 and ran.stdout == "hi"
      expect ran.stderr.ends_with("irr: b.asm: this isn't a memory file, so it won't be replaced\n")
    }

    expect read_file("b.asm") == other
    ran = run_command("record b.asm run.log")
    expect ran.exit_code == 0 and ran.stdout == "b" and ran.stderr.contains("halted")
  })
}

// Each place on a command line that names a file to save.
table Saver     | command: Str {
  record_log    | "record hi.asm FILE"
  record_memory | "record hi.asm log --memory FILE"
  replay_memory | "replay hi.asm log --memory FILE"
}

// Saves over a file of the user's, which has to be replaced just if it looks like the new one.
fn check_saving_over(contents: [u8]) {
  saver = each(Saver.all)
  name = each("mine", "alias")
  with_tool(() => {
    _ = run_command("record hi.asm log --memory ram")
    write_file("mine", contents)
    main_host().run_function(() => file_details.make_symlink("mine", "alias"))
    is_log = saver == :record_log
    is_same_kind = if is_log { contents.starts_with("IRRL\u{1}") } else { contents.size == 65_536 }

    ran = run_command(saver.command.replace("FILE", name))
    if is_same_kind or contents.is_empty() {
      expect ran.exit_code == 0
      expect read_file_bytes("mine") == read_file_bytes(if is_log { "log" } else { "ram" })
    } else {
      expect read_file_bytes("mine") == contents
      expect ran.exit_code == 2 and ran.stderr.contains("irr: {name}: ")
      expect ran.stdout == if is_log { "" } else { "hi" }
    }
  })
}

test "a file is replaced only by its own kind, however it begins" (rest: List<u8>) with scenarios {
  set_time_limit(120s)
  check_saving_over(concat([each("", "IRRL", "IRRL\u{1}"), rest]))
}

test "a file is replaced only by its own kind, whatever its size" with scenarios {
  contents = concat([each("IRRL\u{1}", "IRRL:"), "\n".repeat(131_072)])
  check_saving_over(contents[..each(0, 1, 4, 5, 65_535, 65_536, 65_537, 131_072)])
}

test "whatever fails, there's a whole log or none" with scenarios {
  with_tool(() => check_all_or_nothing("record hi.asm log --seed 1"))
}

test "whatever fails, an earlier log is kept or wholly replaced" with scenarios {
  with_tool(() => {
    _ = run_command("record forever.asm log --max-cycles 5")
    check_all_or_nothing("record hi.asm log --seed 1")
  })
}

test "an existing log and memory file are replaced" with scenarios {
  with_tool(() => {
    write_file("log", "IRRL\u{1}" + "old".repeat(30_000))
    write_file("ram", "x".repeat(65_536))
    expect run_command("record hi.asm log --memory ram").exit_code == 0
    expect read_file_bytes("log")?.size == 28 and read_file_bytes("ram")?.size == 65_536
    expect read_file_bytes("ram")?.first() == 0
  })
}

test "two recordings to one name leave one whole log" with scenarios {
  with_tool(() => {
    check_concurrent("record hi.asm log --seed 1", "record forever.asm log --seed 1 --max-cycles 5")
  })
}
