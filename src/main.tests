// These tests run the real main on a simulated machine.
import server/scenarios {
  CommandResult, main_host, remove_file, run_command, start_command, write_file,
}
import ./scenes/machine { make_private, on_disk, on_machine, put, refused }
import ./scenes/samples { with_cleaned_folders }

test "a repeat that can't be checked gives a warning and exit code 1, after the report"
    with scenarios {
  on_machine(() => {
    put("a/key", 2)
    put("b/key", 2)
    expect run_command("a b").stdout.contains("""
      Whole files repeated (2 bytes)
        Bytes  Layer  Again in  Change               Path
            2      1         2  same mode and owner  /key
      """)
    make_private("b/key")
    result = run_command("a b --unprivileged")
    expect result.exit_code == 1 and not result.stdout.contains("repeated")
    expect result.stderr == "buried: not checked for a repeat: b/key: access is denied\n"
  })
}

test "a layer that's missing, or isn't a folder, is an error" with scenarios {
  on_machine(() => {
    put("base/a", 1)
    expect run_command("base gone") == refused("gone: no such file or folder")
    expect run_command("base/a") == refused("base/a: it isn't a folder")
    expect run_command("").exit_code == 2
  })
}

test "a marker that makes no sense is an error" with scenarios {
  on_machine(() => {
    put("full/.wh.a", 1)
    put("folder/.wh.a/b")
    put("dots/.wh...")

    expect run_command("full") == refused("full/.wh.a: a marker has to be an empty file")
    expect run_command("folder") == refused("folder/.wh.a: a marker has to be an empty file")
    expect run_command("dots")
      == refused("dots/.wh...: this marker doesn't name anything that it could hide")
  })
}

test "whatever the disk does, the report is right or missing, and the exit code says which"
    with scenarios {
  on_machine(() => {
    write_file("a/bin/server", "123")
    put("a/old", 2)
    write_file("b/bin/server", "124")
    put("b/.wh.old")

    whole = run_command("a b --rebuilt 50,50")
    expect whole.exit_code == 0 and not whole.stdout.contains("repeated")
    var errors = 0, warnings = 0
    for calls_that_work in 0..100 {
      main_host().edit_disk(disk => disk.failing_calls = [calls_that_work])
      result = run_command("a b --rebuilt 50,50")
      if result.exit_code == 2 {
        expect result.stdout == "" and result.stderr.starts_with("buried: ")
        errors += 1
      } else if result.exit_code == 1 {
        expect result.stdout == whole.stdout and result.stderr.contains("not checked for a repeat")
        warnings += 1
      } else {
        expect result == whole
      }
    }

    // The last run made too few calls to meet its fault, so each one has been tried.
    main_host().edit_disk(disk => { expect not disk.failing_calls.is_empty() })
    expect errors > 0 and warnings > 0
  })
}

test "a reader that goes away ends the tool with 141" with scenarios {
  on_machine(() => {
    put("base/a", 1)
    process = start_command("base")
    process.close_output()
    expect process.wait_for_exit(1m) == 141
  })
}

test "while trusted. attributes are hidden, a survey needs --unprivileged, whatever the layers hold"
    with scenarios {
  on_machine(() => {
    put("base/a", 1)
    put("odd/.wh.a", 1)
    whole = run_command("base")
    on_disk(:fail_next_attribute(:missing))
    expect whole.exit_code == 0 and run_command("base --unprivileged") == whole
    help = run_command("--help")
    expect help.exit_code == 0 and help.stdout.contains("--unprivileged")

    message = "Linux hides trusted. attributes from this process. Run the survey with root's full "
      + "privileges, or give --unprivileged if nothing that it can't see is an overlayfs attribute."
    expect run_command(each("base", "base --json", "odd", "absent")) == refused(message)
  })
}

test "a survey that can't tell whether they're hidden needs --unprivileged too" with scenarios {
  on_machine(() => {
    put("base/a", 1)
    whole = run_command("base")
    if each(true, false) {
      remove_file("/proc/self/status")
    } else {
      on_disk(:fail_next_attribute(each(:denied, :invalid, :other)))
    }

    expect whole.exit_code == 0 and run_command("base --unprivileged") == whole
    expect run_command("base") == refused(privileges.Lack.unknown.message())
  })
}

test "a private file needs --unprivileged, even if it's empty or a marker" with scenarios {
  on_machine(() => {
    put("a/old", 1)
    put("b/key", 2)
    put("b/empty")
    put("b/.wh.old")

    whole = run_command("a b")
    name = each("key", "empty", ".wh.old")
    make_private("b/{name}")
    result = run_command("a b")
    expect result.exit_code == 2 and result.stdout == ""
    expect result.stderr.starts_with("buried: b/{name}: its attributes can't be read. ")
    expect result.stderr.contains("--unprivileged")
    expect whole.exit_code == 0 and run_command("a b --unprivileged") == whole
  })
}

test "a private folder is an error that --unprivileged doesn't lift" with scenarios {
  on_machine(() => {
    put("a/keys/key", 2)
    make_private("a/keys")
    expect run_command(each("a", "a --unprivileged")) == refused("a/keys: access is denied")
  })
}

test "--unprivileged doesn't excuse a bad marker or a missing layer" with scenarios {
  on_machine(() => {
    put("base/old", 5)
    put("patch/.wh.old", 1)
    expect run_command("--unprivileged base patch")
      == refused("patch/.wh.old: a marker has to be an empty file")
    expect run_command("--unprivileged base absent") == refused("absent: no such file or folder")
  })
}

test "a cleaned cache is listed even if empty files stay in it" with scenarios {
  on_machine(() => {
    put("deps/lib", 40)
    put("deps/cache/a.deb", 30)
    put("deps/cache/b.deb", 20)
    put("deps/cache/lock")
    put("deps/cache/partial/keep")
    put("clean/cache/.wh.a.deb")
    put("clean/cache/.wh.b.deb")

    stdout = """
      Layer  Bytes  Visible  Buried  Folder
          1     90       40      50  deps
          2      0        0       0  clean
        All     90       40      50

      Large folders added only to be hidden
        Bytes  Layer  Hidden by  Path
           50      1          2  /cache

      Buried files
        Bytes  Layer  Hidden by  Path
           30      1          2  /cache/a.deb
           20      1          2  /cache/b.deb

      To see which layers are worth combining, give --history or --rebuilt.

      """
    expect run_command("deps clean --large 50 --unprivileged") == CommandResult { stdout }
  })
}

test "just the outermost cleaned folder is listed, with all its buried bytes" with scenarios {
  with_cleaned_folders(() => {
    stdout = """
      Layer  Bytes  Visible  Buried  Folder
          1    130        1     129  deps
          2      0        0       0  clean
          3      0        0       0  trim
        All    130        1     129

      Large folders added only to be hidden
        Bytes  Layer  Hidden by  Path
           42      1          3  /apt

      Buried files
        Bytes  Layer  Hidden by  Path
           70      1          2  /tmp/big
           30      1          2  /apt/archives/a.deb
            9      1          2  /logs/a
            8      1          2  /logs/b
            6      1          2  /apt/pkg.bin
            4      1          2  /apt/src.bin
            2      1          3  /apt/log

      To see which layers are worth combining, give --history or --rebuilt.

      """
    expect run_command("deps clean trim --large 0 --unprivileged") == CommandResult { stdout }
  })
}

// Two layers have a file of this name, and the second can't be read.
fn survey_unreadable(name: Str) -> CommandResult {
  for layer in ["base", "patch"] { put("{layer}/{name}", 3) }
  make_private("patch/{name}")
  run_command("base patch --unprivileged --json")
}

test "not_compared has a name as JSON spells it, and standard error has it escaped" with scenarios {
  on_machine(() => {
    (name, in_json, escaped) =
      each(("caf\u{10fee9}", "caf\u{10fee9}", `caf\x{e9}`), ("a\nb", `a\nb`, `a\u{a}b`))
    result = survey_unreadable(name)
    expect result.exit_code == 1
    expect result.stderr == "buried: not checked for a repeat: patch/{escaped}: access is denied\n"
    expect result.stdout.contains(`"not_compared":["patch/` + in_json + `: access is denied"]`)
  })
}
