// These tests run the real main on a simulated machine.
import server/scenarios {
  CommandResult, main_host, remove_file, run_command, start_command, write_file,
}
import ./scenes/machine { is_refused, make_private, on_disk, on_machine, put, refused }
import ./scenes/samples { dependency_findings, with_cleaned_folders, with_dependencies }

test "each layer's bytes are divided into visible and buried" with scenarios {
  on_machine(() => {
    put("base/a", 5)
    put("base/b", 3)
    put("patch/.wh.a")
    put("patch/c", 1)

    expect run_command("base patch").stdout.starts_with("""
      Layer  Bytes  Visible  Buried  Folder
          1      8        3       5  base
          2      1        1       0  patch
        All      9        4       5

      """)
  })
}

fn with_build_and_cleanup(scene: fn()) {
  on_machine(() => {
    put("base/engine", 1000)
    put("base/demo")
    put("base/maps/desert")
    put("build/objects/a", 1000)
    put("build/server", 10)
    put("build/.wh.maps")
    put("clean/.wh.objects")
    put("clean/.wh.demo")
    put("clean/maps/arctic")
    scene()
  })
}

test "the proposal names the layers, the saving and the markers to keep" with scenarios {
  with_build_and_cleanup(() => {
    expect run_command("base build clean --rebuilt 1,50,50").stdout.ends_with("""
      Combine layers 2 to 3
        Expected bytes per update    505  ->   8
        Bytes in full              1,010  ->  10
        Keep a marker that removes /demo
        Keep a marker that makes /maps opaque

      With that done
        Expected bytes per update    515  ->     18
        Bytes in full              2,010  ->  1,010

      """)
  })
}

test "a cleanup that's always rebuilt isn't worth tying to a build that never is" with scenarios {
  with_build_and_cleanup(() => {
    expect run_command("base build clean --rebuilt 1.5,0,100").stdout
      .ends_with("No layers are worth combining. An update is expected to download 15 bytes.\n")
  })
}

test "JSON says where each entry of a combined layer comes from" with scenarios {
  with_build_and_cleanup(() => {
    expect run_command("base build clean --rebuilt 1,50,50 --json").stdout.ends_with(
      `"removals":["demo"],"opaque_folders":["maps"],"entries":[{"path":"","layer":3},`
        + `{"path":"maps","layer":3},{"path":"maps/arctic","layer":3},{"path":"server","layer":2}]}]}}`
        + "\n"
    )
  })
}

test "--rebuilt needs one valid percentage for each layer" with scenarios {
  with_build_and_cleanup(() => {
    for rates in ["1", "1,2,3", "1,", "1,100.01", "1,-1", "1,0.001", "1,often"] {
      result = run_command("base build --rebuilt {rates}")
      expect result.exit_code == 2 and result.stdout == "" and result.stderr.contains("--rebuilt")
    }
  })
}

test "every expected figure includes first installs" with scenarios {
  with_dependencies(() => {
    stdout = dependency_findings + """
      Combine layers 2 to 3
        Expected bytes per update  20  ->  14
        Bytes in full              70  ->  40
        Keep a marker that removes /demo

      With that done
        Expected bytes per update   40  ->   35
        Bytes in full              174  ->  144

      """
    expect run_command("base deps clean --rebuilt 0,10,10 --installs 20 --unprivileged")
      == CommandResult { stdout }
  })
}

test "--installs needs one valid percentage, and a way to price the updates" with scenarios {
  with_dependencies(() => {
    for share in ["100.01", "-1", "0.001", "5,5", "few"] {
      expect is_refused("base --rebuilt 1 --installs {share}", "--installs")
    }

    for share in ["0", "5"] { expect is_refused("base --installs {share}", "--installs") }
  })
}

test "the largest findings are listed, with names made safe for a terminal" with scenarios {
  on_machine(() => {
    put("a/tmp/\u{1b}[2J", 3)
    put("a/tmp/b", 2)
    put("b/.wh.tmp")

    expect run_command("a b --large 5 --top 1").stdout == """
      Layer  Bytes  Visible  Buried  Folder
          1      5        0       5  a
          2      0        0       0  b
        All      5        0       5

      Large folders added only to be hidden
        Bytes  Layer  Hidden by  Path
            5      1          2  /tmp

      Buried files
        Bytes  Layer  Hidden by  Path
            3      1          2  /tmp/\u{fffd}[2J
        and 1 more

      To see which layers are worth combining, give --history or --rebuilt.

      """
    expect not run_command("a b --large 1K").stdout.contains("Large folders")
    expect run_command("a b --large big").exit_code == 2
  })
}

test "a repeat that can't be checked gives a warning and exit code 1, after the report"
    with scenarios {
  on_machine(() => {
    put("a/key", 2)
    put("b/key", 2)
    expect run_command("a b").stdout.contains("""
      Whole files repeated (2 bytes)
        Bytes  Layer  Again in  Change               Path
            2      1         2  same mode and owner  /key
      """)
    make_private("b/key")
    result = run_command("a b --unprivileged")
    expect result.exit_code == 1 and not result.stdout.contains("repeated")
    expect result.stderr == "buried: not checked for a repeat: b/key: access is denied\n"
  })
}

test "a layer that's missing, or isn't a folder, is an error" with scenarios {
  on_machine(() => {
    put("base/a", 1)
    expect run_command("base gone") == refused("gone: no such file or folder")
    expect run_command("base/a") == refused("base/a: it isn't a folder")
    expect run_command("").exit_code == 2
  })
}

test "a marker that makes no sense is an error" with scenarios {
  on_machine(() => {
    put("full/.wh.a", 1)
    put("folder/.wh.a/b")
    put("dots/.wh...")

    expect run_command("full") == refused("full/.wh.a: a marker has to be an empty file")
    expect run_command("folder") == refused("folder/.wh.a: a marker has to be an empty file")
    expect run_command("dots")
      == refused("dots/.wh...: this marker doesn't name anything that it could hide")
  })
}

test "whatever the disk does, the report is right or missing, and the exit code says which"
    with scenarios {
  on_machine(() => {
    write_file("a/bin/server", "123")
    put("a/old", 2)
    write_file("b/bin/server", "124")
    put("b/.wh.old")

    whole = run_command("a b --rebuilt 50,50")
    expect whole.exit_code == 0 and not whole.stdout.contains("repeated")
    var errors = 0, warnings = 0
    for calls_that_work in 0..100 {
      main_host().edit_disk(disk => disk.failing_calls = [calls_that_work])
      result = run_command("a b --rebuilt 50,50")
      if result.exit_code == 2 {
        expect result.stdout == "" and result.stderr.starts_with("buried: ")
        errors += 1
      } else if result.exit_code == 1 {
        expect result.stdout == whole.stdout and result.stderr.contains("not checked for a repeat")
        warnings += 1
      } else {
        expect result == whole
      }
    }

    // The last run made too few calls to meet its fault, so each one has been tried.
    main_host().edit_disk(disk => { expect not disk.failing_calls.is_empty() })
    expect errors > 0 and warnings > 0
  })
}

test "a reader that goes away ends the tool with 141" with scenarios {
  on_machine(() => {
    put("base/a", 1)
    process = start_command("base")
    process.close_output()
    expect process.wait_for_exit(1m) == 141
  })
}

test "while trusted. attributes are hidden, a survey needs --unprivileged, whatever the layers hold"
    with scenarios {
  on_machine(() => {
    put("base/a", 1)
    put("odd/.wh.a", 1)
    whole = run_command("base")
    on_disk(:fail_next_attribute(:missing))
    expect whole.exit_code == 0 and run_command("base --unprivileged") == whole
    help = run_command("--help")
    expect help.exit_code == 0 and help.stdout.contains("--unprivileged")

    message = "Linux hides trusted. attributes from this process. Run the survey with root's full "
      + "privileges, or give --unprivileged if nothing that it can't see is an overlayfs attribute."
    expect run_command(each("base", "base --json", "odd", "absent")) == refused(message)
  })
}

test "a survey that can't tell whether they're hidden needs --unprivileged too" with scenarios {
  on_machine(() => {
    put("base/a", 1)
    whole = run_command("base")
    if each(true, false) {
      remove_file("/proc/self/status")
    } else {
      on_disk(:fail_next_attribute(each(:denied, :invalid, :other)))
    }

    expect whole.exit_code == 0 and run_command("base --unprivileged") == whole
    expect run_command("base") == refused(privileges.Lack.unknown.message())
  })
}

test "a private file needs --unprivileged, even if it's empty or a marker" with scenarios {
  on_machine(() => {
    put("a/old", 1)
    put("b/key", 2)
    put("b/empty")
    put("b/.wh.old")

    whole = run_command("a b")
    name = each("key", "empty", ".wh.old")
    make_private("b/{name}")
    result = run_command("a b")
    expect result.exit_code == 2 and result.stdout == ""
    expect result.stderr.starts_with("buried: b/{name}: its attributes can't be read. ")
    expect result.stderr.contains("--unprivileged")
    expect whole.exit_code == 0 and run_command("a b --unprivileged") == whole
  })
}

test "a private folder is an error that --unprivileged doesn't lift" with scenarios {
  on_machine(() => {
    put("a/keys/key", 2)
    make_private("a/keys")
    expect run_command(each("a", "a --unprivileged")) == refused("a/keys: access is denied")
  })
}

test "--unprivileged gives the usual report" with scenarios {
  on_machine(() => {
    put("base/old", 5)
    put("base/kept", 3)
    put("patch/.wh.old")

    stdout = """
      Layer  Bytes  Visible  Buried  Folder
          1      8        3       5  base
          2      0        0       0  patch
        All      8        3       5

      Buried files
        Bytes  Layer  Hidden by  Path
            5      1          2  /old

      To see which layers are worth combining, give --history or --rebuilt.

      """
    expect run_command("--unprivileged base patch") == CommandResult { stdout }
  })
}

test "a marker file in a top folder hides all the lower layers" with scenarios {
  on_machine(() => {
    put("base/server", 7)
    put("patch/.wh..wh..opq")
    put("patch/new", 2)

    stdout = """
      Layer  Bytes  Visible  Buried  Folder
          1      7        0       7  base
          2      2        2       0  patch
        All      9        2       7

      Buried files
        Bytes  Layer  Hidden by  Path
            7      1          2  /server

      To see which layers are worth combining, give --history or --rebuilt.

      """
    expect run_command(each("base patch", "base patch --unprivileged")) == CommandResult { stdout }
  })
}

test "--unprivileged gives the usual proposal" with scenarios {
  on_machine(() => {
    put("base/engine", 100)
    put("base/demo", 4)
    put("build/tmp/obj", 20)
    put("build/server", 10)
    put("cleanup/.wh.tmp")
    put("cleanup/.wh.demo")
    put("cleanup/.wh.never")

    stdout = `{"layers":[{"layer":1,"folder":"base","bytes":104,"visible":100,"buried":4},`
      + `{"layer":2,"folder":"build","bytes":30,"visible":10,"buried":20},`
      + `{"layer":3,"folder":"cleanup","bytes":0,"visible":0,"buried":0}],`
      + `"repeated_files":[],"not_compared":[],"hidden_folders":[],`
      + `"buried_files":[{"path":"tmp/obj","bytes":20,"layer":2,"hidden_by":3},`
      + `{"path":"demo","bytes":4,"layer":1,"hidden_by":3}],`
      + `"proposal":{"before":{"bytes":134,"expected_bytes":30},`
      + `"after":{"bytes":114,"expected_bytes":10},"combinations":[{"first":2,"last":3,`
      + `"before":{"bytes":30,"expected_bytes":30},"after":{"bytes":10,"expected_bytes":10},`
      + `"removals":["demo"],"opaque_folders":[],`
      + `"entries":[{"path":"","layer":3},{"path":"server","layer":2}]}]}}`
      + "\n"
    expect run_command("base build cleanup --rebuilt 0,100,100 --json --unprivileged")
      == CommandResult { stdout }
  })
}

test "--unprivileged doesn't excuse a bad marker or a missing layer" with scenarios {
  on_machine(() => {
    put("base/old", 5)
    put("patch/.wh.old", 1)
    expect run_command("--unprivileged base patch")
      == refused("patch/.wh.old: a marker has to be an empty file")
    expect run_command("--unprivileged base absent") == refused("absent: no such file or folder")
  })
}

test "a cleaned cache is listed even if empty files stay in it" with scenarios {
  on_machine(() => {
    put("deps/lib", 40)
    put("deps/cache/a.deb", 30)
    put("deps/cache/b.deb", 20)
    put("deps/cache/lock")
    put("deps/cache/partial/keep")
    put("clean/cache/.wh.a.deb")
    put("clean/cache/.wh.b.deb")

    stdout = """
      Layer  Bytes  Visible  Buried  Folder
          1     90       40      50  deps
          2      0        0       0  clean
        All     90       40      50

      Large folders added only to be hidden
        Bytes  Layer  Hidden by  Path
           50      1          2  /cache

      Buried files
        Bytes  Layer  Hidden by  Path
           30      1          2  /cache/a.deb
           20      1          2  /cache/b.deb

      To see which layers are worth combining, give --history or --rebuilt.

      """
    expect run_command("deps clean --large 50 --unprivileged") == CommandResult { stdout }
  })
}

test "just the outermost cleaned folder is listed, with all its buried bytes" with scenarios {
  with_cleaned_folders(() => {
    stdout = """
      Layer  Bytes  Visible  Buried  Folder
          1    130        1     129  deps
          2      0        0       0  clean
          3      0        0       0  trim
        All    130        1     129

      Large folders added only to be hidden
        Bytes  Layer  Hidden by  Path
           42      1          3  /apt

      Buried files
        Bytes  Layer  Hidden by  Path
           70      1          2  /tmp/big
           30      1          2  /apt/archives/a.deb
            9      1          2  /logs/a
            8      1          2  /logs/b
            6      1          2  /apt/pkg.bin
            4      1          2  /apt/src.bin
            2      1          3  /apt/log

      To see which layers are worth combining, give --history or --rebuilt.

      """
    expect run_command("deps clean trim --large 0 --unprivileged") == CommandResult { stdout }
  })
}

// Two layers have a file of this name, and the second can't be read.
fn survey_unreadable(name: Str) -> CommandResult {
  for layer in ["base", "patch"] { put("{layer}/{name}", 3) }
  make_private("patch/{name}")
  run_command("base patch --unprivileged --json")
}

test "not_compared has a name as JSON spells it, and standard error has it escaped" with scenarios {
  on_machine(() => {
    (name, in_json, escaped) =
      each(("caf\u{10fee9}", "caf\u{10fee9}", `caf\x{e9}`), ("a\nb", `a\nb`, `a\u{a}b`))
    result = survey_unreadable(name)
    expect result.exit_code == 1
    expect result.stderr == "buried: not checked for a repeat: patch/{escaped}: access is denied\n"
    expect result.stdout.contains(`"not_compared":["patch/` + in_json + `: access is denied"]`)
  })
}
