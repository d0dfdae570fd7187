// The whole report, as text and as JSON.
import server/scenarios { CommandResult, run_command }
import ./machine { on_machine, put }

test "each layer's bytes are divided into visible and buried" with scenarios {
  on_machine(() => {
    put("base/a", 5)
    put("base/b", 3)
    put("patch/.wh.a")
    put("patch/c", 1)

    expect run_command("base patch").stdout.starts_with("""
      Layer  Bytes  Visible  Buried  Folder
          1      8        3       5  base
          2      1        1       0  patch
        All      9        4       5

      """)
  })
}

test "with no plan asked for, the text has the rows, the findings and a hint" with scenarios {
  on_machine(() => {
    put("base/old", 5)
    put("base/kept", 3)
    put("patch/.wh.old")

    stdout = """
      Layer  Bytes  Visible  Buried  Folder
          1      8        3       5  base
          2      0        0       0  patch
        All      8        3       5

      Buried files
        Bytes  Layer  Hidden by  Path
            5      1          2  /old

      To see which layers are worth combining, give --history or --rebuilt.

      """
    expect run_command("--unprivileged base patch") == CommandResult { stdout }
  })
}

test "JSON has the rows, the findings and the proposal, on one line" with scenarios {
  on_machine(() => {
    put("base/engine", 100)
    put("base/demo", 4)
    put("build/tmp/obj", 20)
    put("build/server", 10)
    put("cleanup/.wh.tmp")
    put("cleanup/.wh.demo")
    put("cleanup/.wh.never")

    stdout = `{"layers":[{"layer":1,"folder":"base","bytes":104,"visible":100,"buried":4},`
      + `{"layer":2,"folder":"build","bytes":30,"visible":10,"buried":20},`
      + `{"layer":3,"folder":"cleanup","bytes":0,"visible":0,"buried":0}],`
      + `"repeated_files":[],"not_compared":[],"hidden_folders":[],`
      + `"buried_files":[{"path":"tmp/obj","bytes":20,"layer":2,"hidden_by":3},`
      + `{"path":"demo","bytes":4,"layer":1,"hidden_by":3}],`
      + `"proposal":{"before":{"bytes":134,"expected_bytes":30},`
      + `"after":{"bytes":114,"expected_bytes":10},"combinations":[{"first":2,"last":3,`
      + `"before":{"bytes":30,"expected_bytes":30},"after":{"bytes":10,"expected_bytes":10},`
      + `"removals":["demo"],"opaque_folders":[],`
      + `"entries":[{"path":"","layer":3},{"path":"server","layer":2}]}]}}`
      + "\n"
    expect run_command("base build cleanup --rebuilt 0,100,100 --json --unprivileged")
      == CommandResult { stdout }
  })
}

test "a marker file in a top folder hides all the lower layers" with scenarios {
  on_machine(() => {
    put("base/server", 7)
    put("patch/.wh..wh..opq")
    put("patch/new", 2)

    stdout = """
      Layer  Bytes  Visible  Buried  Folder
          1      7        0       7  base
          2      2        2       0  patch
        All      9        2       7

      Buried files
        Bytes  Layer  Hidden by  Path
            7      1          2  /server

      To see which layers are worth combining, give --history or --rebuilt.

      """
    expect run_command(each("base patch", "base patch --unprivileged")) == CommandResult { stdout }
  })
}

test "the largest findings are listed, with names made safe for a terminal" with scenarios {
  on_machine(() => {
    put("a/tmp/\u{1b}[2J", 3)
    put("a/tmp/b", 2)
    put("b/.wh.tmp")

    expect run_command("a b --large 5 --top 1").stdout == """
      Layer  Bytes  Visible  Buried  Folder
          1      5        0       5  a
          2      0        0       0  b
        All      5        0       5

      Large folders added only to be hidden
        Bytes  Layer  Hidden by  Path
            5      1          2  /tmp

      Buried files
        Bytes  Layer  Hidden by  Path
            3      1          2  /tmp/\u{fffd}[2J
        and 1 more

      To see which layers are worth combining, give --history or --rebuilt.

      """
    expect not run_command("a b --large 1K").stdout.contains("Large folders")
    expect run_command("a b --large big").exit_code == 2
  })
}
