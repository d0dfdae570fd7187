// Large folders that are added only to be hidden.
import server/scenarios { CommandResult, run_command }
import ./machine { on_machine, put }
import ./samples { with_cleaned_folders }

test "a cleaned cache is listed even if empty files stay in it" with scenarios {
  on_machine(() => {
    put("deps/lib", 40)
    put("deps/cache/a.deb", 30)
    put("deps/cache/b.deb", 20)
    put("deps/cache/lock")
    put("deps/cache/partial/keep")
    put("clean/cache/.wh.a.deb")
    put("clean/cache/.wh.b.deb")

    stdout = """
      Layer  Bytes  Visible  Buried  Folder
          1     90       40      50  deps
          2      0        0       0  clean
        All     90       40      50

      Large folders added only to be hidden
        Bytes  Layer  Hidden by  Path
           50      1          2  /cache

      Buried files
        Bytes  Layer  Hidden by  Path
           30      1          2  /cache/a.deb
           20      1          2  /cache/b.deb

      To see which layers are worth combining, give --history or --rebuilt.

      """
    expect run_command("deps clean --large 50 --unprivileged") == CommandResult { stdout }
  })
}

test "just the outermost cleaned folder is listed, with all its buried bytes" with scenarios {
  with_cleaned_folders(() => {
    stdout = """
      Layer  Bytes  Visible  Buried  Folder
          1    130        1     129  deps
          2      0        0       0  clean
          3      0        0       0  trim
        All    130        1     129

      Large folders added only to be hidden
        Bytes  Layer  Hidden by  Path
           42      1          3  /apt

      Buried files
        Bytes  Layer  Hidden by  Path
           70      1          2  /tmp/big
           30      1          2  /apt/archives/a.deb
            9      1          2  /logs/a
            8      1          2  /logs/b
            6      1          2  /apt/pkg.bin
            4      1          2  /apt/src.bin
            2      1          3  /apt/log

      To see which layers are worth combining, give --history or --rebuilt.

      """
    expect run_command("deps clean trim --large 0 --unprivileged") == CommandResult { stdout }
  })
}

test "a hidden folder is listed from the size of --large up, and 1K is 1,024 bytes" with scenarios {
  on_machine(() => {
    put("base/tmp/a", 1024)
    put("base/old/b", 1023)
    put("clean/.wh.tmp")
    put("clean/.wh.old")
    put("base/kept", 3)

    stdout = """
      Layer  Bytes  Visible  Buried  Folder
          1  2,050        3   2,047  base
          2      0        0       0  clean
        All  2,050        3   2,047

      Large folders added only to be hidden
        Bytes  Layer  Hidden by  Path
        1,024      1          2  /tmp

      Buried files
        Bytes  Layer  Hidden by  Path
        1,024      1          2  /tmp/a
        1,023      1          2  /old/b

      To see which layers are worth combining, give --history or --rebuilt.

      """
    expect run_command("base clean --large 1K --unprivileged") == CommandResult { stdout }
  })
}

test "a marker beside a new folder of its name hides the old folder, and not the new one"
    with scenarios {
  on_machine(() => {
    put("base/cfg", 5)
    put("base/maps/old", 9)
    put("patch/.wh.cfg")
    put("patch/cfg", 3)
    put("patch/.wh.maps")
    put("patch/maps/new", 2)

    stdout = """
      Layer  Bytes  Visible  Buried  Folder
          1     14        0      14  base
          2      5        5       0  patch
        All     19        5      14

      Large folders added only to be hidden
        Bytes  Layer  Hidden by  Path
            9      1          2  /maps

      Buried files
        Bytes  Layer  Hidden by  Path
            9      1          2  /maps/old
            5      1          2  /cfg

      To see which layers are worth combining, give --history or --rebuilt.

      """
    expect run_command("base patch --large 0 --unprivileged") == CommandResult { stdout }
  })
}
