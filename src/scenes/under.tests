// Looking at one folder, by --under.
import server/scenarios { CommandResult, run_command }
import ./machine { make_private, on_disk, on_machine, put, refused }
import ./samples { with_cleaned_folders, with_dependencies }

test "--under gives one folder's rows and findings, and --large and --top apply to those"
    with scenarios {
  on_machine(() => {
    put("base/srv/maps/dust", 30)
    put("base/srv/maps/old/nuke", 20)
    put("base/srv/maps/keep", 5)
    put("base/srv/maps2/x", 40)
    put("base/srv/server", 50)
    put("patch/srv/maps/dust", 30)
    put("patch/srv/maps/.wh.old")
    put("patch/srv/.wh.maps2")
    put("patch/srv/server", 50)
    put("config/etc/cfg", 2)

    stdout = """
      Under /srv/maps
      Layer  Bytes  Visible  Buried  Folder
          1     55        5      50  base
          2     30       30       0  patch
          3      0        0       0  config
        All     85       35      50

      Whole files repeated (30 bytes)
        Bytes  Layer  Again in  Change               Path
           30      1         2  same mode and owner  /srv/maps/dust

      Large folders added only to be hidden
        Bytes  Layer  Hidden by  Path
           20      1          2  /srv/maps/old

      Buried files
        Bytes  Layer  Hidden by  Path
           30      1          2  /srv/maps/dust
        and 1 more

      To see which layers are worth combining, give --history or --rebuilt.

      """
    expect run_command("base patch config --under srv/maps --large 20 --top 1 --unprivileged")
      == CommandResult { stdout }
  })
}

test "--under / is the whole tree" with scenarios {
  with_dependencies(() => {
    stdout =
      `{"under":"","layers":[{"layer":1,"folder":"base","bytes":104,"visible":100,"buried":4},`
        + `{"layer":2,"folder":"deps","bytes":70,"visible":40,"buried":30},`
        + `{"layer":3,"folder":"clean","bytes":0,"visible":0,"buried":0}],`
        + `"repeated_files":[],"not_compared":[],"hidden_folders":[],`
        + `"buried_files":[{"path":"cache/deb","bytes":30,"layer":2,"hidden_by":3},`
        + `{"path":"demo","bytes":4,"layer":1,"hidden_by":3}]}`
        + "\n"
    expect run_command("base deps clean --under / --json --unprivileged")
      == CommandResult { stdout }
  })
}

test "--under leaves the proposal as it is" with scenarios {
  with_dependencies(() => {
    stdout = """
      Under /cache
      Layer  Bytes  Visible  Buried  Folder
          1      0        0       0  base
          2     30        0      30  deps
          3      0        0       0  clean
        All     30        0      30

      Buried files
        Bytes  Layer  Hidden by  Path
           30      2          3  /cache/deb

      Combine layers 2 to 3
        Expected bytes per update  70  ->  40
        Bytes in full              70  ->  40
        Keep a marker that removes /demo

      With that done
        Expected bytes per update   70  ->   40
        Bytes in full              174  ->  144

      """
    expect run_command("base deps clean --under cache --rebuilt 0,100,100 --unprivileged")
      == CommandResult { stdout }
  })
}

test "a file at the path of --under isn't counted, but hides the folder" with scenarios {
  on_machine(() => {
    put("one/data", 9)
    put("two/data/a", 6)
    put("two/data/b", 4)
    put("three/data/.wh..wh..opq")
    put("three/data/c", 7)
    put("four/data", 11)

    stdout = """
      Under /data
      Layer  Bytes  Visible  Buried  Folder
          1      0        0       0  one
          2     10        0      10  two
          3      7        0       7  three
          4      0        0       0  four
        All     17        0      17

      Large folders added only to be hidden
        Bytes  Layer  Hidden by  Path
           10      2          3  /data
            7      3          4  /data

      Buried files
        Bytes  Layer  Hidden by  Path
            7      3          4  /data/c
            6      2          3  /data/a
            4      2          3  /data/b

      To see which layers are worth combining, give --history or --rebuilt.

      """
    expect run_command("one two three four --under data --large 0 --unprivileged")
      == CommandResult { stdout }
  })
}

// Maps, in a folder that's removed.
fn with_removed_maps(scene: fn()) {
  on_machine(() => {
    put("base/srv/maps/a", 12)
    put("base/srv/maps/deep/b", 8)
    put("base/srv/server", 70)
    put("patch/.wh.srv")
    put("patch/new", 3)
    scene()
  })
}

test "the folder of --under is listed in place of a removed one around it" with scenarios {
  with_removed_maps(() => {
    stdout = """
      Under /srv/maps
      Layer  Bytes  Visible  Buried  Folder
          1     20        0      20  base
          2      0        0       0  patch
        All     20        0      20

      Large folders added only to be hidden
        Bytes  Layer  Hidden by  Path
           20      1          2  /srv/maps

      Buried files
        Bytes  Layer  Hidden by  Path
           12      1          2  /srv/maps/a
            8      1          2  /srv/maps/deep/b

      To see which layers are worth combining, give --history or --rebuilt.

      """
    expect run_command("base patch --under /srv//maps/ --large 20 --unprivileged")
      == CommandResult { stdout }
  })
}

test "the folder of --under is listed in place of a cleaned one around it" with scenarios {
  with_cleaned_folders(() => {
    stdout = """
      Under /apt/archives
      Layer  Bytes  Visible  Buried  Folder
          1     30        0      30  deps
          2      0        0       0  clean
          3      0        0       0  trim
        All     30        0      30

      Large folders added only to be hidden
        Bytes  Layer  Hidden by  Path
           30      1          2  /apt/archives

      Buried files
        Bytes  Layer  Hidden by  Path
           30      1          2  /apt/archives/a.deb

      To see which layers are worth combining, give --history or --rebuilt.

      """
    expect run_command("deps clean trim --large 0 --under apt/archives --unprivileged")
      == CommandResult { stdout }
  })
}

test "JSON begins with the folder of --under, which is only large by its own bytes" with scenarios {
  with_removed_maps(() => {
    stdout = `{"under":"srv/maps",`
      + `"layers":[{"layer":1,"folder":"base","bytes":20,"visible":0,"buried":20},`
      + `{"layer":2,"folder":"patch","bytes":0,"visible":0,"buried":0}],`
      + `"repeated_files":[],"not_compared":[],"hidden_folders":[],`
      + `"buried_files":[{"path":"srv/maps/a","bytes":12,"layer":1,"hidden_by":2},`
      + `{"path":"srv/maps/deep/b","bytes":8,"layer":1,"hidden_by":2}]}`
      + "\n"
    expect run_command("base patch --under srv/maps --large 21 --json --unprivileged")
      == CommandResult { stdout }
  })
}

test "the path of --under is made safe for a terminal, and is kept as it is in JSON"
    with scenarios {
  on_machine(() => {
    put("a/\u{1b}c/dust", 1)
    expect run_command("a --under \u{1b}c").stdout.starts_with("Under /\u{fffd}c\nLayer")
    expect run_command("a --under \u{1b}c --json").stdout.starts_with(`{"under":"\u001bc",`)
    expect run_command("a --under=").stdout.starts_with("Under /\nLayer")
  })
}

test "with --under, only a file in the folder warns that it wasn't compared" with scenarios {
  on_machine(() => {
    put("a/keys/key", 2)
    put("b/keys/key", 2)
    put("b/maps/dust", 1)
    make_private("b/keys/key")
    outside = run_command("a b --under maps --unprivileged")
    expect outside.exit_code == 0 and outside.stderr == ""
    inside = run_command("a b --under keys --unprivileged")
    expect inside.exit_code == 1
    expect inside.stderr == "buried: not checked for a repeat: b/keys/key: access is denied\n"
  })
}

test "--under is refused, with its path as it was given, if no layer has a folder there"
    with scenarios {
  with_removed_maps(() => {
    put("patch/.wh.never")
    on_disk(:symlink("srv", "base/link"))
    path = each("srv/map", "/srv/server", "//never/", "link", "link/maps", ".", "srv/maps/..")
    expect run_command("base patch --under {path} --unprivileged")
      == refused("{path}: no layer has a folder at this path")
  })
}

test "any other fault is reported ahead of a bad --under, and even from outside its folder"
    with scenarios {
  on_machine(() => {
    put("base/maps/dust", 1)
    put("odd/.wh.a", 1)
    put("keys/key", 1)
    make_private("keys/key")
    faulty =
      each("base absent", "base odd", "base keys", "base --history gone", "base --installs 5")
    refusal = run_command(faulty)
    expect refusal.exit_code == 2
    for path in ["nowhere", "maps"] { expect run_command("{faulty} --under {path}") == refusal }
  })
}

test "a bad marker is refused even if it's outside the folder of --under" with scenarios {
  on_machine(() => {
    put("base/maps/dust", 5)
    put("patch/etc/.wh..wh.plnk")
    expect run_command("base patch --under maps --unprivileged")
      == refused("patch/etc/.wh..wh.plnk: this marker doesn't name anything that it could hide")
  })
}
