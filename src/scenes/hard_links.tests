// Files that have several names, by hard links or because layers overlap.
import server/scenarios { CommandResult, run_command, write_file }
import ./machine { on_disk, on_machine, put }

test "a hard link across layers saves nothing, but one within a layer does" with scenarios {
  on_machine(() => {
    put("base/eu.cfg", 1000)
    put("patch/empty")
    on_disk(:hard_link("base/eu.cfg", "patch/us.cfg"))
    expect run_command("base patch --rebuilt 100,100").stdout
      .ends_with("No layers are worth combining. An update is expected to download 2,000 bytes.\n")

    put("base/old", 10)
    put("patch/.wh.old")
    on_disk(:hard_link("base/eu.cfg", "base/uk.cfg"))
    expect run_command("base patch --rebuilt 100,100").stdout.contains("""
      Combine layers 1 to 2
        Expected bytes per update  2,010  ->  2,000
        Bytes in full              2,010  ->  2,000
      """)
  })
}

test "a file that's linked over itself is shipped once by a combined layer" with scenarios {
  on_machine(() => {
    put("a/f", 6)
    put("b/empty")
    on_disk(:hard_link("a/f", "b/f"))
    expect run_command("a b --rebuilt 100,100").stdout.contains("""
      Combine layers 1 to 2
        Expected bytes per update  12  ->  6
      """)
  })
}

test "a plan from rates prices a file twice if two overlapping layers ship it" with scenarios {
  on_machine(() => {
    put("base/eu/cfg", 40)
    stdout = """
      Layer  Bytes  Visible  Buried  Folder
          1     40       40       0  base
          2     40       40       0  base/eu
        All     80       80       0

      No layers are worth combining. An update is expected to download 80 bytes.

      """
    expect run_command("base base/eu --rebuilt 100,100 --unprivileged") == CommandResult { stdout }
  })
}

test "a plan from a history prices a file twice if two overlapping layers ship it" with scenarios {
  on_machine(() => {
    put("base/eu/cfg", 40)
    put("base/old", 10)
    put("base/eu/.wh.old")
    write_file("releases", "r1 1 1\nr2 2 2\nr3 2 2\n")

    stdout = """
      Layer  Bytes  Visible  Buried  Folder
          1     50       40      10  base
          2     40       40       0  base/eu
        All     90       80      10

      Buried files
        Bytes  Layer  Hidden by  Path
           10      1          2  /old

      Combine layers 1 to 2
        Expected bytes per update  45  ->  40
        Bytes in full              90  ->  80

      With that done
        Expected bytes per update  45  ->  40
        Bytes in full              90  ->  80

      """
    expect run_command("base base/eu --history releases --unprivileged") == CommandResult { stdout }
  })
}

test "with --under, a hard link outside the folder keeps a file visible" with scenarios {
  on_machine(() => {
    put("base/build/server", 50)
    put("base/srv/empty")
    put("clean/.wh.build")
    on_disk(:hard_link("base/build/server", "base/srv/server"))
    stdout = """
      Under /build
      Layer  Bytes  Visible  Buried  Folder
          1     50       50       0  base
          2      0        0       0  clean
        All     50       50       0

      To see which layers are worth combining, give --history or --rebuilt.

      """
    expect run_command("base clean --under build --large 0") == CommandResult { stdout }
  })
}

test "with --under, a layer that's inside another keeps a file visible" with scenarios {
  on_machine(() => {
    put("base/build/server", 50)
    put("clean/.wh.build")
    stdout = """
      Under /build
      Layer  Bytes  Visible  Buried  Folder
          1     50       50       0  base
          2      0        0       0  base/build
          3      0        0       0  clean
        All     50       50       0

      To see which layers are worth combining, give --history or --rebuilt.

      """
    expect run_command("base base/build clean --under build --large 0 --unprivileged")
      == CommandResult { stdout }
  })
}
