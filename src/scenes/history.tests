// Plans from --history, and the options that go with it.
import server/scenarios { CommandResult, remove_file, run_command, write_file }
import ./machine { is_refused, make_private, on_machine, put, refused }
import ./samples { dependency_findings, with_dependencies }

test "a cleanup that always changes with its layer is priced by the history" with scenarios {
  with_dependencies(() => {
    write_file(
      "releases",
      "# name, then base deps clean\r\n1.0 b1 d1 c1\r\n1.1\tb1\td1\tc1\r\n\r\n  1.2  b1 d2 c2 \r\n"
        + "1.3 b1 d2 c2\r\n  # 1.4 was withdrawn\r\n1.5 b1 d2 c2",
    )
    stdout = dependency_findings + """
      Combine layers 2 to 3
        Expected bytes per update  18  ->  10
        Bytes in full              70  ->  40
        Keep a marker that removes /demo

      With that done
        Expected bytes per update   18  ->   10
        Bytes in full              174  ->  144

      """
    expect run_command("base deps clean --history releases --unprivileged")
      == CommandResult { stdout }
  })
}

test "an exact tie in a history goes to the smaller package" with scenarios {
  on_machine(() => {
    put("one/map", 30)
    put("two/map", 30, fill: 'y')
    write_file("releases", "r1 x y\nr2 y y\nr3 y x\nr4 y x\n")
    stdout = """
      Layer  Bytes  Visible  Buried  Folder
          1     30        0      30  one
          2     30       30       0  two
        All     60       30      30

      Buried files
        Bytes  Layer  Hidden by  Path
           30      1          2  /map

      Combine layers 1 to 2
        Expected bytes per update  20  ->  20
        Bytes in full              60  ->  30

      With that done
        Expected bytes per update  20  ->  20
        Bytes in full              60  ->  30

      """
    expect run_command("one two --history releases --unprivileged") == CommandResult { stdout }
  })
}

test "--behind may reach past the history, and half a byte is rounded up" with scenarios {
  on_machine(() => {
    put("one/map", 90)
    put("one/old", 10)
    put("two/.wh.old")
    put("two/cfg", 4)
    write_file("releases", "r1 x 1\nr2 x 2\nr3 x 3\n")

    stdout = """
      Layer  Bytes  Visible  Buried  Folder
          1    100       90      10  one
          2      4        4       0  two
        All    104       94      10

      Buried files
        Bytes  Layer  Hidden by  Path
           10      1          2  /old

      No layers are worth combining. An update is expected to download 17 bytes.

      """
    expect run_command(
      "one two --history releases --behind 0,0,0,100 --installs 12.5 --unprivileged"
    ) == CommandResult { stdout }
  })
}

test "invisible characters in a history aren't changes" with scenarios {
  on_machine(() => {
    put("base/engine", 100)
    put("patch/cfg", 10)
    (history, bytes) = each(
      ("r1 1 1\r\nr2 1 1\r", 0),
      ("\u{feff}# base patch\nr1 1 1\n\u{feff}# base patch\nr2 1 1\n", 0),
      (
        "\u{feff}# base patch\r\nr1 1 1\r\r\n\u{feff}# base patch\nr2 1 1\n\u{feff}\nr3 1 2\r\n\r",
        5,
      ),
    )
    write_file("releases", history)
    stdout = """
      Layer  Bytes  Visible  Buried  Folder
          1    100      100       0  base
          2     10       10       0  patch
        All    110      110       0

      No layers are worth combining. An update is expected to download {bytes} bytes.

      """
    expect run_command("base patch --history releases --unprivileged") == CommandResult { stdout }
  })
}

test "the releases that would have been larger come by their growth, and then by age"
    with scenarios {
  on_machine(() => {
    put("build/server", 20)
    put("build/obj", 90)
    put("strip/.wh.obj")
    put("strip/tool", 6)
    put("maps/zip", 60)
    put("maps/map", 10)
    put("config/.wh.zip")
    put("config/cfg", 2)
    write_file(
      "releases",
      "1.8 1 1 1 1\n1.9 1 1 1 2\n1.10 2 2 1 2\n1.11 2 3 1 2\n1.12 2 3 2 3\n1.13 2 3 2 4\n",
    )

    stdout = """
      Layer  Bytes  Visible  Buried  Folder
          1    110       20      90  build
          2      6        6       0  strip
          3     70       10      60  maps
          4      2        2       0  config
        All    188       38     150

      Buried files
        Bytes  Layer  Hidden by  Path
           90      1          2  /obj
           60      3          4  /zip

      Combine layers 1 to 2
        Expected bytes per update   24  ->  10
        Bytes in full              116  ->  26

      Combine layers 3 to 4
        Expected bytes per update  15  ->   7
        Bytes in full              72  ->  12

      With that done
        Expected bytes per update   40  ->  18
        Bytes in full              188  ->  38

      Releases that would have been larger
        Before  After  Release
             6     26  1.11
             2     12  1.9
        and 1 more

      """
    expect run_command("build strip maps config --history releases --top 2 --unprivileged")
      == CommandResult { stdout }
  })
}

test "JSON ends with each release's download from the one before, whatever --behind says"
    with scenarios {
  with_dependencies(() => {
    write_file("releases", "a 1 1 1\nb 1 2 2\nc 1 1 1\nd 1 1 3\n")
    stdout = `{"layers":[{"layer":1,"folder":"base","bytes":104,"visible":100,"buried":4},`
      + `{"layer":2,"folder":"deps","bytes":70,"visible":40,"buried":30},`
      + `{"layer":3,"folder":"clean","bytes":0,"visible":0,"buried":0}],`
      + `"repeated_files":[],"not_compared":[],"hidden_folders":[],`
      + `"buried_files":[{"path":"cache/deb","bytes":30,"layer":2,"hidden_by":3},`
      + `{"path":"demo","bytes":4,"layer":1,"hidden_by":3}],`
      + `"proposal":{"before":{"bytes":174,"expected_bytes":42},`
      + `"after":{"bytes":144,"expected_bytes":33},"combinations":[{"first":2,"last":3,`
      + `"before":{"bytes":70,"expected_bytes":42},"after":{"bytes":40,"expected_bytes":33},`
      + `"removals":["demo"],"opaque_folders":[],`
      + `"entries":[{"path":"","layer":3},{"path":"lib","layer":2}]}],`
      + `"releases":[{"release":"b","before":70,"after":40},{"release":"c","before":70,"after":40},`
      + `{"release":"d","before":0,"after":40}]}}`
      + "\n"
    expect run_command("base deps clean --history releases --behind 50,30,20 --json --unprivileged")
      == CommandResult { stdout }
  })
}

test "a release's name is made safe for a terminal, and is kept as it is in JSON" with scenarios {
  with_dependencies(() => {
    write_file("releases", "a 1 1 1\n\u{1b}[2J\u{8}\u{200e}é 1 1 2\n")
    planned = "base deps clean --history releases --installs 90"
    expect run_command(planned).stdout.ends_with("       0     40  \u{fffd}[2J\u{fffd}\u{fffd}é\n")
    expect run_command("{planned} --json").stdout.contains(`"release":"\u001b[2J\b` + "\u{200e}é\"")
  })
}

test "--history rules out --rebuilt, and --behind needs it and has to add up to 100"
    with scenarios {
  with_dependencies(() => {
    write_file("releases", "1.0 1 1 1\n1.1 1 2 2\n")
    planned = "base deps clean --history releases"
    expect run_command("{planned} --behind 33.33,0,66.67").exit_code == 0
    expect is_refused("{planned} --rebuilt 1,2,3", "--history or --rebuilt")
    for shares in ["70,20", "70,30.01", "0", "100,100", "100,", "110,-10", "99.999,0.001", "all"] {
      expect is_refused("{planned} --behind {shares} --unprivileged", "--behind")
    }

    expect is_refused("base --behind 100", "--behind needs --history")
    expect is_refused("base --behind 100 --rebuilt 1", "--behind needs --history")
  })
}

test "a history that can't be used is refused by its name, before any other fault" with scenarios {
  with_dependencies(() => {
    write_file("releases", "# name base deps clean\n1.0 1 1 1\n\n1.1 1 2\n1.2 1 2 2\n")
    write_file("short", "1.0 1 1 1\n")
    write_file("latin", concat(["1.0 1 1 1\n1.1 1 2 2\n# caf", [u8(0xe9)]]))
    write_file("private", "1.0 1 1 1\n1.1 1 2 2\n")
    make_private("private")
    remove_file("/proc/self/status")
    layers = each("base deps clean --unprivileged", "base deps absent")
    expect run_command("{layers} --history releases")
      == refused("releases: line 4: expected 4 words, a name and one for each layer, but found 3")
    expect run_command("{layers} --history short")
      == refused("short: it has fewer than two releases")
    expect run_command("{layers} --history latin") == refused("latin: it isn't UTF-8 text")
    expect run_command("{layers} --history private") == refused("private: access is denied")
    expect run_command("{layers} --history gone") == refused("gone: no such file or folder")
    expect run_command("{layers} --history base") == refused("base: it's a folder")
  })
}

test "a history that's too short is reported ahead of a missing layer and a bad --under"
    with scenarios {
  on_machine(() => {
    put("base/old", 5)
    write_file("releases", "1.0 a b\n# 1.1 a c\n")
    expect run_command("base absent --history releases --under nowhere --unprivileged")
      == refused("releases: it has fewer than two releases")
  })
}
