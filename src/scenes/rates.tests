// Plans from --rebuilt, and --installs.
import server/scenarios { CommandResult, run_command }
import ./machine { is_refused, on_machine, put }
import ./samples { dependency_findings, with_dependencies }

fn with_build_and_cleanup(scene: fn()) {
  on_machine(() => {
    put("base/engine", 1000)
    put("base/demo")
    put("base/maps/desert")
    put("build/objects/a", 1000)
    put("build/server", 10)
    put("build/.wh.maps")
    put("clean/.wh.objects")
    put("clean/.wh.demo")
    put("clean/maps/arctic")
    scene()
  })
}

test "the proposal names the layers, the saving and the markers to keep" with scenarios {
  with_build_and_cleanup(() => {
    expect run_command("base build clean --rebuilt 1,50,50").stdout.ends_with("""
      Combine layers 2 to 3
        Expected bytes per update    505  ->   8
        Bytes in full              1,010  ->  10
        Keep a marker that removes /demo
        Keep a marker that makes /maps opaque

      With that done
        Expected bytes per update    515  ->     18
        Bytes in full              2,010  ->  1,010

      """)
  })
}

test "a cleanup that's always rebuilt isn't worth tying to a build that never is" with scenarios {
  with_build_and_cleanup(() => {
    expect run_command("base build clean --rebuilt 1.5,0,100").stdout
      .ends_with("No layers are worth combining. An update is expected to download 15 bytes.\n")
  })
}

test "JSON says where each entry of a combined layer comes from" with scenarios {
  with_build_and_cleanup(() => {
    expect run_command("base build clean --rebuilt 1,50,50 --json").stdout.ends_with(
      `"removals":["demo"],"opaque_folders":["maps"],"entries":[{"path":"","layer":3},`
        + `{"path":"maps","layer":3},{"path":"maps/arctic","layer":3},{"path":"server","layer":2}]}]}}`
        + "\n"
    )
  })
}

test "a folder that's removed and made again needs an opaque marker once it's combined"
    with scenarios {
  on_machine(() => {
    put("base/engine", 100)
    put("base/maps/desert", 20)
    put("wipe/.wh.maps")
    put("wipe/tmp/obj", 30)
    put("remake/maps/arctic", 8)
    put("remake/.wh.tmp")

    stdout = """
      Layer  Bytes  Visible  Buried  Folder
          1    120      100      20  base
          2     30        0      30  wipe
          3      8        8       0  remake
        All    158      108      50

      Buried files
        Bytes  Layer  Hidden by  Path
           30      2          3  /tmp/obj
           20      1          2  /maps/desert

      Combine layers 2 to 3
        Expected bytes per update  19  ->  6
        Bytes in full              38  ->  8
        Keep a marker that makes /maps opaque

      With that done
        Expected bytes per update   19  ->    6
        Bytes in full              158  ->  128

      """
    expect run_command("base wipe remake --rebuilt 0,50,50 --unprivileged")
      == CommandResult { stdout }
  })
}

test "a combined layer that hides all the lower ones has its top folder in opaque_folders"
    with scenarios {
  on_machine(() => {
    put("base/old", 10)
    put("wipe/.wh..wh..opq")
    put("wipe/tmp", 200)
    put("last/.wh.tmp")
    put("last/new", 100)

    stdout = `{"layers":[{"layer":1,"folder":"base","bytes":10,"visible":0,"buried":10},`
      + `{"layer":2,"folder":"wipe","bytes":200,"visible":0,"buried":200},`
      + `{"layer":3,"folder":"last","bytes":100,"visible":100,"buried":0}],`
      + `"repeated_files":[],"not_compared":[],"hidden_folders":[],`
      + `"buried_files":[{"path":"tmp","bytes":200,"layer":2,"hidden_by":3},`
      + `{"path":"old","bytes":10,"layer":1,"hidden_by":2}],`
      + `"proposal":{"before":{"bytes":310,"expected_bytes":35},`
      + `"after":{"bytes":110,"expected_bytes":24},`
      + `"combinations":[{"first":2,"last":3,"before":{"bytes":300,"expected_bytes":30},`
      + `"after":{"bytes":100,"expected_bytes":19},"removals":[],"opaque_folders":[""],`
      + `"entries":[{"path":"","layer":3},{"path":"new","layer":3}]}]}}`
      + "\n"
    expect run_command("base wipe last --rebuilt 50,10,10 --json --unprivileged")
      == CommandResult { stdout }
  })
}

test "if no layer is ever rebuilt, the smaller package wins, but no layer is added for nothing"
    with scenarios {
  on_machine(() => {
    put("a/old", 10)
    put("b/.wh.old")
    put("b/new", 4)
    put("c/cfg", 2)

    stdout = """
      Layer  Bytes  Visible  Buried  Folder
          1     10        0      10  a
          2      4        4       0  b
          3      2        2       0  c
        All     16        6      10

      Buried files
        Bytes  Layer  Hidden by  Path
           10      1          2  /old

      Combine layers 1 to 2
        Expected bytes per update   0  ->  0
        Bytes in full              14  ->  4

      With that done
        Expected bytes per update   0  ->  0
        Bytes in full              16  ->  6

      """
    expect run_command("a b c --rebuilt 0,0,0 --unprivileged") == CommandResult { stdout }
  })
}

test "every expected figure includes first installs" with scenarios {
  with_dependencies(() => {
    stdout = dependency_findings + """
      Combine layers 2 to 3
        Expected bytes per update  20  ->  14
        Bytes in full              70  ->  40
        Keep a marker that removes /demo

      With that done
        Expected bytes per update   40  ->   35
        Bytes in full              174  ->  144

      """
    expect run_command("base deps clean --rebuilt 0,10,10 --installs 20 --unprivileged")
      == CommandResult { stdout }
  })
}

test "--rebuilt needs one valid percentage for each layer" with scenarios {
  with_build_and_cleanup(() => {
    for rates in ["1", "1,2,3", "1,", "1,100.01", "1,-1", "1,0.001", "1,often"] {
      result = run_command("base build --rebuilt {rates}")
      expect result.exit_code == 2 and result.stdout == "" and result.stderr.contains("--rebuilt")
    }
  })
}

test "--installs needs one valid percentage, and a way to price the updates" with scenarios {
  with_dependencies(() => {
    for share in ["100.01", "-1", "0.001", "5,5", "few"] {
      expect is_refused("base --rebuilt 1 --installs {share}", "--installs")
    }

    for share in ["0", "5"] { expect is_refused("base --installs {share}", "--installs") }
  })
}
