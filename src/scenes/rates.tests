// Plans from --rebuilt, and --installs.
import server/scenarios { CommandResult, run_command }
import ./machine { is_refused, on_machine, put }
import ./samples { dependency_findings, with_dependencies }

fn with_build_and_cleanup(scene: fn()) {
  on_machine(() => {
    put("base/engine", 1000)
    put("base/demo")
    put("base/maps/desert")
    put("build/objects/a", 1000)
    put("build/server", 10)
    put("build/.wh.maps")
    put("clean/.wh.objects")
    put("clean/.wh.demo")
    put("clean/maps/arctic")
    scene()
  })
}

test "the proposal names the layers, the saving and the markers to keep" with scenarios {
  with_build_and_cleanup(() => {
    expect run_command("base build clean --rebuilt 1,50,50").stdout.ends_with("""
      Combine layers 2 to 3
        Expected bytes per update    505  ->   8
        Bytes in full              1,010  ->  10
        Keep a marker that removes /demo
        Keep a marker that makes /maps opaque

      With that done
        Expected bytes per update    515  ->     18
        Bytes in full              2,010  ->  1,010

      """)
  })
}

test "a cleanup that's always rebuilt isn't worth tying to a build that never is" with scenarios {
  with_build_and_cleanup(() => {
    expect run_command("base build clean --rebuilt 1.5,0,100").stdout
      .ends_with("No layers are worth combining. An update is expected to download 15 bytes.\n")
  })
}

test "JSON says where each entry of a combined layer comes from" with scenarios {
  with_build_and_cleanup(() => {
    expect run_command("base build clean --rebuilt 1,50,50 --json").stdout.ends_with(
      `"removals":["demo"],"opaque_folders":["maps"],"entries":[{"path":"","layer":3},`
        + `{"path":"maps","layer":3},{"path":"maps/arctic","layer":3},{"path":"server","layer":2}]}]}}`
        + "\n"
    )
  })
}

test "every expected figure includes first installs" with scenarios {
  with_dependencies(() => {
    stdout = dependency_findings + """
      Combine layers 2 to 3
        Expected bytes per update  20  ->  14
        Bytes in full              70  ->  40
        Keep a marker that removes /demo

      With that done
        Expected bytes per update   40  ->   35
        Bytes in full              174  ->  144

      """
    expect run_command("base deps clean --rebuilt 0,10,10 --installs 20 --unprivileged")
      == CommandResult { stdout }
  })
}

test "--rebuilt needs one valid percentage for each layer" with scenarios {
  with_build_and_cleanup(() => {
    for rates in ["1", "1,2,3", "1,", "1,100.01", "1,-1", "1,0.001", "1,often"] {
      result = run_command("base build --rebuilt {rates}")
      expect result.exit_code == 2 and result.stdout == "" and result.stderr.contains("--rebuilt")
    }
  })
}

test "--installs needs one valid percentage, and a way to price the updates" with scenarios {
  with_dependencies(() => {
    for share in ["100.01", "-1", "0.001", "5,5", "few"] {
      expect is_refused("base --rebuilt 1 --installs {share}", "--installs")
    }

    for share in ["0", "5"] { expect is_refused("base --installs {share}", "--installs") }
  })
}
