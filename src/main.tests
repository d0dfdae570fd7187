// These tests run the real main on a simulated machine.
import server/scenarios { CommandResult, run_command, start_command }

fn with_files(files: [(Str, [u8])], scene: fn()) {
  scenarios.run(main, autostart: false, files: files, scene)
}

fn refused(message: Str) -> CommandResult {
  CommandResult { exit_code: 2, stderr: "buried: {message}\n" }
}

test "each layer's bytes are divided into visible and buried" with scenarios {
  files: List<(Str, [u8])> = [
    ("base/a", "12345"),
    ("base/b", "123"),
    ("patch/.wh.a", ""),
    ("patch/c", "1"),
  ]
  with_files(files, () => {
    expect run_command("base patch").stdout.starts_with("""
      Layer  Bytes  Visible  Buried  Folder
          1      8        3       5  base
          2      1        1       0  patch
        All      9        4       5

      """)
  })
}

test "a layer that's missing, or isn't a folder, is an error" with scenarios {
  with_files([("base/a", "1")], () => {
    expect run_command("base gone") == refused("gone: no such file or folder")
    expect run_command("base/a") == refused("base/a: it isn't a folder")
    expect run_command("").exit_code == 2
  })
}

test "a marker that makes no sense is an error" with scenarios {
  with_files([("full/.wh.a", "1"), ("folder/.wh.a/b", ""), ("dots/.wh...", "")], () => {
    expect run_command("full") == refused("full/.wh.a: a marker has to be an empty file")
    expect run_command("folder") == refused("folder/.wh.a: a marker has to be an empty file")
    expect run_command("dots")
      == refused("dots/.wh...: this marker doesn't name anything that it could hide")
  })
}

test "a reader that goes away ends the tool with 141" with scenarios {
  with_files([("base/a", "1")], () => {
    process = start_command("base")
    process.close_output()
    expect process.wait_for_exit(1m) == 141
  })
}
