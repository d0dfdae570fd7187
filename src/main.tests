// The errors and exit codes that any survey can meet. scenes/ has a file for each other subject.
import server/scenarios { main_host, run_command, start_command, write_file }
import ./scenes/machine { on_machine, put, refused }

test "a layer that's missing, or isn't a folder, is an error" with scenarios {
  on_machine(() => {
    put("base/a", 1)
    expect run_command("base gone") == refused("gone: no such file or folder")
    expect run_command("base/a") == refused("base/a: it isn't a folder")
    expect run_command("").exit_code == 2
  })
}

test "a marker that makes no sense is an error" with scenarios {
  on_machine(() => {
    put("full/.wh.a", 1)
    put("folder/.wh.a/b")
    put("dots/.wh...")

    expect run_command("full") == refused("full/.wh.a: a marker has to be an empty file")
    expect run_command("folder") == refused("folder/.wh.a: a marker has to be an empty file")
    expect run_command("dots")
      == refused("dots/.wh...: this marker doesn't name anything that it could hide")
  })
}

test "whatever the disk does, the report is right or missing, and the exit code says which"
    with scenarios {
  on_machine(() => {
    write_file("a/bin/server", "123")
    put("a/old", 2)
    write_file("b/bin/server", "124")
    put("b/.wh.old")

    whole = run_command("a b --rebuilt 50,50")
    expect whole.exit_code == 0 and not whole.stdout.contains("repeated")
    var errors = 0, warnings = 0
    for calls_that_work in 0..100 {
      main_host().edit_disk(disk => disk.failing_calls = [calls_that_work])
      result = run_command("a b --rebuilt 50,50")
      if result.exit_code == 2 {
        expect result.stdout == "" and result.stderr.starts_with("buried: ")
        errors += 1
      } else if result.exit_code == 1 {
        expect result.stdout == whole.stdout and result.stderr.contains("not checked for a repeat")
        warnings += 1
      } else {
        expect result == whole
      }
    }

    // The last run made too few calls to meet its fault, so each one has been tried.
    main_host().edit_disk(disk => { expect not disk.failing_calls.is_empty() })
    expect errors > 0 and warnings > 0
  })
}

test "a reader that goes away ends the tool with 141" with scenarios {
  on_machine(() => {
    put("base/a", 1)
    process = start_command("base")
    process.close_output()
    expect process.wait_for_exit(1m) == 141
  })
}
