// Whole files that are repeated, and those that can't be compared.
import server/scenarios { CommandResult, run_command }
import ./machine { make_private, on_machine, put }

test "a file is compared with the nearest one below it, even a removed one, unless it's empty"
    with scenarios {
  on_machine(() => {
    put("a/f", 4)
    put("b/.wh.f")
    put("c/f", 4)
    put("a/g", 6)
    put("b/g", 6, fill: 'y')
    put("c/g", 6)
    put("a/lock")
    put("c/lock")

    stdout = """
      Layer  Bytes  Visible  Buried  Folder
          1     10        0      10  a
          2      6        0       6  b
          3     10       10       0  c
        All     26       10      16

      Whole files repeated (4 bytes)
        Bytes  Layer  Again in  Change               Path
            4      1         3  same mode and owner  /f

      Buried files
        Bytes  Layer  Hidden by  Path
            6      1          2  /g
            6      2          3  /g
            4      1          2  /f

      To see which layers are worth combining, give --history or --rebuilt.

      """
    expect run_command("a b c --unprivileged") == CommandResult { stdout }
  })
}

test "a repeat that can't be checked gives a warning and exit code 1, after the report"
    with scenarios {
  on_machine(() => {
    put("a/key", 2)
    put("b/key", 2)
    expect run_command("a b").stdout.contains("""
      Whole files repeated (2 bytes)
        Bytes  Layer  Again in  Change               Path
            2      1         2  same mode and owner  /key
      """)
    make_private("b/key")
    result = run_command("a b --unprivileged")
    expect result.exit_code == 1 and not result.stdout.contains("repeated")
    expect result.stderr == "buried: not checked for a repeat: b/key: access is denied\n"
  })
}

// Two layers have a file of this name, and the second can't be read.
fn survey_unreadable(name: Str) -> CommandResult {
  for layer in ["base", "patch"] { put("{layer}/{name}", 3) }
  make_private("patch/{name}")
  run_command("base patch --unprivileged --json")
}

test "not_compared has a name as JSON spells it, and standard error has it escaped" with scenarios {
  on_machine(() => {
    (name, in_json, escaped) =
      each(("caf\u{10fee9}", "caf\u{10fee9}", `caf\x{e9}`), ("a\nb", `a\nb`, `a\u{a}b`))
    result = survey_unreadable(name)
    expect result.exit_code == 1
    expect result.stderr == "buried: not checked for a repeat: patch/{escaped}: access is denied\n"
    expect result.stdout.contains(`"not_compared":["patch/` + in_json + `: access is denied"]`)
  })
}
