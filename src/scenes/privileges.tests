// Surveys that can't see every attribute, and --unprivileged.
import server/scenarios { remove_file, run_command }
import /src/privileges
import ./machine { make_private, on_disk, on_machine, put, refused }

test "while trusted. attributes are hidden, a survey needs --unprivileged, whatever the layers hold"
    with scenarios {
  on_machine(() => {
    put("base/a", 1)
    put("odd/.wh.a", 1)
    whole = run_command("base")
    on_disk(:fail_next_attribute(:missing))
    expect whole.exit_code == 0 and run_command("base --unprivileged") == whole
    help = run_command("--help")
    expect help.exit_code == 0 and help.stdout.contains("--unprivileged")

    message = "Linux hides trusted. attributes from this process. Run the survey with root's full "
      + "privileges, or give --unprivileged if nothing that it can't see is an overlayfs attribute."
    expect run_command(each("base", "base --json", "odd", "absent")) == refused(message)
  })
}

test "a survey needs --unprivileged if it can't tell whether trusted. attributes are hidden"
    with scenarios {
  on_machine(() => {
    put("base/a", 1)
    whole = run_command("base")
    if each(true, false) {
      remove_file("/proc/self/status")
    } else {
      on_disk(:fail_next_attribute(each(:denied, :invalid, :other)))
    }

    expect whole.exit_code == 0 and run_command("base --unprivileged") == whole
    expect run_command("base") == refused(privileges.Lack.unknown.message())
  })
}

test "a private file needs --unprivileged, even if it's empty or a marker" with scenarios {
  on_machine(() => {
    put("a/old", 1)
    put("b/key", 2)
    put("b/empty")
    put("b/.wh.old")

    whole = run_command("a b")
    name = each("key", "empty", ".wh.old")
    make_private("b/{name}")
    result = run_command("a b")
    expect result.exit_code == 2 and result.stdout == ""
    expect result.stderr.starts_with("buried: b/{name}: its attributes can't be read. ")
    expect result.stderr.contains("--unprivileged")
    expect whole.exit_code == 0 and run_command("a b --unprivileged") == whole
  })
}

test "a private folder is an error that --unprivileged doesn't lift" with scenarios {
  on_machine(() => {
    put("a/keys/key", 2)
    make_private("a/keys")
    expect run_command(each("a", "a --unprivileged")) == refused("a/keys: access is denied")
  })
}

test "--unprivileged doesn't excuse a bad marker or a missing layer" with scenarios {
  on_machine(() => {
    put("base/old", 5)
    put("patch/.wh.old", 1)
    expect run_command("--unprivileged base patch")
      == refused("patch/.wh.old: a marker has to be an empty file")
    expect run_command("--unprivileged base absent") == refused("absent: no such file or folder")
  })
}
