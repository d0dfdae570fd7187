// Layers that another program changes while they're surveyed.
import sim
import server/scenarios { main_host, remove_file, run_command }
import ./machine { on_disk, on_machine, put, refused }

// Makes `change` just before one of the survey's file operations, and tries each of the first
// `operations`, which have to be all of them. An error has to start with one of `errors`.
fn expect_real_report(
  arguments: Str,
  operations: Int,
  errors: [Text] = [""],
  change: concurrent fn(),
) {
  before = run_command(arguments)
  expect before.exit_code == 0
  operation = each(1..=operations)
  (during, changed) =
    sim.pause_at_file_operation(operation, 1m, () => run_command(arguments), _ => change())

  if operation == operations { expect changed is none }
  if changed is none {
    expect during == before
  } else if during.exit_code == 2 {
    expect during.stdout == "" and during.stderr.lines().size == 1
    expect errors.any(start => during.stderr.starts_with("buried: {start}"))
  } else {
    expect during == before or during == run_command(arguments)
  }
}

// Moves a file or a folder, as another program might. It replaces a file or an empty folder.
fn move(from: Str, to: Str) {
  here: Path = "."
  (some(old_path), some(new_path)) = (here.inside(from), here.inside(to)) else panic("a bad path")
  on_disk(:move(old_path, new_path))
}

fn remove_folder(path: Str) {
  _ = main_host().edit_disk(disk => disk.folders.swap_remove(path))
}

test "a folder that's renamed or moved during a survey isn't lost" with scenarios {
  on_machine(() => {
    put("base/demo", 5)
    put("patch/.wh.demo")
    put("patch/assets/1")
    put("patch/maps/dust", 7)
    put("patch/readme", 9)
    put("patch/sounds/1")

    to = each("maps2", "assets/maps", "sounds/maps")
    expect_real_report("base patch --rebuilt 100,100 --json", 120, () => {
      move("patch/maps", "patch/{to}")
    })
  })
}

test "a layer that's deleted during a survey doesn't get a row of 0" with scenarios {
  on_machine(() => {
    put("base/demo", 5)
    put("patch/readme", 3)
    expect_real_report("base patch", 60, () => {
      remove_file("patch/readme")
      remove_folder("patch")
    })
  })
}

test "a file that's replaced during a survey isn't called a repeat with its old mode"
    with scenarios {
  on_machine(() => {
    put("a/f", 4, fill: 'A')
    put("b/f", 4, fill: 'B')
    put("new", 4, fill: 'A')
    on_disk(:set_mode("new", 0o700))
    expect_real_report("a b", 60, () => move("new", "b/f"))
  })
}

test "a file that's cut short while it's compared is an error, since its size is out of date"
    with scenarios {
  on_machine(() => {
    put("a/key", 2)
    put("b/key", 2)
    on_disk(:end_next_read)
    expect run_command("a b") == refused("a/key: it has changed since it was read")
  })
}

type Meddling = cut | grown | removed | made_folder | made_link | folder_made_file

// Changes bin/server in `layer`, as another program might.
fn meddle(layer: Str, how: Meddling) {
  file = "{layer}/bin/server"
  if how is not :cut | :grown { remove_file(file) }
  match how {
    :cut => put(file, 1)
    :grown => put(file, 4)
    :removed => {}
    :made_folder => put("{file}/inner")
    :made_link => on_disk(:symlink("elsewhere", "./{layer}/bin/server"))
    :folder_made_file => {
      remove_folder("{layer}/bin")
      put("{layer}/bin")
    }
  }
}

test "whenever a file changes, there's an error, or the whole report of a state that was real"
    with scenarios {
  on_machine(() => {
    put("a/bin/server", 3)
    put("b/bin/server", 3)
    layer = each("a", "b")
    how = each(Meddling.all)
    var errors: List<Text> = ["{layer}/bin"]

    // The second walk names just the layer if it finds fewer entries, or a changed top folder.
    if how is :removed | :folder_made_file {
      errors.push("{layer}: it has changed since it was read\n")
    }

    expect_real_report("a b", 90, errors, () => meddle(layer, how))
  })
}

// Changes to the layers live/a and live/b, each of which takes one rename.
fn one_step_changes() -> List<(Text, Text)> {
  files: List<Text> = ["a/cfg", "a/maps/dust", "b/.wh.old", "b/cfg", "b/maps/dust"]
  folders: List<Text> = ["a", "a/maps", "b", "b/maps"]
  var changes = List<(Text, Text)>()
  for path in files + folders {
    changes.push(("live/{path}", "removed"))

    // These new names come before and after all the others in a folder.
    for folder in folders.filter(folder => not "{folder}/".starts_with("{path}/")) {
      for name in ["!", "~"] { changes.push(("live/{path}", "live/{folder}/{name}")) }
    }
  }

  for file in files {
    for other in files.filter(other => other != file) {
      changes.push(("live/{other}", "live/{file}"))
    }

    for spare in ["next/a/old", "next/b/cfg", "link"] { changes.push((spare, "live/{file}")) }
  }

  changes
}

fn with_live_layers(scene: fn()) {
  on_machine(() => {
    put("live/a/cfg", 4, fill: 'A')
    put("live/a/maps/dust", 2)
    put("live/b/.wh.old")
    put("live/b/cfg", 4, fill: 'B')
    put("live/b/maps/dust", 2)
    put("next/a/old")
    put("next/b/cfg", 4, fill: 'A')
    on_disk(:set_mode("next/b/cfg", 0o700))
    on_disk(:symlink("cfg", "link"))
    scene()
  })
}

const live_survey = "live/a live/b --rebuilt 100,100 --json"

test "whatever is renamed, moved, removed or replaced, and whenever, no report is of unreal layers"
    with scenarios {
  set_time_limit(120s)
  with_live_layers(() => {
    (from, to) = each(one_step_changes())
    expect_real_report(live_survey, 100, () => move(from, to))
  })
}

test "no report is of unreal layers if anything in or around them is exchanged for another"
    with scenarios {
  with_live_layers(() => {
    path = each("live", "live/a", "live/a/cfg", "live/a/maps", "live/b", "live/b/maps")
    spare = each("next", "next/b/cfg")
    expect_real_report(live_survey, 100, () => {
      move(path, "removed")
      move(spare, path)
    })
  })
}
