import file_details
import system { FakeDisk }
import ./disks { hard_link, open_layers, put, read_layers }
import ./path_table { root }

with Fs, Disk, FileInfo, FileControl = FakeDisk.new()

fn repeats_in(names: Str, under: Str = "/") -> Repeats {
  stack = read_layers(names, allows_private_files: true)
  folder = stack.paths.find(under) else panic("no layer has that path")
  find_repeats(stack, fates.follow(stack), open_layers(names), folder)
}

fn owned_by_root(layer: Int, mode: Str) -> Version { Version { layer, mode, user: 0, group: 0 } }

test "a file that's shipped again for a new mode is a repeat" {
  for file in ["a/bin/server", "b/readme", "c/bin/server"] { put(file, 100) }
  file_details.chmod("c/bin/server", 0o4755)
  expect repeats_in("a b c").found == [
    Repeat {
      path: "bin/server",
      bytes: 100,
      first: owned_by_root(1, "0644"),
      again: owned_by_root(3, "4755"),
    },
  ]
}

test "one different byte, in any chunk, means that it's no repeat" {
  size = 2 * chunk_size + 1
  for file in ["a/server", "b/server"] { put(file, size) }
  expect repeats_in("a b").found.size == 1
  io.open_to_write("b/server").write_at(each(0, chunk_size - 1, chunk_size, size - 1), "y")
  expect repeats_in("a b").found.is_empty()
}

test "a file that only starts with the same bytes is no repeat" {
  put("a/server", 100)
  put("b/server", each(99, 101))
  expect repeats_in("a b").found.is_empty()
}

test "a repeat with two names is listed once" {
  for layer in ["a", "b"] {
    put("{layer}/server", 100)
    hard_link("{layer}/server", "{layer}/server2")
  }

  expect repeats_in("a b").found.size == 1
}

test "a file that can't be read is reported, and the others are still compared" {
  for file in ["a/private", "a/server", "b/private", "b/server"] { put(file, 100) }
  file_details.chmod("b/private", 0)
  repeats = repeats_in("a b")
  expect repeats.found.map(repeat => repeat.path) == ["server"]
  expect repeats.unreadable.map(file => file.error)
    == [io.Error { path: "b/private", reason: :denied }]
}

test "files outside the folder, or in its place, are neither listed nor read" {
  for file in ["a/maps/dust", "b/maps", "c/maps", "a/maps2/dust", "b/maps2/dust"] { put(file, 100) }
  file_details.chmod("b/maps2/dust", each(0o644, 0))
  expect repeats_in("a b c", under: "maps") == Repeats {}
  expect Disk.read_at.calls.size == 0
}

test "a repeat with a name outside the folder is listed by its name inside" {
  for layer in ["a", "b"] {
    put("{layer}/maps/dust", 100)
    for name in ["first", "spare"] { hard_link("{layer}/maps/dust", "{layer}/{name}") }
  }

  expect repeats_in("a b", under: "maps").found.map(repeat => repeat.path) == ["maps/dust"]
}

test "a file that has grown since the scan is an error" {
  for file in ["a/server", "b/server"] { put(file, 100) }
  stack = read_layers("a b")
  put(each("a/server", "b/server"), 101)
  followed = fates.follow(stack)
  expect find_repeats(stack, followed, open_layers("a b"), root) fails io.Error {
    reason: :changed,
    ..,
  }
}

test "a copy that has become a symbolic link since the scan isn't followed" {
  for file in ["a/bin/server", "b/bin/server", "b/other/server"] { put(file, 100) }
  stack = read_layers("a b")
  if each(true, false) {
    io.remove("b/bin/server")
    file_details.make_symlink("../other/server", "b/bin/server")
  } else {
    io.remove_tree("b/bin")
    file_details.make_symlink("other", "b/bin")
  }

  followed = fates.follow(stack)
  expect find_repeats(stack, followed, open_layers("a b"), root) fails io.Error {
    reason: :link,
    ..,
  }
}

test "a file that's hard-linked into the next layer is a repeat, without being read" {
  put("a/engine", 100)
  hard_link("a/engine", "b/engine")
  expect repeats_in("a b").found.size == 1
  expect Disk.read_at.calls.size == 0
}

// Files that layers can link to. The first two have the same bytes.
type Stored = original | duplicate | edited

test "the reading grows with the files that differ, and not with the layers that share them" (
  linked: List<Stored>,
) {
  for file in Stored.all {
    io.save("./{file.name}", if file is :edited { "new" } else { "old" })
  }

  layers = List.filled_by(linked.size, at => "layer{at}")
  for at, file in linked { hard_link(file.name, "{layers[at]}/engine") }
  repeats = repeats_in(layers.join(" "))

  var repeated = List<Int>(), replaced = 0
  for at in 1..linked.size {
    if (linked[at] is :edited) == (linked[at - 1] is :edited) { repeated.push(at + 1) }
    if linked[at] != linked[at - 1] { replaced += 1 }
  }

  expect repeats.found.map(repeat => repeat.again.layer) == repeated
  expect Disk.read_at.calls.size == 2 * replaced
}
