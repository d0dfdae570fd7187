import system { FakeDisk }
import ./disks { hard_link, put, read_layers }

with Fs, Disk, FileInfo, FileControl = FakeDisk.new()

fn findings_in(names: Str, large: ByteCount = 0, under: Str = "/") -> Findings {
  stack = read_layers(names)
  folder = stack.find_folder(under) else panic("no layer has that folder")
  find_buried(stack, fates.follow(stack), FinalTree(stack), large, folder)
}

fn in_first_layer(path: Str, bytes: ByteCount, hidden_by: Int = 2) -> Buried {
  Buried { path, bytes, layer: 1, hidden_by }
}

test "a hidden folder is listed once, with all that's inside it, if it's large" {
  put("a/tmp/build/objects/one", 60)
  put("a/tmp/build/two", 40)
  put(each("b/tmp/.wh.build", "b/tmp/build/.wh..wh..opq", "b/tmp/build"))
  expect findings_in("a b", large: 100) == Findings {
    files: [in_first_layer("tmp/build/objects/one", 60), in_first_layer("tmp/build/two", 40)],
    folders: [in_first_layer("tmp/build", 100)],
  }

  expect findings_in("a b", large: 101).folders.is_empty()
}

test "a folder that's emptied piece by piece is hidden too, unless a byte is left in it" {
  for file in ["a/cache/one", "a/cache/two/inner"] { put(file, 50) }
  for file in ["b/cache/.wh.one", "c/cache/.wh.two", "d/cache/lock"] { put(file) }
  put(each("e/cache/new", "e/cache/partial/deep/new"), 1)
  expect findings_in(each("a b c", "a b c d")).folders
    == [in_first_layer("cache", 100, hidden_by: 3)]
  expect findings_in("a b c e").folders == [in_first_layer("cache/two", 50, hidden_by: 3)]
}

test "a folder is emptied even if only one of the things in it had any bytes" {
  put("a/cache/large", 50)
  put(each("a/cache/lock", "a/cache/lock/inner"))
  for file in ["b/cache/.wh.large", "b/cache/.wh.lock"] { put(file) }
  expect findings_in("a b").folders == [in_first_layer("cache", 50)]
}

test "a folder isn't emptied by losing its only file" {
  put("a/cache/large", 50)
  for file in ["a/cache/.wh.older", "b/cache/.wh.large"] { put(file) }
  expect findings_in("a b").folders.is_empty()
}

test "a folder whose files are only replaced isn't hidden" {
  for file in ["a/maps/one", "a/maps/two", "b/maps/one", "b/maps/two"] { put(file, 50) }
  expect findings_in("a b").folders.is_empty()
}

test "a name that's made again isn't gone, even if it's empty now" {
  for file in ["a/logs/one", "a/logs/two"] { put(file, 50) }
  for file in ["b/logs/.wh.one", "b/logs/.wh.two", "c/logs/two"] { put(file) }
  expect findings_in("a b c").folders.is_empty()
}

test "what's linked out of a hidden folder isn't buried with it" {
  put("a/build/server", 100)
  put("a/build/object", 5)
  hard_link("a/build/server", "a/server")
  hard_link("a/build/object", "a/build/object2")
  put("b/.wh.build")
  put("c/.wh.server")
  expect findings_in("a b") == Findings {
    files: [in_first_layer("build/object", 5)],
    folders: [in_first_layer("build", 5)],
  }

  expect findings_in("a b c").files[0] == in_first_layer("server", 100, hidden_by: 3)
}

test "however a folder around it is hidden, the one that's asked for is listed with its own bytes" {
  put("a/srv/game/maps/dust", 20)
  put("a/srv/game/server", 300)
  hiding =
    each(".wh.srv", "srv", ".wh..wh..opq", "srv/.wh.game", "srv/game/.wh.maps srv/game/.wh.server")
  for file in hiding.words() { put("b/{file}") }
  expect findings_in("a b", large: 20, under: "srv/game/maps") == Findings {
    files: [in_first_layer("srv/game/maps/dust", 20)],
    folders: [in_first_layer("srv/game/maps", 20)],
  }

  expect findings_in("a b", large: 21, under: "srv/game/maps").folders.is_empty()
}

test "a file with a name outside the folder is listed by its name inside, unless it's visible" {
  put("a/maps/dust", 100)
  hard_link("a/maps/dust", "a/kept")
  put("b/.wh.maps")
  put("c/.wh.kept")
  expect findings_in("a b", under: "maps") == Findings { files: [], folders: [] }
  expect findings_in("a b c", under: "maps") == Findings {
    files: [in_first_layer("maps/dust", 100)],
    folders: [in_first_layer("maps", 100)],
  }
}
