import system { FakeDisk }
import ./disks { hard_link, put, read_layers }

with Fs, Disk, FileInfo, FileControl = FakeDisk.new()

fn findings_in(names: Str, large: ByteCount = 0) -> Findings {
  stack = read_layers(names)
  find_buried(stack, fates.follow(stack), large)
}

fn in_first_layer(path: Str, bytes: ByteCount, hidden_by: Int = 2) -> Buried {
  Buried { path, bytes, layer: 1, hidden_by }
}

test "a hidden folder is listed once, with all that's inside it, if it's large" {
  put("a/tmp/build/objects/one", 60)
  put("a/tmp/build/two", 40)
  put(each("b/tmp/.wh.build", "b/tmp/build/.wh..wh..opq", "b/tmp/build"))
  expect findings_in("a b", large: 100) == Findings {
    files: [in_first_layer("tmp/build/objects/one", 60), in_first_layer("tmp/build/two", 40)],
    folders: [in_first_layer("tmp/build", 100)],
  }

  expect findings_in("a b", large: 101).folders.is_empty()
}

test "a folder that's emptied piece by piece is hidden too, unless something is left in it" {
  for file in ["a/cache/one", "a/cache/two/inner"] { put(file, 50) }
  for file in ["b/cache/.wh.one", "c/cache/.wh.two", "d/cache/new"] { put(file) }
  expect findings_in("a b c").folders == [in_first_layer("cache", 100, hidden_by: 3)]
  expect findings_in("a b c d").folders == [in_first_layer("cache/two", 50, hidden_by: 3)]
}

test "a folder is emptied even if only one of the things in it had any bytes" {
  put("a/cache/large", 50)
  put(each("a/cache/lock", "a/cache/lock/inner"))
  for file in ["b/cache/.wh.large", "b/cache/.wh.lock"] { put(file) }
  expect findings_in("a b").folders == [in_first_layer("cache", 50)]
}

test "a folder isn't emptied by losing its only file" {
  put("a/cache/large", 50)
  for file in ["a/cache/.wh.older", "b/cache/.wh.large"] { put(file) }
  expect findings_in("a b").folders.is_empty()
}

test "a folder whose files are only replaced isn't hidden" {
  for file in ["a/maps/one", "a/maps/two", "b/maps/one", "b/maps/two"] { put(file, 50) }
  expect findings_in("a b").folders.is_empty()
}

test "what's linked out of a hidden folder isn't buried with it" {
  put("a/build/server", 100)
  put("a/build/object", 5)
  hard_link("a/build/server", "a/server")
  hard_link("a/build/object", "a/build/object2")
  put("b/.wh.build")
  put("c/.wh.server")
  expect findings_in("a b") == Findings {
    files: [in_first_layer("build/object", 5)],
    folders: [in_first_layer("build", 5)],
  }

  expect findings_in("a b c").files[0] == in_first_layer("server", 100, hidden_by: 3)
}
