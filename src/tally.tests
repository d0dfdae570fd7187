import file_details
import io
import system { FakeDisk }
import ./disks { hard_link, put, read_layers }

with Fs, Disk, FileInfo, FileControl = FakeDisk.new()

// The visible and the buried bytes of each layer.
fn divided(layers: Str, under: Str = "/") -> List<(Int, Int)> {
  stack = read_layers(layers)
  folder = stack.find_folder(under) else panic("no layer has that folder")
  tally_layers(stack, FinalTree(stack), folder)
    .map(tally => (Int(tally.visible), Int(tally.buried)))
}

test "data is buried by a replacement, a marker, or a file in place of its folder" {
  put("a/maps/desert", 100)
  put("a/readme", 7)
  put(each("b/maps/desert", "b/maps/.wh.desert", "b/.wh.maps", "b/maps/.wh..wh..opq", "b/maps"))
  expect divided("a b") == [(7, 100), (0, 0)]
}

test "a marker hides neither its own layer nor a higher one" {
  put("a/maps/old", 1)
  put(each("b/.wh.maps", "b/maps/.wh..wh..opq", "b/.wh..wh..opq"))
  put("b/maps/new", 20)
  put("c/maps/newer", 300)
  expect divided("a b c") == [(0, 1), (20, 0), (300, 0)]
}

test "data with two names counts once, and is buried only when both are hidden" {
  put("a/server", 100)
  hard_link("a/server", "a/bin/server")
  put("b/.wh.server")
  put("c/.wh.bin")
  expect divided("a b") == [(100, 0), (0, 0)]
  expect divided("a c") == [(100, 0), (0, 0)]
  expect divided("a b c") == [(0, 100), (0, 0), (0, 0)]
}

test "data isn't buried while another layer has a visible hard link to it" {
  put("a/server", 100)
  put("b/.wh.server")
  hard_link("a/server", "b/moved")
  expect divided("a b") == [(100, 0), (100, 0)]
}

test "a symbolic link has no bytes, and isn't followed" {
  put("outside/large", 100)
  put("a/maps/desert", 5)
  put("b/readme")
  file_details.make_symlink("../outside", "b/maps")
  expect divided("a b") == [(0, 5), (0, 0)]
}

test "a folder that can't be listed is an error" {
  put("a/private/large", 100)
  file_details.chmod("a/private", 0)
  expect divided("a") fails io.Error { path: "a/private", reason: :denied, .. }
}

test "data isn't buried while a layer inside its own shows the same file" {
  put("base/dlc/pak", 100)
  put("cleanup/.wh.dlc")
  expect divided("base base/dlc cleanup") == [(100, 0), (100, 0), (0, 0)]
}

test "a folder's tally has all that's in it, but no namesake and no file in its place" {
  put("a/srv/maps", 5000)
  put("b/srv/maps/dust", 1)
  put("b/srv/maps/old/nuke", 20)
  put("b/srv/maps2/dust", 300)
  put("b/maps/dust", 4000)
  put("c/srv/maps/.wh.old")
  put(each("d/.wh.srv", "d/srv", "d/srv/maps", "d/.wh..wh..opq"))
  expect divided("a b c", under: "srv/maps") == [(0, 0), (1, 20), (0, 0)]
  expect divided("a b c d", under: "srv/maps") == [(0, 0), (0, 21), (0, 0), (0, 0)]
}

test "a folder's data isn't buried while a hard link outside it is visible" {
  put("a/maps/dust", 100)
  hard_link("a/maps/dust", "a/maps/dust2")
  put("b/.wh.maps")
  put("c/.wh.kept")
  linked_from = each("a", "b")
  hard_link("a/maps/dust", "{linked_from}/kept")
  expect divided("a b", under: "maps") == [(100, 0), (0, 0)]
  expect divided("a b c", under: "maps") == [(0, 100), (0, 0), (0, 0)]
}
