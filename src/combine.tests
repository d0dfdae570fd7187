import system { FakeDisk }
import ./disks { put, read_layers }

with Fs, Disk, FileInfo, FileControl = FakeDisk.new()

// Combines all but the lowest layer, and lists the result apart from its plain folders.
fn combined(names: Str) -> List<Text> {
  stack = read_layers(names)
  restacked = restack(stack, fates.follow(stack), [1, stack.layers.size])
  lines = restacked[1].changes.filter_map((path, change) => {
    name = stack.paths.spell(path)
    match change {
      :removal => some("remove {name}")
      :opaque_folder(_) => some("opaque {name}")
      :leaf(entry) => some("{name} from {entry.layer}")
      :folder(_) => none
    }
  })

  lines.sorted()
}

test "a marker stays if it hides a lower layer, and goes if it only hid its own group" {
  for file in ["a/old", "b/build/object", "b/server", "c/.wh.old", "c/.wh.build"] { put(file) }
  expect combined("a b c") == ["remove old", "server from 1"]
}

test "a marker stays if the group replaced the file before removing it" {
  for file in ["a/old", "b/old", "c/.wh.old"] { put(file) }
  expect combined("a b c") == ["remove old"]
}

test "a folder that's hidden and made again needs a marker that neither layer had" {
  for file in ["a/maps/desert", each("b/.wh.maps", "b/maps"), "c/maps/arctic"] { put(file) }
  expect combined("a b c") == ["maps/arctic from 2", "opaque maps"]
}

test "a folder isn't opaque if its own files replace all that's below" {
  for file in ["a/maps/desert/sand", "b/.wh.maps", "c/maps/desert"] { put(file) }
  expect combined("a b c") == ["maps/desert from 2"]
}

test "an opaque folder makes the markers inside it needless" {
  for file in ["a/maps/desert", "b/.wh..wh..opq", "c/maps/.wh.desert"] { put(file) }
  expect combined("a b c") == ["opaque "]
}
