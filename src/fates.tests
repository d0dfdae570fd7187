import system { FakeDisk }
import ./disks { put, read_layers }

with Fs, Disk, FileInfo, FileControl = FakeDisk.new()

test "a name is hidden by the first layer that replaces it, or erases a folder that it's in" {
  for file in ["a/maps/desert", "a/maps/arctic", "a/readme"] { put(file, 1) }
  for file in ["b/maps/desert", "c/.wh.maps", "d/maps/arctic"] { put(file) }
  stack = read_layers("a b c d")
  lowest = follow(stack).filter(fate => fate.entry.layer == 0)
  expect lowest.map(fate => (stack.paths.spell(fate.path), fate.hidden_by))
    == [("", 1), ("maps", 1), ("maps/arctic", 2), ("maps/desert", 1), ("readme", none)]
}
