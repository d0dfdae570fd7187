import system { FakeDisk }
import ./disks { hard_link, put, read_layers }

with Fs, Disk, FileInfo, FileControl = FakeDisk.new()

test "a name is hidden by the first layer that replaces it, or erases a folder that it's in" {
  for file in ["a/maps/desert", "a/maps/arctic", "a/readme"] { put(file, 1) }
  for file in ["b/maps/desert", "c/.wh.maps", "d/maps/arctic"] { put(file) }
  stack = read_layers("a b c d")
  lowest = follow(stack).filter(fate => fate.entry.layer == 0)
  expect lowest.map(fate => (stack.paths.spell(fate.path), fate.hidden_by))
    == [("", 1), ("maps", 1), ("maps/arctic", 2), ("maps/desert", 1), ("readme", none)]
}

test "a run of layers only sheds what its own layers hide" {
  put("a/base", 1)
  put("b/build", 20)
  put("c/.wh.build")
  put("c/.wh.base")
  put("c/server", 300)
  stack = read_layers("a b c")
  expect combined_sizes(stack, follow(stack)) == [[1], [21, 20], [300, 300, 300]]
}

test "a file that's linked into several layers counts once for each that still names it" {
  put("a/one", 5)
  put("b/.wh.one")
  hard_link("a/one", "c/two")
  hard_link("a/one", "d/three")
  hard_link("a/one", "d/four")
  stack = read_layers("a b c d")
  expect combined_sizes(stack, follow(stack)) == [[5], [0, 0], [5, 5, 5], [10, 10, 10, 5]]
}
