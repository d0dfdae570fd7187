import system { FakeDisk }
import ./disks { hard_link, put, read_layers }

with Fs, Disk, FileInfo, FileControl = FakeDisk.new()

test "a run of layers only sheds what its own layers hide" {
  put("a/base", 1)
  put("b/build", 20)
  put("c/.wh.build")
  put("c/.wh.base")
  put("c/server", 300)
  stack = read_layers("a b c")
  expect combined_sizes(stack, fates.follow(stack)) == [[1], [21, 20], [300, 300, 300]]
}

test "a file that's linked into several layers counts once for each that still names it" {
  put("a/one", 5)
  put("b/.wh.one")
  hard_link("a/one", "c/two")
  hard_link("a/one", "d/three")
  hard_link("a/one", "d/four")
  stack = read_layers("a b c d")
  expect combined_sizes(stack, fates.follow(stack)) == [[5], [0, 0], [5, 5, 5], [10, 10, 10, 5]]
}
