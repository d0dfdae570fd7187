import file_details
import io
import system { FakeDisk, FileKind }

with Fs, Disk, FileInfo, FileControl = FakeDisk.new()

fn entry(kind: FileKind, size: Int = 0, major: Int = 0, minor: Int = 0) -> Metadata {
  Metadata { ..file_details.metadata_of(io.Folder.open_to_read(".")), kind, size, major, minor }
}

fn marked(key: Str) -> List<Attribute> { [Attribute { key, value: [] }] }

test "of devices, only the character device 0:0 is a marker" {
  expect marker("a", entry(:char_device), []) == :removes("a")
  expect marker("a", entry(:char_device, major: 1), []) is none
  expect marker("a", entry(:char_device, minor: 1), []) is none
  expect marker("a", entry(:block_device), []) is none
}

test "the whiteout attribute only counts on an empty file" {
  expect marker("a", entry(:file), marked("whiteout")) == :removes("a")
  expect marker("a", entry(:file), marked("origin")) is none
  expect marker("a", entry(:file, size: 1), marked("whiteout")) is none
  expect marker("a", entry(:folder), marked("whiteout")) is none
}

test "a name that starts like a marker's has to be an empty file that names something" {
  expect marker(".wh.a", entry(:file), []) == :removes("a")
  expect marker(each(".wh", ".what", "a.wh.b"), entry(:file), []) is none
  expect marker(each(".wh.", ".wh..", ".wh...", ".wh..wh.plnk"), entry(:file), []) fails :bad_name
  expect marker(each(".wh.a", opaque_name), entry(:char_device), []) fails :not_empty
}

test "an entry that shows lower data is refused" {
  expect marker(
    "a",
    entry(each(:file, :folder)),
    marked(each("redirect", "metacopy")),
  ) fails :borrows
}
