// Helps tests to lay out layers on a fake disk.
import file_details
import io
import system
import ./layer_folders { LayerFolder }
import ./scan
import ./stack { Stack }

// Makes a file of `size` bytes, and the folders that it's in.
pub fn put(path: Str, size: Size = 0) {
  here = io.Folder.open_to_edit(".")
  here.make_folders(path.cut_last('/').0)
  here.save(path, List.filled(size, u8('x')))
}

pub fn hard_link(from: Str, to: Str) {
  here = io.Folder.open_to_edit(".")
  here.make_folders(to.cut_last('/').0)
  file_details.make_hard_link_in(here, from, to)
}

// Opens the layers that `names` lists, with spaces between them.
pub fn open_layers(names: Str) -> List<LayerFolder> {
  names.words().map(name => LayerFolder.open(system.any_path(name)))
}

pub fn read_layers(names: Str, allows_private_files: Bool = false) -> Stack {
  var folders = open_layers(names)
  scan.read_stack(edit folders, allows_private_files)
}
