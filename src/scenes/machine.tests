// Runs the real main on a simulated machine, for src/main.tests and the tests in this folder.
import file_details
import system { FsError }
import server/scenarios { CommandResult, main_host, run_command, write_file }
import /src/main

// The disk starts with no layers. Its fake /proc answers as the real one does to root.
pub fn on_machine(scene: fn()) {
  scenarios.run(main.main, autostart: false, () => {
    write_file("/proc/self/status", "")
    scene()
  })
}

// Makes a file of `size` bytes, and the folders that it's in. Two of the same size have the same
// bytes, unless one has another `fill`.
pub fn put(path: Str, size: Size = 0, fill: u8 = 'x') { write_file(path, List.filled(size, fill)) }

// What else a test can do to the disk. These are cases, since a closure wouldn't get the `with`.
pub type DiskAction =
  | set_mode(path: Path, mode: Int)
  | hard_link(from: Path, at: Path)
  | symlink(target: Path, at: Path)
  | move(from: Path, to: Path)    // which replaces a file or an empty folder
  | end_next_read                 // as if the file had been cut short
  | fail_next_attribute(FsError)  // the first that a survey asks for is /proc's `trusted.` one

pub fn on_disk(action: DiskAction) {
  main_host().edit_disk(disk => {
    with Fs, Disk, FileInfo, FileControl = edit disk {
      match action {
        :set_mode(path, mode) => file_details.chmod(path, mode)
        :hard_link(from, at) => file_details.make_hard_link(from, at)
        :symlink(target, at) => file_details.make_symlink(target, at)
        :move(from, to) => { expect Fs.rename(:path(from), :path(to)) is not :failed(_) }
        :end_next_read => Disk.read_at.answer_next(:ok(0))
        :fail_next_attribute(reason) => FileInfo.get_attribute.answer_next(:failed(reason))
      }
    } catch e {
      panic("{e}")
    }
  })
}

pub fn make_private(path: Path) { on_disk(:set_mode(path, 0)) }

pub fn refused(message: Str) -> CommandResult {
  CommandResult { exit_code: 2, stderr: "buried: {message}\n" }
}

// Whether the command is refused, by a message that has `what` in its first line.
pub fn is_refused(arguments: Str, what: Str) -> Bool {
  result = run_command(arguments)
  result.exit_code == 2 and result.stdout == "" and result.stderr.cut('\n').0.contains(what)
}
