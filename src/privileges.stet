// What keeps a survey from seeing all of a stack's attributes.
import io
import unix { FileInfo }

// The refusals that --unprivileged lifts.
pub table Lack | problem: Str {
  hidden       | "Linux hides trusted. attributes from this process"
  unknown      | "/proc doesn't say whether Linux hides trusted. attributes from this process"
  private_file | "its attributes can't be read"
}

pub fn Lack.message(self) -> Text {
  "{@problem}. Run the survey with root's full privileges, or give --unprivileged if nothing that "
    + "it can't see is an overlayfs attribute."
}

// Fails unless Linux shows `trusted.` attributes to this process. It hides them silently, so the
// layers themselves can't say.
//
// Linux checks for privilege before it turns to the disk, and says that the attribute is missing if
// there's none. Only a process that passes learns that /proc has no attributes at all. Reading the
// user or the capabilities instead would overlook user namespaces and security modules.
pub fn check_trusted() {
  file = io.open("/proc/self/status") catch _ { fail Lack.unknown }
  match FileInfo.get_attribute(file.handle, "trusted.overlay.opaque") {
    :ok(_) | :failed(:unsupported) => {}
    :failed(:missing) => fail Lack.hidden
    :failed(_) => fail Lack.unknown
  }
}
