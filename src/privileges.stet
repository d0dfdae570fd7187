// Finds out whether Linux shows `trusted.` attributes to this process. It hides them silently, so
// the layers themselves can't say.
import io
import unix { FileInfo }

pub table Lack | message: Str {
  hidden       | "Linux hides trusted. attributes from this process"
  unknown      | "/proc doesn't say whether Linux hides trusted. attributes from this process"
}

// Fails unless they're shown.
//
// Linux checks for privilege before it turns to the disk, and says that the attribute is missing if
// there's none. Only a process that passes learns that /proc has no attributes at all. Reading the
// user or the capabilities instead would overlook user namespaces and security modules.
pub fn check() {
  file = io.open("/proc/self/status") catch _ { fail Lack.unknown }
  match FileInfo.get_attribute(file.handle, "trusted.overlay.opaque") {
    :ok(_) | :failed(:unsupported) => {}
    :failed(:missing) => fail Lack.hidden
    :failed(_) => fail Lack.unknown
  }
}
