// Recognizes removal markers. Container images mark a removal with an empty file that has a special
// name, and overlayfs with a device or an extended attribute.
import unix { Metadata }

const prefix = ".wh."
const opaque_name = ".wh..wh..opq"

pub type Marker =
  | removes(Text)  // hides this name, in the marker's folder
  | makes_opaque   // hides all that lower layers have in the marker's folder

// The survey can't tell what such an entry hides, so its totals would be a guess.
pub table Refusal | message: Str {
  bad_name        | "this marker doesn't name anything that it could hide"
  not_empty       | "a marker has to be an empty file"
}

// Returns the marker that a folder's entry is, or none if it's an ordinary entry.
pub fn marker(name: Str, metadata: Metadata) -> Marker? {
  if name.strip_prefix(prefix) is some(hidden) {
    if metadata.kind is not :file or metadata.size != 0 { fail Refusal.not_empty }
    if name == opaque_name { return :makes_opaque }
    if hidden is "" | "." | ".." or hidden.starts_with(prefix) { fail Refusal.bad_name }
    return :removes(hidden)
  }

  is_null_device = metadata.kind is :char_device and metadata.major == 0 and metadata.minor == 0
  if is_null_device { :removes(name) } else { none }
}
