// Recognizes removal markers. Container images mark a removal with an empty file that has a special
// name, and overlayfs with a device or an extended attribute.
import unix { Metadata }

const prefix = ".wh."
const opaque_name = ".wh..wh..opq"

// overlayfs uses the second when it's mounted without privileges.
const attribute_prefixes: List<Text> = ["trusted.overlay.", "user.overlay."]

// An extended attribute that overlayfs gives a meaning, without its prefix.
pub data Attribute { key: Text, value: List<u8> }

pub type Marker =
  | removes(Text)  // hides this name, in the marker's folder
  | makes_opaque   // hides all that lower layers have in the marker's folder

// The survey can't tell what such an entry hides, so its totals would be a guess.
pub table Refusal | message: Str {
  bad_name        | "this marker doesn't name anything that it could hide"
  not_empty       | "a marker has to be an empty file"
  borrows         | "it takes its contents from a lower layer (overlayfs redirect or metacopy)"
  opaque_top      | "its top folder has overlay.opaque, which a mounted overlay may ignore there"
}

// Returns an attribute's name without its prefix, or none if it isn't one of overlayfs's.
pub fn attribute_key(name: Str) -> Str? {
  for start in attribute_prefixes {
    if name.strip_prefix(start) is some(key) { return key }
  }

  none
}

pub fn is_opaque(attributes: [Attribute]) -> Bool {
  attributes.any(attribute => attribute.key == "opaque" and attribute.value == "y".bytes)
}

// Returns the marker that a folder's entry is, or none if it's an ordinary entry.
pub fn marker(name: Str, metadata: Metadata, attributes: [Attribute]) -> Marker? {
  if attributes.any(attribute => attribute.key is "redirect" | "metacopy") { fail Refusal.borrows }

  is_empty_file = metadata.kind is :file and metadata.size == 0
  if name.strip_prefix(prefix) is some(hidden) {
    if not is_empty_file { fail Refusal.not_empty }
    if name == opaque_name { return :makes_opaque }
    if hidden is "" | "." | ".." or hidden.starts_with(prefix) { fail Refusal.bad_name }
    return :removes(hidden)
  }

  is_zero_device = metadata.kind is :char_device and metadata.major == 0 and metadata.minor == 0
  is_marked_file = is_empty_file and attributes.any(attribute => attribute.key == "whiteout")
  if is_zero_device or is_marked_file { :removes(name) } else { none }
}

test "only overlayfs's attributes count, in either namespace" {
  expect attribute_key(each("trusted.overlay.opaque", "user.overlay.opaque")) == "opaque"
  expect attribute_key("user.opaque") is none
}
