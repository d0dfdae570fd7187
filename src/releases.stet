// Reads a release history, which has a line for each release.

// `words` has one for each layer, from the bottom up. A layer's word changes when the layer does.
pub data Release { name: Text, words: List<Text> }

// Oldest first. It takes two to make an update.
pub type Releases = List<Release> where it.size >= 2

pub data BadHistory { file: Text, reason: Text }

const separators = ascii_set(" \t\r")

// `file` is the name to give in a failure.
pub fn parse(file: Str, text: Str, layer_count: Size) -> Releases {
  claim if succeeds {
    every release in result { release.words.size == layer_count }
  }

  var releases = List<Release>()
  for at, line in text.lines() {
    words = without_byte_order_marks(line).split_in(separators).filter(word => not word.is_empty())
    name = words.first() else continue
    if name.starts_with("#") { continue }
    if words.size != layer_count + 1 {
      reason = "line {at + 1}: expected {layer_count + 1} words, a name and one for each layer, "
        + "but found {words.size}"
      fail BadHistory { file, reason }
    }

    releases.push(Release { name, words: words[1..].map(word => Text(word)) })
  }

  Releases.of(releases) else fail BadHistory { file, reason: "it has fewer than two releases" }
}

// Joining files puts their marks at the start of a line, and an empty file's beside the next one's.
fn without_byte_order_marks(line: Str) -> Str {
  var rest = line
  while rest.strip_prefix("\u{feff}") is some(after) { rest = after }
  rest
}
