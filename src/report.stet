// Everything that the survey has to say, as text for people or as JSON.
import json { Json }
import printf
import unicode
import ./final_tree { FinalTree }
import ./findings { Buried }
import ./history { ReleaseBytes }
import ./path_table { PathId }
import ./proposal { Combination, Download, Proposal }
import ./repeats { Repeat, Unreadable }
import ./stack { ByteCount, Stack }
import ./tally

// Layers are numbered from 1, which is the bottom one.
pub data LayerRow {
  layer: Int,
  folder: Text,
  bytes: ByteCount,
  visible: ByteCount,
  buried: ByteCount,
}

pub data Report {
  under: Text?,  // the folder that the rows and the findings are about, if one was asked for
  layers: List<LayerRow>,
  repeated_files: List<Repeat>,
  not_compared: List<Unreadable>,  // the files that couldn't be checked for repeats
  hidden_folders: List<Buried>,
  buried_files: List<Buried>,
  proposal: Proposal?,
}

Report is Json

// Whether there's a row for each layer, which has just the bytes that it ships in the folder
// `under`, and divides them exactly into visible and buried.
pub spec fn are_rows_of(stack: Stack, under: PathId, rows: [LayerRow]) -> Bool {
  rows.size == stack.layers.size and every at, row in rows {
    row.layer == at + 1
      and row.bytes == stack.bytes_shipped(stack.layers[at], under)
      and row.buried
        == tally.buried_bytes(stack, stack.layers[at].nodes_under(stack.paths, under).keys())
      and row.visible == row.bytes - row.buried
  }
}

pub fn layer_rows(stack: Stack, tree: FinalTree, under: PathId, folders: [Text]) -> List<LayerRow> {
  proved require tree.is_of(stack)
  claim are_rows_of(stack, under, result)

  tallies = tally.tally_layers(stack, tree, under)
  List.filled_by(tallies.size, at => LayerRow {
    layer: at + 1,
    folder: folders[at],
    bytes: tallies[at].bytes(),
    visible: tallies[at].visible,
    buried: tallies[at].buried,
  })
}

pub fn Report.json(self) -> Text {
  claim json.means(result, self)

  json.encode(self) + "\n"
}

// Each list of findings shows at most `top` of them.
pub fn Report.text(self, top: Size) -> Text {
  advice = if @proposal is some(proposed) {
    proposal_text(proposed)
  } else {
    "To see which layers are worth combining, give --history or --rebuilt.\n"
  }

  heading = if @under is some(folder) { "Under {printable(folder)}\n" } else { "" }
  sections: List<Text> = [
    heading + layer_table(@layers),
    repeat_list(@repeated_files, top),
    buried_list("Large folders added only to be hidden", @hidden_folders, top),
    buried_list("Buried files", @buried_files, top),
    advice,
    larger_releases(@proposal?.releases else [], top),
  ]
  sections.filter(section => not section.is_empty()).join("\n")
}

fn layer_table(layers: [LayerRow]) -> Text {
  var rows: List<List<Text>> = [["Layer", "Bytes", "Visible", "Buried", "Folder"]]
  for row in layers {
    rows.push([
      "{row.layer}",
      row.bytes.with_commas(),
      row.visible.with_commas(),
      row.buried.with_commas(),
      row.folder,
    ])
  }

  rows.push([
    "All",
    layers.sum(row => row.bytes).with_commas(),
    layers.sum(row => row.visible).with_commas(),
    layers.sum(row => row.buried).with_commas(),
  ])
  unicode.format_table(rows, [:right, :right, :right, :right])
}

fn repeat_list(repeats: [Repeat], top: Size) -> Text {
  if repeats.is_empty() { return "" }

  var rows: List<List<Text>> = [["Bytes", "Layer", "Again in", "Change", "Path"]]
  for repeat in repeats.first_items(top) {
    rows.push([
      repeat.bytes.with_commas(),
      "{repeat.first.layer}",
      "{repeat.again.layer}",
      what_changed(repeat),
      printable(repeat.path),
    ])
  }

  total = repeats.sum(repeat => repeat.bytes).with_commas()
  listed = unicode.format_table(rows, [:right, :right, :right])
  "Whole files repeated ({total} bytes)\n" + indented(listed + count_of_rest(repeats.size, top))
}

fn what_changed(repeat: Repeat) -> Text {
  Repeat { first, again, .. } = repeat
  var changes = List<Text>()
  if first.mode != again.mode { changes.push("mode {first.mode} -> {again.mode}") }
  if first.user != again.user or first.group != again.group {
    changes.push("owner {first.user}:{first.group} -> {again.user}:{again.group}")
  }

  if changes.is_empty() { "same mode and owner" } else { changes.join(", ") }
}

fn buried_list(title: Str, items: [Buried], top: Size) -> Text {
  if items.is_empty() { return "" }

  var rows: List<List<Text>> = [["Bytes", "Layer", "Hidden by", "Path"]]
  for item in items.first_items(top) {
    rows.push([item.bytes.with_commas(), "{item.layer}", "{item.hidden_by}", printable(item.path)])
  }

  listed = unicode.format_table(rows, [:right, :right, :right])
  "{title}\n" + indented(listed + count_of_rest(items.size, top))
}

fn count_of_rest(count: Size, top: Size) -> Text {
  if count > top { "and {(count - top).with_commas()} more\n" } else { "" }
}

fn proposal_text(proposed: Proposal) -> Text {
  if proposed.combinations.is_empty() {
    return "No layers are worth combining. An update is expected to download {proposed.before.expected_bytes.with_commas()} bytes.\n"
  }

  var text = ""
  for combination in proposed.combinations { text += "{combination_text(combination)}\n" }
  text + "With that done\n" + indented(saving_table(proposed.before, proposed.after))
}

fn combination_text(combination: Combination) -> Text {
  markers = combination.removals.map(path => "Keep a marker that removes {printable(path)}\n")
    + combination.opaque_folders.map(path => "Keep a marker that makes {printable(path)} opaque\n")
  saving = saving_table(combination.before, combination.after)
  "Combine layers {combination.first} to {combination.last}\n" + indented(saving + markers.join(""))
}

fn saving_table(before: Download, after: Download) -> Text {
  rows: List<List<Text>> = [
    [
      "Expected bytes per update",
      before.expected_bytes.with_commas(),
      "->",
      after.expected_bytes.with_commas(),
    ],
    ["Bytes in full", before.bytes.with_commas(), "->", after.bytes.with_commas()],
  ]
  unicode.format_table(rows, [:left, :right, :left, :right])
}

fn larger_releases(releases: [ReleaseBytes], top: Size) -> Text {
  // The sort is stable, so of those that grow alike, the oldest stays first.
  larger = releases.filter(row => row.after > row.before).sorted_by(row => row.before - row.after)
  if larger.is_empty() { return "" }

  var rows: List<List<Text>> = [["Before", "After", "Release"]]
  for row in larger.first_items(top) {
    rows.push([
      row.before.with_commas(),
      row.after.with_commas(),
      printf.replace_control_chars(row.release),
    ])
  }

  listed = unicode.format_table(rows, [:right, :right])
  "Releases that would have been larger\n" + indented(listed + count_of_rest(larger.size, top))
}

// Paths are shown from the top of the final tree. A name can hold escapes for the terminal.
fn printable(path: Str) -> Text { "/{printf.replace_control_chars(path)}" }

fn indented(text: Str) -> Text { text.lines().map(line => "  {line}\n").join("") }
