// Everything that the survey has to say, and its text for people.
import unicode
import ./stack { ByteCount, Stack }
import ./tally

// Layers are numbered from 1, which is the bottom one.
pub data LayerRow {
  layer: Int,
  folder: Text,
  bytes: ByteCount,
  visible: ByteCount,
  buried: ByteCount,
}

pub data Report { layers: List<LayerRow> }

pub fn layer_rows(stack: Stack, folders: [Text]) -> List<LayerRow> {
  tallies = tally.tally_layers(stack)
  List.filled_by(tallies.size, at => LayerRow {
    layer: at + 1,
    folder: folders[at],
    bytes: tallies[at].bytes(),
    visible: tallies[at].visible,
    buried: tallies[at].buried,
  })
}

pub fn Report.text(self) -> Text { layer_table(@layers) }

fn layer_table(layers: [LayerRow]) -> Text {
  var rows: List<List<Text>> = [["Layer", "Bytes", "Visible", "Buried", "Folder"]]
  for row in layers {
    rows.push([
      "{row.layer}",
      row.bytes.with_commas(),
      row.visible.with_commas(),
      row.buried.with_commas(),
      row.folder,
    ])
  }

  rows.push([
    "All",
    layers.sum(row => row.bytes).with_commas(),
    layers.sum(row => row.visible).with_commas(),
    layers.sum(row => row.buried).with_commas(),
  ])
  unicode.format_table(rows, [:right, :right, :right, :right])
}
