test "layers whose sizes can't be added up are refused" {
  var scanner = Scanner {}
  scanner.nodes.push(Node { size: 1 << 62, mode: 0o644, user: 0, group: 0 })
  layer = Layer { changes: Map.of_pairs([(1, :leaf(Entry { layer: 0, node: 0 }))]) }
  scanner.count_bytes(layer, "base")
  expect scanner.count_bytes(layer, "patch") fails Refused { path: "patch", .. }
}
