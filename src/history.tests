// The chance of each run that ends with the top one of three layers, in thousandths.
fn chances(text: Str, behind: Behind = [100], installs: Percent = 0) -> List<Int> {
  history = History { releases: releases.parse("log", text, 3), behind }
  sizes = List.filled_by(3, top => List<ByteCount>.filled(top + 1, 1000))
  history.price(sizes, installs)[2].map(cost => Int(cost.expected_bytes(history.certain())))
}

test "a run is downloaded once if any of its layers differs" {
  expect chances("a 1 1 1\nb 1 2 2\nc 1 2 2\nd 2 2 2\ne 2 3 2\n") == [750, 500, 250]
}

test "a layer that's changed and then changed back isn't downloaded by those who skip that" {
  history = "a 1 1 1\nb 1 1 2\nc 1 1 1\n"
  expect chances(history) == [1000, 1000, 1000]
  expect chances(history, [60, 40]) == [800, 800, 800]
}

test "updates from before the history come from its first release" {
  expect chances("a 1 1 1\nb 1 1 2\nc 1 1 2\nd 2 1 1\n", [0, 0, 0, 0, 100]) == [1000, 667, 667]
}

test "a word is only compared with the same layer's" {
  expect chances("a x y z\nb y x z\n") == [1000, 1000, 0]
}

test "first installs take every layer, even if nothing ever changed" {
  expect chances("a 1 1 1\nb 1 1 1\n", installs: 12.5) == [125, 125, 125]
  expect chances("a 1 1 1\nb 1 1 1\nc 1 2 1\n", installs: 20) == [600, 600, 200]
}

test "the largest stack that can be read is priced exactly, over a long history" {
  most = Int.max_value()
  text = List.filled_by(2001, at => "{at} {at / 2}\n").join("")
  history = History { releases: releases.parse("log", text, 1), behind: [100] }
  expect history.price([[most]], 0)[0][0].expected_bytes(history.certain()) == most / 2 + 1
  expect history.price([[most]], 100)[0][0].expected_bytes(history.certain()) == most
}
