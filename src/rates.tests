test "a run is downloaded unless none of its layers is rebuilt" {
  sizes = List.filled_by(3, top => List<ByteCount>.filled(top + 1, 1000))
  expect price(sizes, [10, 20, 50], 0)[2].map(cost => Int(cost.expected_bytes(certain)))
    == [640, 600, 500]
}
