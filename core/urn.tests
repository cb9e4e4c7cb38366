test "evenly spread random numbers give each ordered sample exactly once" {
  var samples = Set<List<Text>>()
  for n in 0..60 {
    var urn = Urn.new(["a", "b", "c", "d", "e"])
    sample: List<Text> = [
      urn.draw((F64(n / 12) + 0.5) / 5.0),
      urn.draw((F64(n / 3 % 4) + 0.5) / 4.0),
      urn.draw((F64(n % 3) + 0.5) / 3.0),
    ]

    expect Set.of(sample).size == 3
    samples.add(sample)
  }

  expect samples.size == 5 * 4 * 3
}

test "the largest random number draws the last entry" {
  size = each(1..70)
  var urn = Urn.new(List.filled_by(size, n => "{n + 1}"))
  expect urn.draw(1.0 - F64.epsilon() / 2.0) == "{size}"
}
