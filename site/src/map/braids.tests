import ../rules/plan { Color }

fn over_the_bridge(line: Color) -> Journey {
  Journey {
    from: :market,
    to: :bridgefoot,
    steps: [Step { street: Street { from: :market, to: :bridgefoot }, line }],
  }
}

test "each line has its own channel, and a busier one is wider" {
  asides = arrange(List.filled_by(40, k => over_the_bridge(if k % 4 == 0 { :blue } else { :red })))
  blue = List.filled_by(10, k => asides[k * 4][0])
  red = asides.map(it => it[0]).filter(aside => not blue.has(aside))
  expect red.size == 30 and blue[0] - red[29] > 0.9
  expect red[29] - red[0] > 3 * (blue[9] - blue[0])
}

test "a thread is unbroken, and runs from beside its first stop to beside its last" {
  strands = weave([over_the_bridge(:red)])
  expect every k in 1..strands.size { strands[k].from == strands[k - 1].to }
  expect (strands[0].from - vec2(64, 51)).length() < 5
  expect (strands[strands.size - 1].to - vec2(89, 49)).length() < 7
}
