import random { Rng }

fn part_of(block: Block, edit rng: Rng) -> Block {
  var part = block
  for axis, span in block.spans {
    start = rng.between(span.start, span.end - 1)
    part.spans[axis] = Span { start, end: rng.between(start + 1, span.end) }
  }

  part
}

test "a box's tally is that of its bins, whatever was summed before" (seed: u32) {
  var rng = random.new(seed)
  detector = Detector(rng.between(1, 9), rng.between(1, 9), rng.between(1, 9))
  tallies = List.filled_by(detector.bins(), _ => {
    if rng.chance(0.7) { Tally { bins: 1, count: rng.below(1 << 32) } } else { Tally {} }
  })

  var sums = Sums(detector)
  for block in [whole(detector), part_of(whole(detector), edit rng)] {
    sums.fill(detector, block, bin => tallies[bin])
    for box in [block, part_of(block, edit rng), part_of(block, edit rng)] {
      var expected = Tally {}
      box.each_bin(detector, bin => expected.add(tallies[bin]))
      expect sums.tally(box) == expected
    }
  }
}
