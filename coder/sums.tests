import random { Rng }

fn part_of(block: Block, edit rng: Rng) -> Block {
  var part = block
  for axis, span in block.spans {
    start = rng.between(span.start, span.end - 1)
    part.spans[axis] = Span { start, end: rng.between(start + 1, span.end) }
  }

  part
}

fn tally_of(box: Block, detector: Detector, tallies: [PackedTally]) -> Tally {
  var sum = Tally {}
  for (start, end) in box.rows(detector) {
    for tally in tallies[start..end] { sum.add(unpack(tally)) }
  }

  sum
}

// Each split that the table lists, if it has any of the pool's bins.
fn Sums.listed(edit self) -> List<(Split, Tally)> {
  block = @block
  var splits = List<(Split, Tally)>()
  @each_cut((axis, at, below) => splits.push((:cut(axis, at), unpack(below))))
  @each_row(row => {
    row.each_window(block.reaches(row.axis), (flat, inside) => {
      splits.push((row.window(flat.cover()), unpack(inside)))
    })
  })

  splits.filter(((_, tally)) => tally.bins > 0)
}

fn all_splits(block: Block) -> List<Split> {
  var splits = List<Split>()
  for axis, span in block.spans {
    for at in span.start + 1..span.end { splits.push(:cut(axis, at)) }
  }

  block.each_cover(0, energies => {
    block.each_cover(1, azimuths => {
      block.each_cover(2, elevations => splits.push(:window([energies, azimuths, elevations])))
    })
  })

  splits
}

test "every split is listed with its bins' tally, whatever was summed before" (seed: u32) {
  var rng = random.new(seed)
  detector = Detector(rng.between(1, 9), rng.between(1, 9), rng.between(1, 9))
  counts = List.filled_by(detector.bins(), _ => u32.wrap(rng.next()))
  labels = List.filled_by(detector.bins(), _ => if rng.chance(0.7) { u32(5) } else { 6 })
  tallies =
    List.filled_by(detector.bins(), bin => if labels[bin] == 5 { pack_bin(counts[bin]) } else { 0 })

  var sums = Sums(detector)
  for block in [whole(detector), part_of(whole(detector), edit rng)] {
    sums.fill(detector, block, counts, labels, 5)
    expected = all_splits(block)
      .map(split => (split, tally_of(block.inside(split), detector, tallies)))
      .filter(((_, tally)) => tally.bins > 0)
    expect Map.of_pairs(sums.listed()) == Map.of_pairs(expected)
  }
}

test "the largest tally that a split can have fits in a word" {
  detector = Detector(65_536, 1, 1)
  var sums = Sums(detector), last = Tally {}
  sums.fill(
    detector,
    whole(detector),
    List.filled(65_536, u32.max_value()),
    List.filled(65_536, u32(0)),
    0,
  )
  sums.each_cut((_, _, below) => { last = unpack(below) })
  expect last == Tally { bins: 65_535, count: 65_535 * 0xffff_ffff }
}
