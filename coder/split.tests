import /tests/helpers/packets { packet_from_bits }

fn bins_in(block: Block, detector: Detector) -> List<Int> {
  var bins = List<Int>()
  for (start, end) in block.rows(detector) {
    for bin in start..end { bins.push(bin) }
  }

  bins
}

test "a cut divides a block in two" {
  detector = Detector(2, 3, 2)
  block = whole(detector)
  expect bins_in(block.inside(:cut(1, 1)), detector) == [0, 1, 6, 7]
  expect bins_in(block.rest(:cut(1, 1)), detector) == [2, 3, 4, 5, 8, 9, 10, 11]
}

test "a window stops at the edges of its block, which stays whole" {
  detector = Detector(7, 3, 1)
  block = whole(detector)
  near = Split.window([:around(1, 2), :around(0, 1), :all])
  expect bins_in(block.inside(near), detector) == [0, 1, 3, 4, 6, 7, 9, 10]
  expect block.rest(near) == block

  line = Split.window([:all, :around(2, 0), :all])
  expect bins_in(block.inside(line), detector) == [2, 5, 8, 11, 14, 17, 20]
}

fn expect_reads_back(block: Block, split: Split) {
  var writer = Writer {}, packet = [u8(0); 16]
  block.write_split(split, edit writer, edit packet)
  expect writer.position == block.split_bits(split)
  size = writer.seal(edit packet, 0)
  var reader = Reader(packet[..size], 0)
  expect block.read_split(edit reader) == split
}

const sample = Block {
  spans: [Span { start: 3, end: 9 }, Span { start: 5, end: 7 }, Span { start: 1, end: 4 }],
}

test "every cut reads back, and takes the bits that were budgeted" {
  for axis, span in sample.spans {
    for at in span.start + 1..span.end { expect_reads_back(sample, :cut(axis, at)) }
  }
}

test "every window reads back" {
  block = each(sample, whole(Detector(3, 1, 5)))
  block.each_cover(0, energies => {
    block.each_cover(1, azimuths => {
      block.each_cover(2, elevations => expect_reads_back(block, :window([
        energies,
        azimuths,
        elevations,
      ])))
    })
  })
}

test "a split outside its block is refused" {
  detector = Detector(4, 1, 3)
  packet = packet_from_bits(detector, each("00 11", "01", "11 00 00  00 11", "11 00 00  11 00"))
  var reader = Reader(packet, detector.fingerprint)
  expect whole(detector).read_split(edit reader) fails :malformed
}
