import ./helpers { packet_of }

fn bins_in(block: Block, detector: Detector) -> List<Int> {
  var bins = List<Int>()
  block.each_bin(detector, bin => bins.push(bin))
  bins
}

test "a cut divides a block in two" {
  detector = Detector(2, 3, 2)
  block = whole(detector)
  expect bins_in(block.inside(:cut(1, 1)), detector) == [0, 1, 6, 7]
  expect bins_in(block.rest(:cut(1, 1)), detector) == [2, 3, 4, 5, 8, 9, 10, 11]
}

fn expect_reads_back(block: Block, split: Split) {
  var writer = Writer {}, packet = [u8(0); 16]
  block.write_split(split, edit writer, edit packet)
  expect writer.position == block.split_bits(split)
  size = writer.seal(edit packet, 0)
  var reader = Reader(packet[..size], 0)
  expect block.read_split(edit reader) == split
}

const sample = Block {
  spans: [Span { start: 3, end: 9 }, Span { start: 5, end: 7 }, Span { start: 1, end: 4 }],
}

test "every cut reads back, and takes the bits that were budgeted" {
  for axis, span in sample.spans {
    for at in span.start + 1..span.end { expect_reads_back(sample, :cut(axis, at)) }
  }
}

test "a cut outside its block is refused" {
  detector = Detector(4, 1, 1)
  packet = packet_of(detector, each("00 11", "01"))
  var reader = Reader(packet, detector.fingerprint)
  expect whole(detector).read_split(edit reader) fails :malformed
}
