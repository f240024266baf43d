import crc
import flyby { Detector }
import /tests/helpers/packets { packet_for }
import /tests/helpers/tables { uneven_anodes }

test "without a number, a packet decodes to the counts that it always has" {
  layout = Detector(32, 16, 8)
  (detector, checksum) = each(
    (layout, 3_458_801_665),
    (Detector(32, 16, 8, exposures: uneven_anodes(layout)), 1_370_006_588),
  )

  counts = List.filled_by(4096, bin => u32(if bin % 500 == 7 { bin } else { bin % 9 / 8 }))
  decoded = flyby.decode(detector, packet_for(detector, counts)).counts
  expect crc.crc32(0, decoded.map(count => u8.wrap(count))) == checksum
}
