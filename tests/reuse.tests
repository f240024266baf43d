// The same sweep gives the same packet, whatever the encoder was used for before.

import flyby { Detector, Encoder }
import ./helpers/packets { packet_for }
import ./helpers/places { by_place }
import ./helpers/skies { beam_of, is_in_beam, rough_sky }

test "an encoder keeps nothing from one sweep to the next" (first: [u32; 12], second: [u32; 12]) {
  detector = Detector(3, 2, 2, [7])
  var encoder = Encoder(detector, 100), packet = [u8(0); 100]
  _ = encoder.encode(first, edit packet)
  size = encoder.encode(second, edit packet[..40])
  expect packet[..size] == packet_for(detector, second, 40)
}

test "an encoder keeps nothing from a sweep of a real size" {
  detector = Detector(32, 16, 8, [40])
  beam = by_place(detector, (e, a, l) => if is_in_beam(e, a, l) { u32(17) } else { 10 })
  var encoder = Encoder(detector, 512), packet = [u8(0); 512]
  for counts in [rough_sky(), beam, rough_sky()] {
    size = encoder.encode(counts, edit packet)
    expect packet[..size] == packet_for(detector, counts, 512)
  }
}

test "an encoder forgets the list after each sweep" {
  detector = Detector(32, 16, 8)
  var encoder = Encoder(detector, 256), packet = [u8(0); 256]
  _ = encoder.encode(beam_of(7), edit packet, watched: [2602])
  size = encoder.encode(beam_of(7), edit packet)
  expect size == 10 and packet[..size] == packet_for(detector, beam_of(7))
}
