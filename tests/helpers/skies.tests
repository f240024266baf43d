// Fixed skies of 32 × 16 × 8 bins, which the tests of several rules send.

import flyby { Detector }
import ./places { by_place }

pub fn is_in_beam(energy: Int, azimuth: Int, elevation: Int) -> Bool {
  15 <= energy <= 17 and 7 <= azimuth <= 9 and 3 <= elevation <= 5
}

// Its packet is full at any allowance up to 512 bytes.
pub fn rough_sky() -> List<u32> {
  by_place(Detector(32, 16, 8), (e, a, l) => u32((e * 7 + a * 3 + l) % 23).pow(3))
}

// Each bin counts 3, but for bin 2602.
pub fn beam_of(count: u32) -> List<u32> {
  List.filled_by(4096, bin => if bin == 2602 { count } else { 3 })
}
