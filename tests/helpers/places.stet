// Where each bin lies. The tests work that out here, and not by the package's code.

import flyby { Detector }

// A bin's energy, azimuth and elevation.
pub fn place_of(detector: Detector, bin: Int) -> [Int; 3] {
  row = bin / detector.elevations
  [row / detector.azimuths, row % detector.azimuths, bin % detector.elevations]
}

// A value for each bin, from its energy, azimuth and elevation.
pub fn by_place<T: Plain>(detector: Detector, value_at: fn(Int, Int, Int) -> T) -> List<T> {
  List.filled_by(detector.bins(), bin => {
    [energy, azimuth, elevation] = place_of(detector, bin)
    value_at(energy, azimuth, elevation)
  })
}

// The bins whose energy, azimuth and elevation pass the test.
pub fn bins_where(detector: Detector, is_in: fn(Int, Int, Int) -> Bool) -> List<Size> {
  passes = by_place(detector, is_in)
  all_bins(detector).filter(bin => passes[bin])
}

pub fn all_bins(detector: Detector) -> List<Size> {
  List.filled_by(detector.bins(), bin => Size(bin))
}

pub fn live_bins(detector: Detector) -> List<Size> {
  all_bins(detector).filter(bin => not detector.is_dead[bin])
}

// How many energies, azimuths and elevations there are.
pub fn extents(detector: Detector) -> [Int; 3] {
  [detector.energies, detector.azimuths, detector.elevations]
}
