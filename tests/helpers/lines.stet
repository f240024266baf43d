// Straight lines of bins, and how far their sums are from their shares, for the tests.

import flyby { Detector }
import ./places { place_of }

// Every step of up to 2 energies, 2 azimuths and 1 elevation, but only one of two opposites.
pub fn steps() -> List<[Int; 3]> {
  List.filled_by(75, at => [at / 15 - 2, at / 3 % 5 - 2, at % 3 - 1]).split_off(38)
}

// The bins from this one to the detector's edge.
pub fn line_from(detector: Detector, first: Size, step: [Int; 3]) -> List<Size> {
  var bins = List<Size>(), place = place_of(detector, first)
  while 0 <= place[0] < detector.energies
      and 0 <= place[1] < detector.azimuths
      and 0 <= place[2] < detector.elevations {
    bins.push(detector.bin(place[0], place[1], place[2]))
    for axis in 0..3 { place[axis] += step[axis] }
  }

  bins
}

pub fn lines_of_eight(detector: Detector, step: [Int; 3]) -> List<List<Size>> {
  List
    .filled_by(detector.bins(), first => line_from(detector, first, step))
    .filter(line => line.size >= 8)
    .map(line => copy line[..8])
}

// What each bin of some sweeps adds up to, and its share of them.
pub data Sum { counts: List<Int>, shares: List<F64> }

pub fn Sum.new(detector: Detector) -> Sum {
  Sum { counts: List.filled(detector.bins(), 0), shares: List.filled(detector.bins(), 0.0) }
}

pub fn Sum.add(edit self, sweep: flyby.Sweep, table: [Int]) {
  for pool in sweep.pools {
    rate = F64(pool.count) / F64(pool.exposure)
    for bin in pool.bins {
      @counts[bin] += sweep.counts[bin]
      @shares[bin] += rate * F64(table[bin])
    }
  }
}

pub fn Sum.share(self, bins: [Size]) -> F64 {
  var share = 0.0
  for bin in bins { share += @shares[bin] }
  share
}

// The root mean square of each set's distance from its share in each sum, in standard deviations.
// Counting noise gives 1.
pub fn scatter(sets: [List<Size>], sums: [Sum]) -> F64 {
  var squares = 0.0
  for sum in sums {
    for bins in sets {
      share = sum.share(bins)
      squares += (F64(bins.sum(bin => sum.counts[bin])) - share).powi(2) / share
    }
  }

  (squares / F64(sets.size * sums.size)).sqrt()
}
