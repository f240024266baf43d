// The layout of an instrument's bins, which the spacecraft and the ground both have to know.

import crc
import ./lists { sum_over }

// A bin's number, and so the number of a pool, fits in 16 bits.
pub const max_bins = 1 << 16

pub const max_exposure = 65_535

pub type Extent = Int where 1 <= it <= max_bins
pub type Coordinate = Int where 0 <= it < max_bins
pub type Exposure = Int where 1 <= it <= max_exposure

pub type Detector {
  pub readonly energies: Extent,
  pub readonly azimuths: Extent,
  pub readonly elevations: Extent,
  pub readonly is_dead: List<Bool>,
  // The exposures in their lowest terms, with 0 for a dead bin, or none if the live bins' are
  // equal. Packets and decoded counts go by these alone, so tables with the same ratios give the
  // same ones.
  pub readonly ratios: List<u32>?,
  // A CRC-32 of the fields above. It starts each packet's checksum, so a packet is refused if it's
  // decoded for some other layout.
  pub readonly fingerprint: u32,
  // The exposure that a ratio of 1 stands for.
  pub readonly unit: Exposure,
} where is_dead.size == energies * azimuths * elevations, is_dead.size <= max_bins
  claim @is_dead.has(false)
  claim if @ratios is some(ratios) { are_ratios(ratios, @is_dead) }

spec fn are_ratios(ratios: [u32], is_dead: [Bool]) -> Bool {
  ratios.size == is_dead.size
    and every bin, ratio in ratios { (ratio == 0) == is_dead[bin] and ratio <= max_exposure }
}

pub type BadDetector =
  | empty_axis
  | too_many_bins
  | no_such_bin(Int)
  | no_live_bins
  | wrong_number_of_exposures
  | bad_exposure(Int)

BadDetector is Shown {
  fn text(self) -> Text {
    match self {
      :empty_axis => "a detector needs at least one energy, one azimuth and one elevation"
      :too_many_bins => "a detector can have at most {max_bins} bins"
      :no_such_bin(bin) => "bin {bin} is listed as dead, but the detector has no such bin"
      :no_live_bins => "every bin of the detector is dead"
      :wrong_number_of_exposures => "a table has to have one exposure for each bin, dead or live"
      :bad_exposure(bin) =>
        "bin {bin} needs an exposure from 1 to {max_exposure}, or 0 if it's dead"
    }
  }
}

// `dead` has the numbers of the dead bins, in any order. For an instrument with only one angle,
// pass 1 for the other.
//
// `exposures` has one for each bin, in the order of `Detector.bin`. Under an even sky, a bin's
// counts are in proportion to its exposure. Without a table, every live bin's is 1.
pub fn Detector.new(
  energies: Int,
  azimuths: Int,
  elevations: Int,
  dead: [Int] = [],
  exposures: [Int]? = none,
) -> Detector fails BadDetector {
  spec size = energies * azimuths * elevations

  claim never panics
  claim succeeds
    == (min(energies, min(azimuths, elevations)) >= 1
      and size <= max_bins
      and (every bin in dead { 0 <= bin < size })
      and (any bin in 0..size { not dead.has(bin) })
      and if exposures is some(table) {
        table.size == size and every bin, exposure in table { is_allowed(exposure, dead.has(bin)) }
      })

  // A table's refusal names its first bad bin.
  claim if fails :wrong_number_of_exposures { exposures is some(table) and table.size != size }
  claim if fails :bad_exposure(first) {
    exposures is some(table)
      and table.size == size
      and 0 <= first < size
      and every bin in 0..=first { is_allowed(table[bin], dead.has(bin)) == (bin < first) }
  }

  claim if succeeds {
    result.energies == energies and result.azimuths == azimuths and result.elevations == elevations
  }

  claim if succeeds {
    every bin in 0..result.is_dead.size { result.is_dead[bin] == dead.has(bin) }
  }

  claim if succeeds {
    every bin in 0..result.bins() {
      result.exposure(bin)
        == if dead.has(bin) { 0 } else if exposures is some(table) { table[bin] } else { 1 }
    }
  }

  if energies < 1 or azimuths < 1 or elevations < 1 { fail :empty_axis }
  if energies > max_bins or azimuths > max_bins or elevations > max_bins { fail :too_many_bins }
  bins = energies * azimuths * elevations
  if bins > max_bins { fail :too_many_bins }

  var is_dead = List.filled(bins, false)
  for bin in dead {
    if not (0 <= bin < bins) { fail :no_such_bin(bin) }
    is_dead[bin] = true
  }

  if not is_dead.has(false) { fail :no_live_bins }

  (ratios, unit) = if exposures is some(table) { lowest_terms(table, is_dead) } else { (none, 1) }

  var layout = List<u8>()
  for extent in [energies, azimuths, elevations] { layout.put_be32(u32(extent)) }
  for flag in is_dead {
    layout.push(if flag { 1 } else { 0 })
  }

  if ratios is some(table) {
    for ratio in table { layout.put_be32(ratio) }
  }

  fingerprint = crc.crc32(0, layout)
  Detector { energies, azimuths, elevations, is_dead, ratios, fingerprint, unit }
}

// Checks a table. Returns its ratios, and the greatest common divisor of its live bins' exposures.
fn lowest_terms(table: [Int], is_dead: [Bool]) -> (List<u32>?, Exposure) fails BadDetector {
  proved require is_dead.has(false)
  claim never panics
  claim succeeds
    == (table.size == is_dead.size
      and every bin, exposure in table { is_allowed(exposure, is_dead[bin]) })
  claim (fails :wrong_number_of_exposures) == (table.size != is_dead.size)
  claim if fails :bad_exposure(first) {
    0 <= first < table.size
      and every bin in 0..=first { is_allowed(table[bin], is_dead[bin]) == (bin < first) }
  }

  claim if succeeds {
    if result.0 is some(ratios) {
      are_ratios(ratios, is_dead)
        and every bin, ratio in ratios { is_dead[bin] or result.1 * ratio == table[bin] }
    } else {
      every bin, exposure in table { is_dead[bin] or exposure == result.1 }
    }
  }

  if table.size != is_dead.size { fail :wrong_number_of_exposures }

  var unit = 0
  for bin, exposure in table {
    invariant every each in 0..bin { is_allowed(table[each], is_dead[each]) }
    invariant every each in 0..bin { is_dead[each] or divides(unit, table[each]) }

    least = if is_dead[bin] { 0 } else { 1 }
    if not (least <= exposure <= max_exposure) { fail :bad_exposure(bin) }
    if is_dead[bin] { continue }
    unit = unit.gcd(exposure)
  }

  ratios = List.filled_by(table.size, bin => if is_dead[bin] { 0 } else { u32(table[bin] / unit) })
  if ratios.all(ratio => ratio <= 1) { (none, unit) } else { (ratios, unit) }
}

spec fn is_allowed(exposure: Int, is_dead: Bool) -> Bool {
  1 <= exposure <= 65_535 or exposure == 0 and is_dead
}

spec fn divides(unit: Int, exposure: Int) -> Bool { unit > 0 and exposure % unit == 0 }

// The number of counts in a sweep, including those of dead bins.
pub fn Detector.bins(self) -> Size { @is_dead.size }

// Returns a bin's position in a sweep. The elevation changes fastest, and the energy slowest.
pub fn Detector.bin(self, energy: Int, azimuth: Int, elevation: Int) -> Size {
  require 0 <= energy < @energies, 0 <= azimuth < @azimuths, 0 <= elevation < @elevations
  claim result < @is_dead.size and result == @number(energy, azimuth, elevation)

  (energy * @azimuths + azimuth) * @elevations + elevation
}

// A bin's energy, azimuth and elevation, which undoes `bin`.
internal inline fn Detector.place(self, bin: Size) -> (Size, Size, Size) {
  claim result.0 == @coordinate(bin, 0)
    and result.1 == @coordinate(bin, 1)
    and result.2 == @coordinate(bin, 2)

  (row, elevation) = (bin / @elevations, bin % @elevations)
  (row / @azimuths, row % @azimuths, elevation)
}

// The sum of some live bins' exposures, as the table gives them.
internal fn Detector.exposure_of(self, bins: [Size]) -> Int {
  proved require bins.size <= max_bins and every bin in bins { @is_live(bin) }
  claim result == bins.sum(bin => @exposure(bin))

  ratios = @ratios else return @unit * bins.size
  proof exposures_add_up(self, ratios, bins)
  @unit * bins.sum(bin => Int(ratios[bin]))
}

// Some live bins' ratios, which are all 1 if the detector has none.
internal fn Detector.ratios_of(self, bins: [Size]) -> List<u32> {
  proved require bins.size <= max_bins and every bin in bins { @is_live(bin) }
  claim never panics
  claim result.size == bins.size and @unit * result.sum() == bins.sum(bin => @exposure(bin))
  claim every at, ratio in result {
    0 < ratio <= max_exposure and @unit * ratio == @exposure(bins[at])
  }

  ratios = @ratios else return List.filled(bins.size, u32(1))
  proof exposures_add_up(self, ratios, bins)
  List.filled_by(bins.size, at => ratios[bins[at]])
}

// A bin's exposure as the table gives it, or 1 if there's no table. It's 0 if the bin isn't live.
pub spec fn Detector.exposure(self, bin: Int) -> Int { @unit * @ratio(bin) }

pub spec fn Detector.ratio(self, bin: Int) -> Int {
  ratios = @ratios else return Int(@is_live(bin))
  ratios.get(bin) else 0
}

proof fn exposures_add_up(detector: Detector, ratios: [u32], bins: [Int]) {
  require detector.ratios is some(own) and own == ratios
  claim bins.sum(bin => detector.exposure(bin)) == detector.unit * sum_over(bins, ratios)
  decreases bins.size

  if bins.size > 0 { exposures_add_up(detector, ratios, bins[..bins.size - 1]) }
}

pub spec fn Detector.is_live(self, bin: Int) -> Bool { 0 <= bin < @bins() and not @is_dead[bin] }

pub spec fn Detector.live_bins(self) -> [Int] {
  range_list(0, @bins()).filter(bin => @is_live(bin))
}

pub spec fn Detector.dead_bins(self) -> [Int] {
  range_list(0, @bins()).filter(bin => not @is_live(bin))
}

// What `bin` returns, for any coordinates.
pub spec fn Detector.number(self, energy: Int, azimuth: Int, elevation: Int) -> Int {
  (energy * @azimuths + azimuth) * @elevations + elevation
}

// A bin's energy, azimuth or elevation, for an axis of 0, 1 or 2.
pub spec fn Detector.coordinate(self, bin: Int, axis: Int) -> Int {
  opaque

  row = bin / @elevations
  if axis == 0 { row / @azimuths } else if axis == 1 { row % @azimuths } else { bin % @elevations }
}

// Every bin lies in the detector.
pub proof fn bins_have_places(detector: Detector) {
  claim every bin in 0..detector.bins() {
    0 <= detector.coordinate(bin, 0) < detector.energies
      and 0 <= detector.coordinate(bin, 1) < detector.azimuths
      and 0 <= detector.coordinate(bin, 2) < detector.elevations
  }
}

// Each place has one bin, and their numbers rise as the coordinates do.
pub proof fn place_has_bin(detector: Detector, energy: Int, azimuth: Int, elevation: Int) {
  spec number = detector.number(energy, azimuth, elevation)

  require 0 <= energy < detector.energies
  require 0 <= azimuth < detector.azimuths
  require 0 <= elevation < detector.elevations

  claim 0 <= number < detector.bins()
  claim every bin in 0..detector.bins() {
    (bin == number) == detector.is_at(bin, energy, azimuth, elevation)
      and (bin < number) == detector.is_before(bin, energy, azimuth, elevation)
  }
}

pub spec fn Detector.is_at(self, bin: Int, energy: Int, azimuth: Int, elevation: Int) -> Bool {
  @coordinate(bin, 0) == energy
    and @coordinate(bin, 1) == azimuth
    and @coordinate(bin, 2) == elevation
}

pub spec fn Detector.is_before(self, bin: Int, energy: Int, azimuth: Int, elevation: Int) -> Bool {
  if @coordinate(bin, 0) != energy { return @coordinate(bin, 0) < energy }
  if @coordinate(bin, 1) != azimuth { return @coordinate(bin, 1) < azimuth }
  @coordinate(bin, 2) < elevation
}
