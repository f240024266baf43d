// A table of running sums over one pool's block, which gives the tally of any box in it at once.

import ./detector { Detector }
import ./noise { Tally }
import ./split { Block, Span, whole }

pub type Sums {
  block: Block,
  // There's a cell for each corner of a bin. It has the pool's bins that are below it on every
  // axis.
  cells: List<Tally>,
}

pub fn Sums.new(detector: Detector) -> Sums {
  corners = (detector.energies + 1) * (detector.azimuths + 1) * (detector.elevations + 1)
  Sums { block: whole(detector), cells: List.filled(corners, Tally {}) }
}

// Sums up a pool. `tally_of` gives what a bin of its block adds, which is nothing if it's not in
// it.
pub fn Sums.fill(edit self, detector: Detector, block: Block, tally_of: fn(Size) -> Tally) {
  @block = block
  [energies, azimuths, elevations] = block.spans
  @cells[..=@cell(energies.end, azimuths.end, elevations.end)].fill(Tally {})
  for energy in energies.start..energies.end {
    for azimuth in azimuths.start..azimuths.end {
      var row = Tally {}
      for elevation in elevations.start..elevations.end {
        row.add(tally_of(detector.bin(energy, azimuth, elevation)))
        var sum = @cells[@cell(energy, azimuth + 1, elevation + 1)].without(
          @cells[@cell(energy, azimuth, elevation + 1)]
        )
        sum.add(@cells[@cell(energy + 1, azimuth, elevation + 1)])
        sum.add(row)
        @cells[@cell(energy + 1, azimuth + 1, elevation + 1)] = sum
      }
    }
  }
}

// The pool's bins in a box, which has to be inside its block.
pub fn Sums.tally(self, box: Block) -> Tally {
  [energies, azimuths, elevations] = box.spans
  @plane(energies.end, azimuths, elevations).without(@plane(energies.start, azimuths, elevations))
}

fn Sums.plane(self, energy: Int, azimuths: Span, elevations: Span) -> Tally {
  @row(energy, azimuths.end, elevations).without(@row(energy, azimuths.start, elevations))
}

fn Sums.row(self, energy: Int, azimuth: Int, elevations: Span) -> Tally {
  @cells[@cell(energy, azimuth, elevations.end)].without(
    @cells[@cell(energy, azimuth, elevations.start)]
  )
}

fn Sums.cell(self, energy: Int, azimuth: Int, elevation: Int) -> Int {
  [energies, azimuths, elevations] = @block.spans
  row = (energy - energies.start) * (azimuths.size() + 1) + azimuth - azimuths.start
  row * (elevations.size() + 1) + elevation - elevations.start
}
