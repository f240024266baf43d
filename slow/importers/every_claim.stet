// Claims each of the package's promises that an importer has the words for, and for any input. A
// release proves only the claims that the program depends on, so smaller programs leave some out.

import flyby { BadDetector, BadInput, BadPacket, Detector, Encoder, Sweep }

fn describe(energies: Int, azimuths: Int, elevations: Int, dead: [Int], table: [Int]?) -> Detector
    fails BadDetector {
  spec size = energies * azimuths * elevations

  claim never panics
  claim succeeds
    == (energies >= 1
      and azimuths >= 1
      and elevations >= 1
      and size <= 65_536
      and (every bin in dead { 0 <= bin < size })
      and (any bin in 0..size { not dead.has(bin) })
      and if table is some(exposures) {
        exposures.size == size and every bin, exposure in exposures {
          1 <= exposure <= 65_535 or exposure == 0 and dead.has(bin)
        }
      })

  claim if fails :wrong_number_of_exposures { table is some(exposures) and exposures.size != size }
  claim if fails :bad_exposure(bin) {
    table is some(exposures) and 0 <= bin < exposures.size and not (1 <= exposures[bin] <= 65_535)
  }

  claim if succeeds {
    result.bins() == size and every bin in 0..size {
      result.is_dead[bin] == dead.has(bin)
        and result.exposure(bin)
          == if dead.has(bin) { 0 } else if table is some(exposures) { exposures[bin] } else { 1 }
    }
  }

  Detector(energies, azimuths, elevations, dead, table)
}

fn first_at(detector: Detector, energy: Int) -> Size {
  claim result < detector.bins()

  detector.bin(energy, 0, 0)
}

fn set_up(detector: Detector, allowance: Int, sigmas: F64) -> Encoder fails BadInput {
  claim never panics
  claim succeeds == (allowance >= 33 and sigmas.is_finite() and sigmas >= 0.0)
  claim if succeeds {
    identical(result.detector(), detector) and result.max_allowance == allowance
  }

  Encoder(detector, allowance, sigmas)
}

fn send(edit encoder: Encoder, counts: [u32], edit packet: [u8]) -> Size fails BadInput {
  spec detector = old encoder.detector()

  claim never allocates
  claim never panics
  claim terminates
  claim succeeds
    == (counts.size == detector.bins() and 33 <= packet.size <= old encoder.max_allowance)
  claim if fails { packet == old packet }
  claim if succeeds {
    result <= packet.size and every number: Int? {
      flyby.decode(detector, packet[..result], number) returns sweep
        and sweep.total + sweep.dead_total == counts.sum()
        and sweep.counts.sum() == sweep.total
        and every pool in sweep.pools {
          counted = pool.bins.sum(bin => Int(counts.get(bin) else 0))
          (pool.count - counted) * (pool.count - counted) <= counted
        }
    }
  }

  encoder.encode(counts, edit packet)
}

fn watch(edit encoder: Encoder, counts: [u32], edit packet: [u8], watched: [Int]) -> Size
    fails BadInput {
  spec detector = old encoder.detector()

  claim never allocates
  claim never panics
  claim terminates
  claim succeeds
    == (counts.size == detector.bins()
      and 33 <= packet.size <= old encoder.max_allowance
      and every bin in watched { 0 <= bin < detector.bins() })
  claim if fails { packet == old packet }
  claim if fails :no_such_watched_bin(bin) { watched.has(bin) and not (0 <= bin < counts.size) }
  claim if succeeds and packet.size >= 33 + 8 * watched.size {
    flyby.decode(detector, packet[..result], none) returns sweep and every bin in watched {
      detector.is_dead[bin] or sweep.pools.any(pool => pool.bins == [bin])
    }
  }

  encoder.encode(counts, edit packet, watched)
}

fn receive(detector: Detector, packet: [u8], number: Int?) -> Sweep fails BadPacket {
  claim never panics
  claim terminates
  claim if packet.size < 4 { fails :bad_checksum }
  claim if succeeds {
    result.counts.size == detector.bins()
      and result.counts.sum() == result.total
      and every count in result.counts { count >= 0 }
  }

  claim if succeeds {
    every bin, is_dead in detector.is_dead {
      result.pools.count(pool => pool.bins.has(bin)) == if is_dead { 0 } else { 1 }
        and if is_dead { result.counts[bin] == 0 }
    }
  }

  claim if succeeds {
    every pool in result.pools {
      (every bin in pool.bins { bin < detector.bins() })
        and (every at in 1..pool.bins.size { pool.bins[at - 1] < pool.bins[at] })
        and pool.count == pool.bins.sum(bin => result.counts[bin])
        and pool.exposure == pool.bins.sum(bin => detector.exposure(bin))
        and every bin in pool.bins {
          (result.counts[bin] * pool.exposure - pool.count * detector.exposure(bin)).abs()
            < pool.exposure
        }
    }
  }

  flyby.decode(detector, packet, number)
}

pub proof fn numbers_keep_the_pools(detector: Detector, packet: [u8], number: Int) {
  claim if flyby.decode(detector, packet, none) returns plain
      and flyby.decode(detector, packet, number) returns numbered {
    plain.total == numbered.total and plain.pools == numbered.pools
  }

  flyby.number_only_moves_leftovers(detector, packet, none, number)
}

fn main() {
  detector = describe(2, 2, 1, [3], [1, 2, 3, 0])
  var encoder = set_up(detector, 64, 3.0), packet = [u8(0); 64]
  _ = watch(edit encoder, [100, 200, 300, 7], edit packet, [1])
  size = send(edit encoder, [100, 200, 300, 7], edit packet)
  sweep = receive(detector, packet[..size], 1)
  Console.print("{sweep.counts[first_at(detector, 1)]} of {sweep.counts}")
}
