// Fits a sweep of a spacecraft's particle counts into one packet.

pub module

import ./coder/decoder
import ./coder/detector as layout
import ./coder/encoder
import ./coder/packet as framing
import ./coder/scale

pub type Exposure = layout.Exposure

pub type Count = scale.Count
pub type Detector = layout.Detector
pub type Extent = layout.Extent
pub type BadDetector = layout.BadDetector
pub type BadPacket = framing.BadPacket
pub type Encoder = encoder.Encoder
pub type BadInput = encoder.BadInput
pub type Pool = decoder.Pool
pub type Sweep = decoder.Sweep

// Any sweep fits in a packet of this many bytes.
pub const min_allowance = encoder.min_allowance

// Rebuilds a sweep. The packet has to be just the bytes that the encoder wrote, without padding.
//
// Give each sweep its own `number`, such as its frame's count or its time, so that sweeps can be
// added up bin by bin. It changes only which of a pool's bins have their shares rounded up.
pub fn decode(detector: Detector, packet: [u8], number: Int? = none) -> Sweep fails BadPacket {
  claim never panics
  claim terminates
  claim same as decoder.decode  // The claims of `Encoder.encode` name that function.
  claim if not framing.has_checksum(packet, detector.fingerprint) { fails :bad_checksum }
  claim if succeeds { result.counts.size == detector.bins() }
  claim if succeeds { result.counts.sum() == result.total }
  claim if succeeds {
    every count in result.counts { count >= 0 }
  }

  claim if succeeds {
    every bin, is_dead in detector.is_dead {
      if is_dead { result.counts[bin] == 0 }
    }
  }

  // Each live bin is in exactly one pool, and a dead bin is in none.
  claim if succeeds {
    every bin, is_dead in detector.is_dead {
      result.pools.count(pool => pool.bins.has(bin)) == if is_dead { 0 } else { 1 }
    }
  }

  // A pool lists some bins, each once and in order, and its count is the sum of theirs.
  claim if succeeds {
    every pool in result.pools {
      pool.bins.size > 0
        and (every bin in pool.bins { bin < detector.bins() })
        and (every at in 1..pool.bins.size { pool.bins[at - 1] < pool.bins[at] })
        and pool.count == pool.bins.sum(bin => result.counts[bin])
    }
  }

  claim if succeeds {
    every pool in result.pools {
      pool.exposure == pool.bins.sum(bin => detector.exposure(bin))
    }
  }

  // Each pool is at the middle of its range, but for the highest ones, which make up the total.
  claim if succeeds { decoder.follow_rounding_rule(result.pools) }

  // Each bin is less than one count from its share, which is its pool's count, times its exposure,
  // divided by the pool's exposure.
  claim if succeeds {
    every pool in result.pools {
      every bin in pool.bins {
        (result.counts[bin] * pool.exposure - pool.count * detector.exposure(bin)).abs()
          < pool.exposure
      }
    }
  }

  decoder.decode(detector, packet, number)
}

// A sweep's number changes nothing but which of a pool's bins get its leftover counts.
pub proof fn number_only_moves_leftovers(detector: Detector, packet: [u8], a: Int?, b: Int?) {
  require packet.size <= Size.max_items()  // Any packet that a program can hold meets this.
  claim (decode(detector, packet, a) succeeds) == (decode(detector, packet, b) succeeds)
  claim if decode(detector, packet, a) returns first
      and decode(detector, packet, b) returns second {
    first.total == second.total
      and first.dead_total == second.dead_total
      and first.pools == second.pools
  }
}
