// Fits a sweep of a spacecraft's particle counts into one packet.

pub module

import ./coder/decoder
import ./coder/detector as layout
import ./coder/encoder
import ./coder/packet as framing
import ./coder/scale

pub type Count = scale.Count
pub type Detector = layout.Detector
pub type Extent = layout.Extent
pub type BadDetector = layout.BadDetector
pub type BadPacket = framing.BadPacket
pub type Encoder = encoder.Encoder
pub type BadInput = encoder.BadInput
pub type Pool = decoder.Pool
pub type Sweep = decoder.Sweep

// Any sweep fits in a packet of this many bytes.
pub const min_allowance = encoder.min_allowance

// Rebuilds a sweep. The packet has to be just the bytes that the encoder wrote, without padding.
pub fn decode(detector: Detector, packet: [u8]) -> Sweep fails BadPacket {
  claim never panics
  claim terminates
  claim if succeeds { result.counts.size == detector.bins() }
  claim if succeeds { result.counts.sum() == result.total }
  claim if succeeds {
    every count in result.counts { count >= 0 }
  }

  claim if succeeds {
    every bin, is_dead in detector.is_dead {
      if is_dead { result.counts[bin] == 0 }
    }
  }

  decoder.decode(detector, packet)
}
