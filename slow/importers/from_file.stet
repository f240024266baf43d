// Encodes and decodes a sweep of which nothing is known until it runs.

import flyby { Detector, Encoder }
import io
import json { Json }

data Job {
  layout: [Int; 3],
  dead: List<Int>,
  table: List<Int>?,
  allowance: Size,
  sigmas: F64,
  number: Int?,
  counts: List<u32>,
}

Job is Json

fn main() {
  job = json.decode<Job>(io.read_text("job.json"))
  [energies, azimuths, elevations] = job.layout
  detector = Detector(energies, azimuths, elevations, job.dead, job.table)

  var encoder = Encoder(detector, job.allowance, job.sigmas)
  var packet = List.filled(job.allowance, u8(0))
  size = encoder.encode(job.counts, edit packet)
  sweep = flyby.decode(detector, packet[..size], job.number)
  Console.print("{size} bytes, counts {sweep.counts}")
}
