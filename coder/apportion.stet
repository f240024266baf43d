// Shares a pool's count among bins whose exposures differ.
//
// Such bins can't take turns for the leftover counts, since each is due a different fraction of
// one. Nor can the fractions be carried from bin to bin, as that keeps in step with an axis for
// some tables and counts. So each share is worked out to 15 binary places, and the places are
// rounded off one at a time. Bins that have a 1 in the last place go in pairs, one up and one down,
// which keeps the sum. Each is as likely to go up as down, which keeps its share on average.

import random { Rng }
import ./detector { Detector }
import ./scale { Count }

// As many as leave room for a Count in an Int.
const places = 15

// Returns what each bin gets, which is its share of the count, rounded down or up. The sweep's
// total and its number decide which.
pub fn apportion(
  detector: Detector,
  ratios: [u32],
  count: Count,
  bins: [Size],
  total: Count,
  number: Int?,
) -> List<Int> {
  var rng = random.stream(random.stream(number else 0, total).next(), bins[0])
  var parts = divide(count << places, bins.map(bin => ratios[bin]), edit rng)
  lines = Lines(detector, bins)
  for _ in 0..places { halve(edit parts, lines, edit rng) }
  parts
}

// Divides an amount in these ratios, carrying each remainder to the next. The first carry is drawn
// at random, so that even the smallest share is met on average.
fn divide(amount: Int, ratios: [u32], edit rng: Rng) -> List<Int> {
  whole = ratios.sum(ratio => Int(ratio))
  var parts = List<Int>(), carry = Int(rng.next() % u64(whole))
  for ratio in ratios {
    due = i128(amount) * ratio + carry
    parts.push(Int(due / whole))
    carry = Int(due % whole)
  }

  parts
}

// Halves each part, and their sum. Of two odd parts, the one whose lines have had less is rounded
// up. A coin settles a tie, as it does for the first pair, so every outcome is as likely as its
// opposite.
fn halve(edit parts: [Int], lines: Lines, edit rng: Rng) {
  var leans = List.filled(lines.count, 0), waiting: Size? = none
  for at in 0..parts.size {
    is_odd = parts[at] % 2 == 1
    parts[at] /= 2
    if not is_odd { continue }
    other = waiting.take() else {
      waiting = at
      continue
    }

    lead =
      lines.through[at].sum(line => leans[line]) - lines.through[other].sum(line => leans[line])
    (up, down) = if lead < 0 or lead == 0 and rng.next() % 2 == 0 {
      (at, other)
    } else {
      (other, at)
    }

    parts[up] += 1
    for line in lines.through[up] { leans[line] += 1 }
    for line in lines.through[down] { leans[line] -= 1 }
  }
}

// The sets of bins that have to be kept near their shares, numbered from 0. Each bin is in four:
// its azimuth, its elevation, its direction at all energies, and its ring of all azimuths. An
// energy needs no such care, since its bins come one after another, and so are paired with each
// other.
type Lines { count: Size, through: List<[Size; 4]> }

fn Lines.new(detector: Detector, bins: [Size]) -> Lines {
  var numbers = Map<Int, Size>(), through = List<[Size; 4]>()
  for bin in bins {
    (row, elevation) = (bin / detector.elevations, bin % detector.elevations)
    (energy, azimuth) = (row / detector.azimuths, row % detector.azimuths)
    direction = azimuth * detector.elevations + elevation
    ring = energy * detector.elevations + elevation
    var lines = [Size(0); 4]
    for kind, place in [azimuth, elevation, direction, ring] {
      lines[kind] = numbers.get_or_insert(4 * place + kind, numbers.size)
    }

    through.push(lines)
  }

  Lines { count: numbers.size, through }
}
