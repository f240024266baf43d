// Shares a pool's count among its bins at random, if their exposures differ or the sweep has a
// number.
//
// Carrying each share's fraction from bin to bin would keep in step with an axis for some tables
// and counts. So each share is worked out to 15 binary places, and the places are rounded off one
// at a time. Bins that have a 1 in the last place go in pairs, one up and one down, which keeps the
// sum. Each is as likely to go up as down, which keeps its share on average.

import random { Rng }
import ./detector { Detector, max_bins, max_exposure }
import ./scale { Count }

// As many as leave room for a Count in an Int.
const places = 15

// The lead at which a numbered sweep leaves nothing to chance. With 6, some narrow bands of bins
// still add up to faint streaks. A higher one lets each angle stray further from its share.
const sure_lead = 10

// Whether a part is less than one from `amount * ratio / whole`.
pub spec fn is_near(part: Int, amount: Int, ratio: Int, whole: Int) -> Bool {
  opaque

  (part * whole - amount * ratio).abs() < whole
}

spec fn are_shares(parts: [Int], amount: Int, ratios: [u32]) -> Bool {
  parts.size == ratios.size and parts.sum() == amount and every at, part in parts {
    part >= 0 and is_near(part, amount, ratios[at], ratios.sum())
  }
}

proof fn half_is_near(part: Int, half: Int, amount: Int, ratio: Int, whole: Int) {
  require is_near(part, 2 * amount, ratio, whole), -1 <= 2 * half - part <= 1
  claim is_near(half, amount, ratio, whole)
}

// Returns what each bin gets, which is its share of the count, rounded down or up. The sweep's
// total and its number decide which. `ratios` has one for each of these bins.
pub fn apportion(
  detector: Detector,
  ratios: [u32],
  count: Count,
  bins: [Size],
  total: Count,
  number: Int?,
) -> List<Int> {
  proved require 0 < bins.size <= max_bins and ratios.size == bins.size
  proved require every ratio in ratios { 0 < ratio <= max_exposure }
  claim never panics
  claim result.size == bins.size and result.sum() == count
  claim every at, part in result {
    0 <= part <= count and is_near(part, count, ratios[at], ratios.sum())
  }

  var rng = random.stream(random.stream(number else 0, total).next(), bins[0])
  var parts = divide(count << places, ratios, edit rng)
  margins = Margins(detector, bins)
  for done in 0..places {
    invariant are_shares(parts, count * (1 << (places - done)), ratios)

    spec (before, amount) = (parts, count * (1 << (places - done - 1)))
    prove count * (1 << (places - done)) == 2 * amount
    halve(edit parts, margins, number is not none, edit rng)
    prove every at, part in parts { is_near(part, amount, ratios[at], ratios.sum()) } by {
      half_is_near(before[at], part, amount, ratios[at], ratios.sum())
    }
  }

  parts
}

// Divides an amount in these ratios, carrying each remainder to the next. The first carry is drawn
// at random, so that even the smallest share is met on average.
fn divide(amount: Int, ratios: [u32], edit rng: Rng) -> List<Int> {
  proved require amount >= 0 and 0 < ratios.size <= max_bins
  proved require every ratio in ratios { 0 < ratio <= max_exposure }
  claim never panics
  claim are_shares(result, amount, ratios)

  whole = ratios.sum(ratio => Int(ratio))
  var parts = List<Int>(), carry = Int(rng.next() % u64(whole))
  spec first = carry
  for at, ratio in ratios {
    invariant parts.size == at and 0 <= carry < whole
    invariant parts.sum() * whole + carry == amount * ratios[..at].sum() + first
    invariant every i, part in parts { part >= 0 and is_near(part, amount, ratios[i], whole) }

    due = i128(amount) * ratio + carry
    parts.push(Int(due / whole))
    carry = Int(due % whole)
  }

  parts
}

// Halves each part, and their sum. Of two odd parts, one is rounded up and the other down. A
// margin's surplus is how many more of its bins have gone up than down. Each starts at 0, so every
// outcome is as likely as its opposite.
fn halve(edit parts: [Int], margins: Margins, is_numbered: Bool, edit rng: Rng) {
  proved require parts.size == margins.of_bin.size <= max_bins
  proved require parts.sum() % 2 == 0 and every part in parts { part >= 0 }
  claim never panics
  claim 2 * parts.sum() == (old parts).sum()
  claim every at, part in parts { part >= 0 and -1 <= 2 * part - (old parts)[at] <= 1 }

  var surpluses = List.filled(margins.count, 0), waiting: Size? = none
  for at in 0..parts.size {
    invariant surpluses.size == margins.count
      and every surplus in surpluses { surplus.abs() <= 8 * at }

    // The parts so far have been halved, up or down. If they had an odd sum, one that was rounded
    // down is waiting for its pair.
    invariant every i in 0..at { parts[i] >= 0 and -1 <= 2 * parts[i] - (old parts)[i] <= 1 }
    invariant every i in at..parts.size { parts[i] == (old parts)[i] }
    invariant if waiting is some(i) { i < at and 2 * parts[i] + 1 == (old parts)[i] }
    invariant parts.sum() + (old parts)[..at].sum() / 2 + (old parts)[..at].sum() % 2
      == (old parts).sum()
    invariant (waiting is none) == ((old parts)[..at].sum() % 2 == 0)

    is_odd = parts[at] % 2 == 1
    parts[at] /= 2
    if not is_odd { continue }
    other = waiting.take() else {
      waiting = at
      continue
    }

    is_up = goes_up(surpluses, margins.of_bin[at], margins.of_bin[other], is_numbered, edit rng)
    (up, down) = if is_up { (at, other) } else { (other, at) }
    parts[up] += 1
    add_surplus(edit surpluses, margins.of_bin[up], 1)
    add_surplus(edit surpluses, margins.of_bin[down], -1)
  }
}

// Whether the bin in these margins is rounded up, and not its pair in the others. Without a number,
// it's the one whose margins have had less, and a coin settles a tie.
//
// But then one choice can force the next all along a diagonal, which adds up to a streak. So in a
// numbered sweep, the surpluses only weight the coin: hardly at all while they're small, and fully
// once they're large.
inline fn goes_up(
  surpluses: [Int],
  margins: [Size; 4],
  others: [Size; 4],
  is_numbered: Bool,
  edit rng: Rng,
) -> Bool {
  if is_numbered {
    lead = squared_surplus(surpluses, margins) - squared_surplus(surpluses, others)
    return Int(rng.next() % (2 * sure_lead)) < sure_lead - lead
  }

  lead = total_surplus(surpluses, margins) - total_surplus(surpluses, others)
  lead < 0 or lead == 0 and rng.next() % 2 == 0
}

fn total_surplus(surpluses: [Int], margins: [Size; 4]) -> Int {
  surpluses[margins[0]] + surpluses[margins[1]] + surpluses[margins[2]] + surpluses[margins[3]]
}

// Each square keeps its surplus's sign.
fn squared_surplus(surpluses: [Int], margins: [Size; 4]) -> Int {
  proved require every margin in margins {
    margin < surpluses.size and surpluses[margin].abs() <= 8 * max_bins
  }

  claim never panics
  claim result.abs() <= 1 << 40

  margins.sum(margin => surpluses[margin] * surpluses[margin].abs())
}

fn add_surplus(edit surpluses: [Int], margins: [Size; 4], way: Int) {
  proved require way.abs() == 1 and every margin in margins { margin < surpluses.size }
  proved require every surplus in surpluses { surplus.abs() <= 1 << 32 }
  claim never panics
  claim every margin, surplus in surpluses { (surplus - (old surpluses)[margin]).abs() <= 4 }

  for margin in margins { surpluses[margin] += way }
}

// A margin is a set of bins whose sum has to be kept near its share, as in the margin of a table.
// They're numbered from 0, and each bin is in four: its azimuth, its elevation, its direction at
// all energies, and its ring of all azimuths. An energy needs no such care, since its bins come one
// after another, and so are paired with each other.
type Margins { count: Size, of_bin: List<[Size; 4]> }
  claim every margins in @of_bin {
    every margin in margins { margin < @count }
  }

fn Margins.new(detector: Detector, bins: [Size]) -> Margins {
  claim result.of_bin.size == bins.size

  var numbers = Map<Int, Size>(), of_bin = List<[Size; 4]>()
  for bin in bins {
    // The margins are numbered as they're met. An importer's proof doesn't guess these invariants.
    invariant every _, margin in numbers { margin < numbers.size }

    // So the earlier bins' margins stay in range as more are added.
    invariant every margins in of_bin {
      every margin in margins { margin < numbers.size }
    }

    (energy, azimuth, elevation) = detector.place(bin)
    direction = azimuth * detector.elevations + elevation
    ring = energy * detector.elevations + elevation
    var margins = [Size(0); 4]
    for kind, place in [azimuth, elevation, direction, ring] {
      // The same goes for this bin's margins so far.
      invariant (every _, margin in numbers { margin < numbers.size })
        and every each in 0..kind { margins[each] < numbers.size }

      margins[kind] = numbers.get_or_insert(4 * place + kind, numbers.size)
    }

    of_bin.push(margins)
  }

  Margins { count: numbers.size, of_bin }
}
