// Remembers which tallies can't beat a pool's best split so far, so that nearly all of its windows
// are ruled out by a lookup.
//
// For a given number of bins, the significance is convex in the count. So a count that lies between
// two that lost loses too, and stays a loser, since the significance to beat only rises. That
// takes bins of equal exposure.

import ./noise { BinCount }
import ./sums { PackedTally, unpack }

// It starts out empty.
data Range { least: PackedTally = u64.max_value(), most: PackedTally = 0 }

// There's a range for each number of bins.
pub type Losers { ranges: List<Range> }

pub spec fn Losers.has_room_for(self, bins: Int) -> Bool { @ranges.size > bins }

pub fn Losers.new(bins: BinCount) -> Losers { Losers { ranges: List.filled(bins + 1, Range {}) } }

// Starts afresh, for a pool of this many bins.
pub fn Losers.clear(edit self, bins: BinCount) {
  claim @is_clear_for(bins)

  @ranges[..=bins].fill(Range {})
}

// Whether no part of a pool of this many bins is ruled out.
pub spec fn Losers.is_clear_for(self, bins: Int) -> Bool {
  @has_room_for(bins) and every size in 0..=bins { @ranges[size].least > @ranges[size].most }
}

pub inline fn Losers.has(self, tally: PackedTally) -> Bool {
  range = @ranges[unpack(tally).bins]
  range.least <= tally <= range.most
}

pub inline fn Losers.add(edit self, tally: PackedTally) {
  edit range = @ranges[unpack(tally).bins]
  range = Range { least: min(range.least, tally), most: max(range.most, tally) }
}
