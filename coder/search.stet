// Keeps track of which pool each bin is in, and finds a pool's most significant split.

part proofs/search

import ./cost { least_overhead, overhead, pool_bits }
import ./detector { Detector, bins_have_places, max_exposure }
import ./lists { filter_twice, rising_is_filter, sum_over }
import ./losers { Losers }
import ./noise { Sample, Tally, may_exceed, noise_limit, significance }
import ./queue { Priority }
import ./scale { Count, level_of }
import ./split {
  Block, Cover, Split, box_divides_bins, max_split_bits, split_covers_block, whole, window_on,
}
import ./sums { PackedTally, Row, Sums, Weights, unpack, weights_of }

// A pool while it's being encoded. Its bins are those with its label, which are all in its block.
// `dead_bins` is how many of the block's bins are dead.
pub data Region {
  label: u32,
  block: Block,
  tally: Tally,
  dead_bins: Size,
  bins: ProofOnly<List<Int>>,
}

// The dead bins in a part of the region's block. Counting them is slow, and seldom needed.
fn Region.dead_bins_in(self, box: Block, detector: Detector) -> Size {
  proved require box.is_part_of(detector)
  claim never panics

  if @dead_bins == 0 or box == @block { @dead_bins } else { box.dead_count(detector) }
}

// Whether the region's bins are in its block, and its tally is theirs.
pub spec fn Region.is_true(self, detector: Detector, counts: [u32]) -> Bool {
  @block.is_part_of(detector)
    and (every bin in @bins { @block.has(detector, bin) })
    and is_tally_of(@tally, @bins, counts)
    and @tally.bins > 0
}

pub spec fn is_tally_of(tally: Tally, bins: [Int], counts: [u32]) -> Bool {
  tally.bins == bins.size and tally.count == sum_over(bins, counts)
}

// A split that a region could take, and the bits that it would add to the packet.
pub data Offer { split: Split, inside: Tally, significance: Priority, bits: Int }

// Whether the offer has the true tally and cost of a split that leaves bins on both sides.
pub spec fn Offer.is_for(self, region: Region, detector: Detector, counts: [u32]) -> Bool {
  region.block.allows(@split)
    and is_tally_of(@inside, region.block.inside(@split).within(detector, region.bins), counts)
    and 0 < @inside.bins < region.tally.bins
    and @inside.count <= region.tally.count
    and @bits == region.block.split_bits(@split) + overhead(region.tally.count, @inside.count)
}

const dead_label = u32.max_value()

pub type Search {
  pub readonly detector: Detector,
  sigmas: F64,
  labels: List<u32>,
  next_label: u32 = 0,
  // These are for the region that's being searched. If the detector has ratios, `exposures` sums
  // them as if they were counts.
  sums: Sums,
  exposures: Sums?,
  losers: Losers,
}
  claim @labels.size == @detector.bins() and @sums.has_room_for(@detector)
  claim @losers.has_room_for(@detector.bins())
  claim if @exposures is some(exposures) {
    exposures.has_room_for(@detector)
  } else {
    @detector.ratios is none
  }
  claim every bin, label in @labels { label == dead_label or @detector.is_live(bin) }

// Whether the region's bins are just those that have its label.
pub spec fn Search.has(self, region: Region) -> Bool {
  region.label < @next_label and region.bins == labeled(@labels, region.label)
}

// Whether the labels in use are the first `count`.
pub spec fn Search.has_regions(self, count: Int) -> Bool {
  @next_label == count and every label in @labels { label < count or label == dead_label }
}

spec fn labeled(labels: [u32], label: Int) -> [Int] {
  range_list(0, labels.size).filter(bin => labels.get(bin) is some(each) and each == label)
}

pub fn Search.new(take detector: Detector, sigmas: F64) -> Search {
  claim identical(result.detector, old detector)

  Search {
    sigmas,
    labels: List.filled(detector.bins(), dead_label),
    sums: Sums(detector),
    exposures: if detector.ratios is none { none } else { Sums(detector) },
    losers: Losers(detector.bins()),
    detector,
  }
}

// Puts all the live bins in one region. Returns it, and the sum of what the dead bins reported.
pub fn Search.start(edit self, counts: [u32]) -> (Region, Count) {
  require counts.size == @labels.size
  claim never panics
  claim @has_regions(1) and @has(result.0) and result.0.is_true(@detector, counts)
  claim result.0.block == whole(@detector) and result.0.bins == @detector.live_bins()
  claim result.1 == sum_over(@detector.dead_bins(), counts)

  var live = Tally {}, dead_total: Count = 0
  for bin, is_dead in @detector.is_dead {
    invariant every each in 0..bin {
      @labels[each] == if @detector.is_dead[each] { dead_label } else { 0 }
    }

    invariant is_tally_of(live, range_list(0, bin).filter(each => @detector.is_live(each)), counts)
    invariant dead_total
      == sum_over(range_list(0, bin).filter(each => not @detector.is_live(each)), counts)
    invariant live.bins <= bin and live.count + dead_total <= bin * u32.max_value()

    @labels[bin] = if is_dead { dead_label } else { 0 }
    if is_dead {
      dead_total += counts[bin]
    } else {
      live.add(Tally { bins: 1, count: counts[bin] })
    }
  }

  @next_label = 1
  proof bins_have_places(@detector)
  (
    Region {
      label: 0,
      block: whole(@detector),
      tally: live,
      dead_bins: @detector.bins() - live.bins,
      bins: proof_only(@detector.live_bins()),
    },
    dead_total,
  )
}

// Carries out a split, and returns the inside and the rest.
pub fn Search.divide(
  edit self,
  counts: ProofOnly<List<u32>>,
  region: Region,
  offer: Offer,
) -> (Region, Region) {
  spec used = old @next_label

  proved require @has_regions(used) and used < @detector.bins() and @has(region)
  proved require region.is_true(@detector, counts) and offer.is_for(region, @detector, counts)
  claim never panics
  claim @has_regions(used + 1) and @has(result.0) and @has(result.1)
  claim result.0.is_true(@detector, counts) and result.1.is_true(@detector, counts)
  claim result.0.label == used and result.1.label == region.label
  claim result.0.block == region.block.inside(offer.split)
    and result.1.block == region.block.rest(offer.split)
  claim result.0.bins == result.0.block.within(@detector, region.bins)
    and result.0.tally == offer.inside
  claim result.1.bins == result.0.block.outside(@detector, region.bins)
  claim result.1.tally.count == region.tally.count - offer.inside.count
  claim every other: Region {
    if (old self).has(other) and other.label != region.label { @has(other) }
  }

  box = region.block.inside(offer.split)
  inside = Region {
    label: @next_label,
    block: box,
    tally: offer.inside,
    dead_bins: region.dead_bins_in(box, @detector),
    bins: proof_only(box.within(@detector, region.bins)),
  }

  @next_label += 1
  for (start, end) in box.rows(@detector) {
    invariant _rest.block == box and identical(_rest.detector, @detector)
    invariant has_relabeled(
      @detector,
      box,
      _rest.position(),
      old @labels,
      @labels,
      region.label,
      inside.label,
    )
    decreases @detector.bins() - _rest.position()

    for bin in start..end {
      invariant has_relabeled(@detector, box, bin, old @labels, @labels, region.label, inside.label)

      @labels[bin] = if @labels[bin] == region.label { inside.label } else { @labels[bin] }
    }
  }

  proof relabels(@detector, box, old @labels, @labels, region.label, inside.label)
  proof split_covers_block(@detector, region.block, offer.split)
  proof box_divides_bins(@detector, box, region.bins, counts)
  rest = Region {
    label: region.label,
    block: region.block.rest(offer.split),
    tally: region.tally.without(offer.inside),
    dead_bins: region.dead_bins_in(region.block.rest(offer.split), @detector),
    bins: proof_only(box.outside(@detector, region.bins)),
  }

  (inside, rest)
}

// Returns the split that lifts just this bin out of a region that spans the whole detector, however
// little it stands out. There's none if the bin isn't in the region, or is already alone there.
pub fn Search.lone_offer(self, counts: [u32], region: Region, bin: Size) -> Offer? {
  proved require bin < counts.size and counts.size == @labels.size
  proved require @has(region) and region.is_true(@detector, counts)
  proved require region.block == whole(@detector)
  claim never panics
  claim (result is none) == (not region.bins.has(bin) or region.bins == [bin])
  claim if result is some(offer) {
    offer.is_for(region, @detector, counts)
      and offer.split is :window(_)
      and offer.bits <= 64
      and region.block.inside(offer.split).within(@detector, region.bins) == [bin]
  }

  if @labels[bin] != region.label or region.tally.bins < 2 { return none }

  split = window_on(@detector, bin)
  proof box_has_one_bin(@detector, region.block.inside(split), @labels, region.label, bin)
  proof box_divides_bins(@detector, region.block.inside(split), region.bins, counts)
  proof one_bin_is_cheap(region.tally.count, counts[bin])
  inside = Tally { bins: 1, count: counts[bin] }
  bits = region.block.split_bits(split) + overhead(region.tally.count, inside.count)
  Offer { split, inside, significance: F64.infinity(), bits }
}

// Returns the most significant of the region's splits that exceed noise and fit in `room` bits.
pub fn Search.best_offer(edit self, counts: [u32], region: Region, room: Int) -> Offer? {
  proved require counts.size == @labels.size and @has(region) and region.is_true(@detector, counts)
  proved require 0 <= room <= 1 << 60
  claim never panics
  claim if result is some(offer) {
    offer.is_for(region, @detector, counts) and offer.bits <= room
  }

  if region.tally.bins < 2 or region.tally.count == 0 { return none }

  @sums.fill(@detector, region.block, counts, @labels, region.label)
  proof weights_give_tallies(@detector, counts, @labels, region)
  limit = noise_limit(region.tally.bins, region.dead_bins, @sigmas)
  spec truth = Truth { weights: @sums.weights, counts }
  if @detector.ratios is some(ratios) and edit @exposures is some(exposures) {
    exposures.fill(@detector, region.block, ratios, @labels, region.label)
    proof weights_give_exposures(@detector, ratios, @labels, region)
    var contest = Contest(region, unpack(exposures.total()).count, room, limit, proof_only(truth))
    try_by_exposure(edit @sums, edit exposures, edit contest)
    return contest.best
  }

  var contest = Contest(region, region.tally.bins, room, limit, proof_only(truth))
  @sums.each_cut((axis, at, below) => {
    contest.consider(:cut(axis, at), below, unpack(below).bins)
  })

  @losers.clear(region.tally.bins)
  try_windows(edit @sums, edit @losers, edit contest)
  contest.best
}

// Tries the same splits in the same order, where the bins' exposures differ. Two windows with as
// many bins needn't then expect as many counts, so `Losers` can't rule any out.
inline fn try_by_exposure(edit sums: Sums, edit exposures: Sums, edit contest: Contest) {
  proved require sums.is_filled() and sums.block == contest.region.block
  proved require exposures.is_filled()
    and exposures.block == sums.block
    and exposures.row_axis() == sums.row_axis()
  proved require identical(sums.weights, contest.truth.weights)
    and contest.has_exposures(exposures.weights)
  claim never panics

  sums.each_cut((axis, at, below) => {
    twin = exposures.below(axis, at)
    proof twin_is_exposure(contest, exposures.weights, :cut(axis, at), below, twin)
    contest.consider(:cut(axis, at), below, unpack(twin).count)
  })

  sums.each_row(row => try_row_by_exposure(row, edit exposures, edit contest))
}

inline fn try_row_by_exposure(row: Row, edit exposures: Sums, edit contest: Contest) {
  proved require row.is_of(contest.truth.weights, contest.region.block)
  proved require exposures.is_filled() and exposures.block == contest.region.block
  proved require exposures.row_axis() == row.axis and contest.has_exposures(exposures.weights)
  claim never panics
  claim exposures.is_filled()

  if not contest.may_fit(row, :all) { return }
  prove contest.is_inside(row.window(:all), row.total)
  total = exposures.fill_twin(row)
  twin = exposures.twin_of(row, total)
  prove twin.window(:all) == row.window(:all)
  proof twin_is_exposure(contest, exposures.weights, row.window(:all), row.total, twin.total)
  contest.consider(row.window(:all), row.total, unpack(twin.total).count)

  block = contest.region.block
  if not contest.may_fit(row, :around(block.spans[row.axis].start, 0)) { return }
  for reach in 0..block.reaches(row.axis) {
    row.each_center(reach, (center, inside) => {
      exposed = twin.around(center, reach)
      spec window = row.window(:around(center, reach))
      prove inside == row.tally(:around(center, reach))
        and twin.window(:around(center, reach)) == window
      proof inside_is_part(contest, window, inside)
      proof twin_is_exposure(contest, exposures.weights, window, inside, exposed)

      // `consider` would build each window before its score is known, which is slow.
      score = contest.better_score(unpack(inside), unpack(exposed).count) else return
      contest.enter(row.window(:around(center, reach)), inside, score)
    })
  }
}

inline fn try_windows(edit sums: Sums, edit losers: Losers, edit contest: Contest) {
  // What lost in another pool could win in this one.
  proved require losers.is_clear_for(contest.region.tally.bins)
  proved require contest.exposure == contest.region.tally.bins
  proved require sums.is_filled() and sums.block == contest.region.block
  proved require identical(sums.weights, contest.truth.weights)
  claim never panics

  sums.each_row(row => try_row(row, edit losers, edit contest))
}

inline fn try_row(row: Row, edit losers: Losers, edit contest: Contest) {
  proved require row.is_of(contest.truth.weights, contest.region.block)
  proved require losers.has_room_for(contest.region.tally.bins)
  proved require contest.exposure == contest.region.tally.bins
  claim never panics

  if not contest.may_fit(row, :all) { return }
  prove contest.is_inside(row.window(:all), row.total)
  proof inside_is_part(contest, row.window(:all), row.total)
  if not losers.has(row.total) { try_window(row, :all, row.total, edit losers, edit contest) }

  // The row's other windows all take the same bits.
  block = contest.region.block
  if not contest.may_fit(row, :around(block.spans[row.axis].start, 0)) { return }
  for reach in 0..block.reaches(row.axis) {
    row.each_center(reach, (center, inside) => {
      prove inside == row.tally(:around(center, reach))
      proof inside_is_part(contest, row.window(:around(center, reach)), inside)
      if losers.has(inside) { return }
      try_window(row, :around(center, reach), inside, edit losers, edit contest)
    })
  }
}

inline fn try_window(
  row: Row,
  cover: Cover,
  inside: PackedTally,
  edit losers: Losers,
  edit contest: Contest,
) {
  proved require contest.is_inside(row.window(cover), inside)
  proved require losers.has_room_for(contest.region.tally.bins)
  proved require contest.exposure == contest.region.tally.bins
  claim never panics

  proof inside_is_part(contest, row.window(cover), inside)
  if contest.better_score(unpack(inside), unpack(inside).bins) is some(score) {
    contest.enter(row.window(cover), inside, score)
  } else {
    losers.add(inside)
  }
}

type Contest {
  region: Region,
  exposure: Count,
  room: Int,
  // The most that the room can leave for the split itself, however the count is divided.
  split_room: Int,
  to_beat: F64,
  best: Offer? = none,
  truth: ProofOnly<Truth>,
}
  claim @truth.gives_tallies(@region)
  claim if @best is some(offer) {
    offer.is_for(@region, @truth.weights.detector, @truth.counts) and offer.bits <= @room
  }

fn Contest.new(
  region: Region,
  exposure: Count,
  room: Int,
  to_beat: F64,
  truth: ProofOnly<Truth>,
) -> Contest {
  proved require truth.gives_tallies(region)

  Contest {
    region,
    exposure,
    room,
    split_room: room - least_overhead(region.tally.count),
    to_beat,
    truth,
  }
}

// False only if the window can't fit, whatever it holds. As the packet fills, most pools are
// searched again, and a window that doesn't fit would be scored without ever raising the score to
// beat.
inline fn Contest.may_fit(self, row: Row, cover: Cover) -> Bool {
  claim never panics

  @split_room >= max_split_bits or @region.block.split_bits(row.window(cover)) <= @split_room
}

// Makes a split the best, if it has a better score and it fits.
inline fn Contest.consider(edit self, split: Split, inside: PackedTally, exposure: Count) {
  proved require @is_inside(split, inside) and @is_exposure_of(unpack(inside), exposure)
  claim never panics

  proof inside_is_part(self, split, inside)
  if @better_score(unpack(inside), exposure) is some(score) { @enter(split, inside, score) }
}

// The significance of a split with this inside, if it's the highest so far.
inline fn Contest.better_score(self, inside: Tally, exposure: Count) -> Priority? {
  proved require inside.count <= @region.tally.count and @is_exposure_of(inside, exposure)
  claim never panics
  claim if result is not none { 0 < inside.bins < @region.tally.bins }

  part = Sample { exposure, count: inside.count }
  pool = Sample { exposure: @exposure, count: @region.tally.count }
  if not (0 < inside.bins < @region.tally.bins and may_exceed(part, pool, @to_beat)) { return none }
  score = significance(part, pool)
  if score > @to_beat { score } else { none }
}

// Makes a split with a better score the best, if it fits.
fn Contest.enter(edit self, split: Split, packed: PackedTally, score: Priority) {
  proved require @is_inside(split, packed)
  proved require 0 < unpack(packed).bins < @region.tally.bins
  claim never panics

  inside = unpack(packed)
  bits = @region.block.split_bits(split) + overhead(@region.tally.count, inside.count)
  if bits > @room { return }

  @to_beat = score
  @best = Offer { split, inside, significance: score, bits }
}
