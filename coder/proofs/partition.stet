part of partition

// Whether the bins of the box that are below `end` and had `label` now have `fresh`.
spec fn has_relabeled(
  detector: Detector,
  box: Block,
  end: Int,
  before: [u32],
  after: [u32],
  label: u32,
  fresh: u32,
) -> Bool {
  before.size == after.size and every bin in 0..before.size {
    after[bin]
      == if before[bin] == label and bin < end and box.has(detector, bin) {
        fresh
      } else {
        before[bin]
      }
  }
}

// Giving a fresh label to one label's bins in a box divides those, and leaves the others alone.
proof fn relabels(
  detector: Detector,
  box: Block,
  before: [u32],
  after: [u32],
  label: u32,
  fresh: u32,
) {
  require fresh != label, not before.has(fresh)
  require has_relabeled(detector, box, before.size, before, after, label, fresh)
  claim labeled(after, fresh) == box.within(detector, labeled(before, label))
  claim labeled(after, label) == box.outside(detector, labeled(before, label))
  claim every other: u32 {
    other == label or other == fresh or labeled(after, other) == labeled(before, other)
  }

  all = range_list(0, before.size)
  filter_twice(
    all,
    bin => before.get(bin) is some(each) and each == label,
    bin => box.has(detector, bin),
    bin => after.get(bin) is some(each) and each == fresh,
  )
  filter_twice(
    all,
    bin => before.get(bin) is some(each) and each == label,
    bin => not box.has(detector, bin),
    bin => after.get(bin) is some(each) and each == label,
  )
}
