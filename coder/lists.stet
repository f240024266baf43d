// Terms and lemmas about lists of bins, for the proofs.

pub spec fn is_rising(bins: [Int]) -> Bool {
  every j in 0..bins.size {
    every i in 0..j { bins[i] < bins[j] }
  }
}

// The sum of these bins' counts.
pub spec fn sum_over(bins: [Int], counts: [Int]) -> Int { bins.sum(bin => counts.get(bin) else 0) }

pub proof fn adds_to_sum(bins: [Int], bin: Int, counts: [Int], more: Int) {
  require is_rising(bins), bins.has(bin), 0 <= bin < counts.size
  claim sum_over(bins, counts.with_item_at(bin, counts[bin] + more))
    == sum_over(bins, counts) + more
}

pub proof fn rising_is_short(bins: [Int], end: Int) {
  require end >= 0, is_rising(bins), every bin in bins { 0 <= bin < end }
  claim bins.size <= end
  decreases bins.size

  if bins.last() is some(last) { rising_is_short(bins[..bins.size - 1], last) }
}

pub proof fn rising_is_filter(bins: [Int], end: Int, is_in: fn(Int) -> Bool) {
  require end >= 0, is_rising(bins), every bin in bins { 0 <= bin < end }
  require every bin in 0..end { bins.has(bin) == is_in(bin) }
  claim bins == range_list(0, end).filter(is_in)
  decreases end

  if end > 0 {
    rising_is_filter(if is_in(end - 1) { bins[..bins.size - 1] } else { bins }, end - 1, is_in)
  }
}

pub proof fn filter_twice(
  bins: [Int],
  first: fn(Int) -> Bool,
  second: fn(Int) -> Bool,
  both: fn(Int) -> Bool,
) {
  require every bin in bins { both(bin) == (first(bin) and second(bin)) }
  claim bins.filter(first).filter(second) == bins.filter(both)
}
