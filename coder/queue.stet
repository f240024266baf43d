// A priority queue in fixed memory. The prelude's Heap may allocate when it's pushed to.

pub type Priority = F64 where not it.is_nan()

data Entry { priority: Priority, item: Size }

// A binary heap, in the first `size` entries.
pub type Queue { entries: List<Entry>, size: Size = 0 } where size <= entries.size
  claim every at in 1..@size { @entries[at].priority <= @entries[(at - 1) / 2].priority }

pub spec fn Queue.capacity(self) -> Int { @entries.size }

// The items that are waiting, in no particular order.
pub spec fn Queue.items(self) -> [Int] { items_of(@entries[..@size]) }

spec fn items_of(entries: [Entry]) -> [Int] { entries.map(entry => entry.item) }

pub fn Queue.new(capacity: Size) -> Queue {
  Queue { entries: List.filled(capacity, Entry { priority: 0.0, item: 0 }) }
}

pub fn Queue.clear(edit self) { @size = 0 }

pub fn Queue.push(edit self, item: Size, priority: Priority) {
  require @size < @entries.size
  claim never panics
  claim @capacity() == old @capacity()
  claim is_permutation(@items(), old @items() + [item])

  var at = @size
  while at > 0 and @entries[(at - 1) / 2].priority < priority {
    invariant is_permutation(
      items_of(@entries[..=@size]).with_item_at(at, item),
      old @items() + [item],
    )
    invariant every i in 1..@size + 1 {
      i == at or @entries[i].priority <= @entries[(i - 1) / 2].priority
    }

    // The new item outranks the entries just below the gap at `at`.
    invariant every i in 1..@size + 1 { (i - 1) / 2 != at or @entries[i].priority <= priority }

    @entries[at] = @entries[(at - 1) / 2]
    at = (at - 1) / 2
  }

  @entries[at] = Entry { priority, item }
  @size += 1
}

// Removes an item with the highest priority.
pub fn Queue.pop(edit self) -> Size? {
  claim never panics
  claim @capacity() == old @capacity()
  claim if result is some(item) {
    is_permutation(old @items(), @items() + [item])
  } else {
    @items().size == 0 and old @items().size == 0
  }

  claim if result is some(item) {
    top = (old @entries)[0]
    item == top.item
      and every entry in (old @entries)[..old @size] { entry.priority <= top.priority }
  }

  if @size == 0 { return none }
  prove every i in 0..@size { @entries[i].priority <= @entries[0].priority }
  top = @entries[0].item
  @size -= 1
  last = @entries[@size]

  var at = 0
  while 2 * at + 1 < @size {
    invariant (at == 0 or at < @size) and @entries.size == old @entries.size
    invariant @size == 0
      or is_permutation(old @items(), @items().with_item_at(at, last.item) + [top])
    invariant every i in 1..@size { @entries[i].priority <= @entries[(i - 1) / 2].priority }
    invariant at == 0 or last.priority <= @entries[(at - 1) / 2].priority

    var child = 2 * at + 1
    if child + 1 < @size and @entries[child + 1].priority > @entries[child].priority { child += 1 }
    if @entries[child].priority <= last.priority { break }
    @entries[at] = @entries[child]
    at = child
  }

  @entries[at] = last
  top
}
