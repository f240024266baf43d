// A priority queue in fixed memory. The prelude's Heap may allocate when it's pushed to.

data Entry { priority: F64, item: Size }

// A binary heap, in the first `size` entries.
pub type Queue { entries: List<Entry>, size: Size = 0 } where size <= entries.size

pub fn Queue.new(capacity: Size) -> Queue {
  Queue { entries: List.filled(capacity, Entry { priority: 0.0, item: 0 }) }
}

pub fn Queue.clear(edit self) { @size = 0 }

pub fn Queue.push(edit self, item: Size, priority: F64) {
  require @size < @entries.size

  var at = @size
  while at > 0 and @entries[(at - 1) / 2].priority < priority {
    @entries[at] = @entries[(at - 1) / 2]
    at = (at - 1) / 2
  }

  @entries[at] = Entry { priority, item }
  @size += 1
}

// Removes an item with the highest priority.
pub fn Queue.pop(edit self) -> Size? {
  if @size == 0 { return none }
  top = @entries[0].item
  @size -= 1
  last = @entries[@size]

  var at = 0
  while 2 * at + 1 < @size {
    var child = 2 * at + 1
    if child + 1 < @size and @entries[child + 1].priority > @entries[child].priority { child += 1 }
    if @entries[child].priority <= last.priority { break }
    @entries[at] = @entries[child]
    at = child
  }

  @entries[at] = last
  top
}
