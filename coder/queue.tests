type Step = push(u8) | pop

test "a queue agrees with a sorted list" (steps: List<Step>) {
  var queue = Queue(steps.size), model = List<Int>()
  for step in steps {
    match step {
      :push(item) => {
        queue.push(item, F64(item))
        model.push(item)
        model.sort()
      }
      :pop => expect queue.pop() == model.pop()
    }
  }

  while model.pop() is some(item) { expect queue.pop() == item }
  expect queue.pop() is none
}
