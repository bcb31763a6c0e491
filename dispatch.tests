import ./congestion

data Payment { id: Int, steps_done: Int = 0 }

test "an interrupted request resumes first, on any core, with its progress" {
  var dispatcher = Dispatcher<Payment>.new(2, 1)
  for id in [7, 8] { dispatcher.submit(0, Payment { id }) }
  expect dispatcher.start(0, 0)
  if edit dispatcher.current(0) is some(payment) { payment.steps_done = 3 }
  dispatcher.interrupt(0)
  expect dispatcher.finish(0) is none
  expect dispatcher.start(1, 0)
  expect dispatcher.finish(1) == Payment { id: 7, steps_done: 3 }
  expect dispatcher.finish(1) is none
}

test "a worker that has lost its core can't touch the next request there" {
  var dispatcher = Dispatcher<Payment>.new(1, 2)
  dispatcher.submit(0, Payment { id: 7 })
  dispatcher.submit(1, Payment { id: 8 })
  expect dispatcher.start(0, 0)
  dispatcher.interrupt(0)
  expect dispatcher.start(0, 1)

  // Word from the first payment's worker crossed with the grant, and only arrives now.
  if edit dispatcher.current(0) is some(payment) { payment.steps_done = 3 }
  expect dispatcher.finish(0) is none
  expect dispatcher.running[0]?.request == Payment { id: 8 }
}

test "a request that's put back counts as lingering until it's resumed" {
  var dispatcher = Dispatcher<Int>.new(1, 1)
  dispatcher.submit(0, 7)
  expect dispatcher.start(0, 0)
  dispatcher.interrupt(0)
  expect congestion.has_lingering_item(1, dispatcher.counters[0])
  expect dispatcher.start(0, 0)
  expect not congestion.has_lingering_item(1, dispatcher.counters[0])
}

type Core = Int where 0 <= it < 3
type Queue = Int where 0 <= it < 2
type Step = submit(Queue) | start(Core, Queue) | interrupt(Core) | finish(Core)

test "each request finishes exactly once, however cores come and go" (steps: List<Step>) {
  var dispatcher = Dispatcher<Int>.new(3, 2), submitted = List<Int>(), finished = List<Int>()
  for id, step in steps {
    match step {
      :submit(queue) => {
        dispatcher.submit(queue, id)
        submitted.push(id)
      }
      :start(core, queue) => if dispatcher.current(core) is none {
        _ = dispatcher.start(core, queue)
      }
      :interrupt(core) => dispatcher.interrupt(core)
      :finish(core) => if dispatcher.finish(core) is some(done) { finished.push(done) }
    }

    for queue, counters in dispatcher.counters {
      expect Int(counters.added - counters.taken) == dispatcher.queues[queue].size
    }
  }

  for core in 0..3 { dispatcher.interrupt(core) }
  for queue in 0..2 {
    while dispatcher.start(0, queue) {
      finished.push(dispatcher.finish(0) else panic("it started"))
    }
  }

  expect finished.sorted() == submitted
}
