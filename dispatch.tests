import ./congestion

data Payment { id: Int, steps_done: Int = 0 }

fn Dispatcher.must_start(edit self, core: Size, queue: Size) -> Turn {
  @start(core, queue) else panic("the queue has a request")
}

test "an interrupted request resumes first, on any core, with its progress" {
  var dispatcher = Dispatcher<Payment>.new(2, 1)
  for id in [7, 8] { dispatcher.submit(0, Payment { id }) }
  first = dispatcher.must_start(0, 0)
  if edit dispatcher.current(first) is some(payment) { payment.steps_done = 3 }
  dispatcher.interrupt(0)
  expect dispatcher.finish(first) is none
  second = dispatcher.must_start(1, 0)
  expect dispatcher.finish(second) == Payment { id: 7, steps_done: 3 }
  expect dispatcher.finish(second) is none
}

test "a worker that has lost its core can't touch the next request there" {
  var dispatcher = Dispatcher<Payment>.new(1, 2)
  dispatcher.submit(0, Payment { id: 7 })
  dispatcher.submit(1, Payment { id: 8 })
  lost = dispatcher.must_start(0, 0)
  dispatcher.interrupt(0)
  next = dispatcher.must_start(0, 1)

  // Word from the first payment's worker crossed with the grant, and only arrives now.
  if edit dispatcher.current(lost) is some(payment) { payment.steps_done = 3 }
  expect dispatcher.finish(lost) is none
  expect dispatcher.finish(next) == Payment { id: 8 }
}

test "a request that's put back counts as lingering until it's resumed" {
  var dispatcher = Dispatcher<Int>.new(1, 1)
  dispatcher.submit(0, 7)
  expect dispatcher.start(0, 0) is not none
  dispatcher.interrupt(0)
  expect congestion.has_lingering_item(1, dispatcher.counters[0])
  expect dispatcher.start(0, 0) is not none
  expect not congestion.has_lingering_item(1, dispatcher.counters[0])
}

test "a late finish from before a queue was added can't finish someone else's request" {
  var dispatcher = Dispatcher<Text>.new(1, 1)
  dispatcher.submit(0, "pay Ann")
  anns = dispatcher.must_start(0, 0)
  dispatcher.interrupt(0)
  expect dispatcher.add_queue() == 1 and dispatcher.counters[1] == Counters { added: 0, taken: 0 }
  dispatcher.submit(1, "pay Bob")
  bobs = dispatcher.must_start(0, 1)
  expect dispatcher.finish(anns) is none
  expect dispatcher.finish(bobs) == "pay Bob"
  expect dispatcher.queues[0].first() == "pay Ann"
}

test "a turn that's running when a queue is added finishes with its own request" {
  var dispatcher = Dispatcher<Text>.new(1, 1)
  dispatcher.submit(0, "pay Ann")
  turn = dispatcher.must_start(0, 0)
  dispatcher.add_queue()
  expect dispatcher.finish(turn) == "pay Ann"
  expect dispatcher.counters == [Counters { added: 1, taken: 1 }, Counters {}]
}

type Core = Int where 0 <= it < 3
type Queue = Int where 0 <= it < 4  // It's taken modulo the number of queues so far.

// A finish may name any of the last few turns, even one that's over.
type TurnsAgo = Int where 1 <= it <= 4
type Step = submit(Queue) | start(Core, Queue) | interrupt(Core) | finish(TurnsAgo) | add_queue

test "each request finishes exactly once, as cores come and go and queues are added" (
  steps: List<Step>,
) {
  var dispatcher = Dispatcher<Int>.new(3, 2), submitted = List<Int>(), finished = List<Int>()
  var turns = List<(Turn, Int?)>()
  for id, step in steps {
    queue_count = dispatcher.queues.size
    match step {
      :submit(queue) => {
        dispatcher.submit(queue % queue_count, id)
        submitted.push(id)
      }
      :start(core, queue) => if dispatcher.running[core] is none {
        front = dispatcher.queues[queue % queue_count].first()
        if dispatcher.start(core, queue % queue_count) is some(turn) { turns.push((turn, front)) }
      }
      :interrupt(core) => dispatcher.interrupt(core)
      :finish(ago) => {
        (turn, given) = turns.get(turns.size - ago) else continue
        done = dispatcher.finish(turn) else continue
        expect done == given
        finished.push(done)
      }
      :add_queue => expect dispatcher.add_queue() == queue_count
    }

    for queue, counters in dispatcher.counters {
      expect Int(counters.added - counters.taken) == dispatcher.queues[queue].size
    }
  }

  for core in 0..3 { dispatcher.interrupt(core) }
  for queue in 0..dispatcher.queues.size {
    while dispatcher.start(0, queue) is some(turn) {
      finished.push(dispatcher.finish(turn) else panic("it started"))
    }
  }

  expect finished.sorted() == submitted
}
