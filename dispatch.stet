// Holds requests from when they arrive until they finish, so that a core can be taken away at any
// moment. Each request is in one queue or on one core, and only `finish` lets it go.
//
// A request should carry its own progress. One that's interrupted is handed to its next core just
// as the last one left it.

pub module

import ./congestion

pub type Counters = congestion.Counters

pub data Running<Request: Owned> { queue: Size, request: Request }

pub type Dispatcher<Request: Owned> {
  pub readonly queues: List<Deque<Request>>,
  pub readonly running: List<Running<Request>?>,  // What each core is processing.
  pub readonly counters: List<Counters>,          // For each queue, what `Allocator.look` needs.
}

pub fn Dispatcher.new(core_count: Size, queue_count: Size) -> Dispatcher<Request> {
  Dispatcher {
    queues: List.filled_by(queue_count, _ => Deque<Request>()),
    running: List<Running<Request>?>.filled_by(core_count, _ => none),
    counters: List.filled(queue_count, Counters {}),
  }
}

// Adds a request to the back of a queue.
pub fn Dispatcher.submit(edit self, queue: Size, take request: Request) {
  require queue < @queues.size

  @queues[queue].push_back(request)
  @counters[queue].added += 1
}

// Moves the request at the front of a queue to a core that has none. Returns false if the queue is
// empty.
pub fn Dispatcher.start(edit self, core: Size, queue: Size) -> Bool {
  require core < @running.size, queue < @queues.size, @running[core] is none

  request = @queues[queue].pop_front() else return false
  @running[core] = Running { queue, request }
  @counters[queue].taken += 1
  true
}

// Lends the request that a core is processing, so that its progress can be recorded.
pub fn Dispatcher.current(self, core: Size) -> edit Request? {
  edit running = try @running[core]
  running.request
}

// Puts a core's request, if it has one, back at the front of its queue. Call this for each Grant.
pub fn Dispatcher.interrupt(edit self, core: Size) {
  require core < @running.size

  Running { queue, request } = @running[core].take() else return
  @queues[queue].push_front(request)
  @counters[queue].taken -= 1
}

// Takes the request off a core for good. Returns none if the core has none, as after an interrupt.
pub fn Dispatcher.finish(edit self, core: Size) -> Request? {
  require core < @running.size

  running = try @running[core].take()
  take running.request
}
