// Holds requests from when they arrive until they finish, so that a core can be taken away at any
// moment. Each request is in one queue or on one core, and only `finish` lets it go.
//
// A request should carry its own progress. One that's interrupted is handed to its next core just
// as the last one left it.

pub module

import ./congestion

pub type Counters = congestion.Counters

// One stay of a request on a core, from its start until it finishes or is interrupted. A worker
// names its turn and not its core, so that word from it that crossed with a grant can't touch the
// next request there. A turn is good only for the Dispatcher that gave it.
pub type Turn { pub readonly core: Size, internal readonly number: Int }

pub Turn is Equal

pub data Running<Request: Owned> { turn: Turn, queue: Size, request: Request }

pub type Dispatcher<Request: Owned> {
  pub readonly queues: List<Deque<Request>>,
  pub readonly running: List<Running<Request>?>,  // What each core is processing.
  pub readonly counters: List<Counters>,          // For each queue, what `Allocator.look` needs.
  internal readonly turn_count: Int = 0,
}
  claim @counters.size == @queues.size
  claim every queue, items in @queues {
    @counters[queue].added - @counters[queue].taken == items.size
  }
  claim every core, now in @running {
    now is not some(running) or (running.turn.core == core and running.turn.number < @turn_count)
  }

pub fn Dispatcher.new(core_count: Size, queue_count: Size) -> Dispatcher<Request> {
  claim result.queues.size == queue_count and every items in result.queues { items.size == 0 }
  claim result.running.size == core_count and every now in result.running { now is none }

  Dispatcher {
    queues: List.filled_by(queue_count, _ => Deque<Request>()),
    running: List<Running<Request>?>.filled_by(core_count, _ => none),
    counters: List.filled(queue_count, Counters {}),
  }
}

// Adds an empty queue, and returns its number, which is the next one.
pub fn Dispatcher.add_queue(edit self) -> ignorable Size {
  claim result == old @queues.size and @queues.size == result + 1 and @queues[result].size == 0
  claim @counters == old @counters + [Counters { added: 0, taken: 0 }]

  // Every request and turn stays as it is.
  claim every queue, items in old @queues { identical(@queues[queue], items) }
  claim identical(@running, old @running) and @turn_count == old @turn_count

  @queues.push(Deque<Request>())
  @counters.push(Counters {})
  @queues.size - 1
}

// Adds a request to the back of a queue.
pub fn Dispatcher.submit(edit self, queue: Size, take request: Request) {
  require queue < @queues.size

  claim has_at_back(@queues[queue], old request, rest: (old @queues)[queue])
  claim @same_queues(old self, except: queue) and identical(@running, old @running)

  @queues[queue].push_back(request)
  @counters[queue].added += 1
}

// Moves the request at the front of a queue to a core that has none. Returns none if the queue is
// empty.
pub fn Dispatcher.start(edit self, core: Size, queue: Size) -> Turn? {
  require core < @running.size, queue < @queues.size, @running[core] is none

  claim (result is none) == ((old @queues)[queue].size == 0) and result == @running[core]?.turn
  claim if @running[core] is some(now) {
    now.queue == queue and has_in_front((old @queues)[queue], now.request, rest: @queues[queue])
  } else {
    @queues[queue].size == 0
  }

  claim @same_queues(old self, except: queue) and @same_cores(old self, except: core)

  request = try @queues[queue].pop_front()
  turn = Turn { core, number: @turn_count }
  @turn_count += 1
  @running[core] = Running { turn, queue, request }
  @counters[queue].taken += 1
  turn
}

// Lends a turn's request, so that its progress can be recorded. Returns none if the turn is over.
pub fn Dispatcher.current(self, turn: Turn) -> edit Request? {
  edit running = try @running[turn.core]
  if running.turn != turn { return none }
  running.request
}

// Puts a core's request, if it has one, back at the front of its queue. Call this for each Grant.
pub fn Dispatcher.interrupt(edit self, core: Size) {
  require core < @running.size

  claim @running[core] is none and @same_cores(old self, except: core)
  claim if (old @running)[core] is some(was) {
    has_in_front(@queues[was.queue], was.request, rest: (old @queues)[was.queue])
      and @same_queues(old self, except: was.queue)
  } else {
    identical(@queues, old @queues)
  }

  Running { turn: _, queue, request } = @running[core].take() else return
  @queues[queue].push_front(request)
  @counters[queue].taken -= 1
}

// Takes a turn's request off its core for good. If the turn is over, as after an interrupt, it
// returns none and changes nothing.
pub fn Dispatcher.finish(edit self, turn: Turn) -> Request? {
  require turn.core < @running.size

  claim identical(result, (old self).request_of(turn))
  claim if result is none { identical(self, old self) } else { @running[turn.core] is none }
  claim @same_cores(old self, except: turn.core) and identical(@queues, old @queues)

  if @running[turn.core]?.turn != turn { return none }
  running = try @running[turn.core].take()
  take running.request
}

// The claims above are written in these terms.

// It's none once the turn is over.
pub spec fn Dispatcher.request_of(self, turn: Turn) -> Request? {
  if @running.get(turn.core) is some(some(now)) and now.turn == turn { now.request } else { none }
}

spec fn has_in_front<T: Owned>(whole: Deque<T>, first: T, rest: Deque<T>) -> Bool {
  whole.size == rest.size + 1
    and identical(whole[0], first)
    and every at in 0..rest.size { identical(whole[at + 1], rest[at]) }
}

spec fn has_at_back<T: Owned>(whole: Deque<T>, last: T, rest: Deque<T>) -> Bool {
  whole.size == rest.size + 1
    and identical(whole[rest.size], last)
    and every at in 0..rest.size { identical(whole[at], rest[at]) }
}

spec fn Dispatcher.same_queues(self, other: Dispatcher<Request>, except: Int) -> Bool {
  @queues.size == other.queues.size
    and every queue, items in @queues { queue == except or identical(items, other.queues[queue]) }
}

spec fn Dispatcher.same_cores(self, other: Dispatcher<Request>, except: Int) -> Bool {
  @running.size == other.running.size
    and every core, now in @running { core == except or identical(now, other.running[core]) }
}
