// Notices work that lingers in a queue, from two counters and without seeing the items.

// The running totals of a first-in, first-out queue. An item that's put back at the front of the
// queue no longer counts as taken.
pub data Counters { added: u64 = 0, taken: u64 = 0 }

// Whether a queue still holds an item that it held when `added_then` items had been added to it.
// Items leave in order, so the newest of those is the last to go.
pub fn has_lingering_item(added_then: u64, now: Counters) -> Bool { now.taken < added_then }

type Watched { service: Size, added_at_last_look: u64 = 0 }

// Watches the queues of all services, in one flat list.
pub type Watch { queues: List<Watched> }

// Takes each service's number of queues. The first service's queues are numbered first.
pub fn Watch.new(queue_counts: [Size]) -> Watch {
  var queues = List<Watched>()
  for service, count in queue_counts { queues.grow_by(count, Watched { service }) }
  Watch { queues }
}

// Calls `on_congested` once for each service with an item that was there at the last look too.
pub fn Watch.look(edit self, counters: [Counters], on_congested: fn(Size)) {
  require counters.size == @queues.size

  var last_reported = -1
  for index, edit queue in @queues {
    now = counters[index]
    if has_lingering_item(queue.added_at_last_look, now) and queue.service != last_reported {
      last_reported = queue.service
      on_congested(queue.service)
    }

    queue.added_at_last_look = now.added
  }
}

pub spec fn Watch.finds_congested(self, service: Int, counters: [Counters]) -> Bool {
  any index, queue in @queues {
    queue.service == service and counters[index].taken < queue.added_at_last_look
  }
}
