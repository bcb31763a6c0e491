// A host that drives the allocator, and keeps its requests in a Dispatcher.
import corelend { Allocator, Owner, Service }
import corelend/dispatch { Dispatcher }

// Handles a worker's word that its core has nothing to do.
fn release(edit allocator: Allocator, requests: Dispatcher<Text>, core: Size, owner: Owner) {
  // If that word is late, the core may have a new request, whose worker will release it.
  if requests.running[core] is not none { return }
  allocator.release(core, owner) catch _ {}  // The core has already been taken or released.
}

fn main() {
  var allocator = Allocator.new(2, [Service { guarantee: 1 }])
  var requests = Dispatcher<Text>.new(core_count: 2, queue_count: 1)
  requests.submit(queue: 0, "cash out")

  for look in 1..=3 {
    counters = copy requests.counters  // A snapshot. In a hot loop, reuse one list for it.
    allocator.look(counters, grant => {
      requests.interrupt(grant.core)  // Any request that it had goes back to its queue.
      Console.print("look {look}: core {grant.core} goes from {grant.from} to {grant.to}")
    })

    for core in 0..2 {
      if allocator.owners()[core] != :service(0) { continue }
      while requests.start(core, queue: 0) is some(turn) {
        if requests.finish(turn) is some(request) { Console.print("core {core} did {request}") }
      }

      release(edit allocator, requests, core, :service(0))
    }
  }
}
