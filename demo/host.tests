import corelend/dispatch { Turn }

// Each service has one queue, with its own number.
type Host { allocator: Allocator, requests: Dispatcher<Text> }

fn Host.new(core_count: Size, services: [Service]) -> Host {
  var allocator = Allocator.new(core_count, services)
  allocator.set_background_demand(0)
  Host { allocator, requests: Dispatcher<Text>.new(core_count, services.size) }
}

fn Host.look(edit self) {
  counters = copy @requests.counters
  @allocator.look(counters, grant => @requests.interrupt(grant.core))
}

// Submits a request, and starts it on core 0 once two looks have lent that to its service.
fn Host.start_new(edit self, service: Size, request: Str) -> Turn {
  @requests.submit(service, request)
  for _ in 0..2 { @look() }
  expect @allocator.owners()[0] == :service(service)
  @requests.start(0, service) else panic("it was just submitted")
}

test "a late release doesn't strand the request that its service has started since" {
  var host = Host.new(1, [Service {}, Service { guarantee: 1 }])
  for (service, request) in [(0, "A's first"), (1, "B's")] {
    turn = host.start_new(service, request)
    expect host.requests.finish(turn) == request
  }

  release(edit host.allocator, host.requests, 0, :service(1))
  second = host.start_new(0, "A's second")

  // A's release from its first request only arrives now.
  release(edit host.allocator, host.requests, 0, :service(0))
  for _ in 0..2 { host.look() }
  expect host.allocator.owners() == [:service(0)]
  expect host.requests.finish(second) == "A's second"
  expect host.requests.finish(second) is none and host.requests.start(0, 0) is none
}
