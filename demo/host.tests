import corelend { Grant }
import corelend/dispatch { Turn }

// Each service has one queue, with its own number.
type Host { allocator: Allocator, requests: Dispatcher<Text> }

fn Host.new(core_count: Size, services: [Service]) -> Host {
  var allocator = Allocator.new(core_count, services)
  allocator.set_background_demand(0)
  Host { allocator, requests: Dispatcher<Text>.new(core_count, services.size) }
}

fn Host.look(edit self) -> ignorable List<Grant> {
  counters = copy @requests.counters
  var grants = List<Grant>()
  @allocator.look(counters, grant => {
    @requests.interrupt(grant.core)
    grants.push(grant)
  })

  grants
}

// Submits a request, and starts it on core 0 once two looks have lent that to its service.
fn Host.start_new(edit self, service: Size, request: Str) -> Turn {
  @requests.submit(service, request)
  for _ in 0..2 { @look() }
  expect @allocator.owners()[0] == :service(service)
  @requests.start(0, service) else panic("it was just submitted")
}

test "a late release doesn't strand the request that its service has started since" {
  var host = Host.new(1, [Service {}, Service { guarantee: 1 }])
  for (service, request) in [(0, "A's first"), (1, "B's")] {
    turn = host.start_new(service, request)
    expect host.requests.finish(turn) == request
  }

  release(edit host.allocator, host.requests, 0, :service(1))
  second = host.start_new(0, "A's second")

  // A's release from its first request only arrives now.
  release(edit host.allocator, host.requests, 0, :service(0))
  for _ in 0..2 { host.look() }
  expect host.allocator.owners() == [:service(0)]
  expect host.requests.finish(second) == "A's second"
  expect host.requests.finish(second) is none and host.requests.start(0, 0) is none
}

test "a late release before a request starts leaves it queued, and it earns the core again" {
  var host = Host.new(1, [Service { guarantee: 1 }])
  host.requests.submit(0, "cash out")
  expect host.look() == []
  expect host.look() == [Grant { core: 0, from: :idle, to: :service(0) }]
  release(edit host.allocator, host.requests, 0, :service(0))
  expect host.allocator.owners() == [:idle] and host.requests.queues[0].first() == "cash out"
  expect host.look() == [Grant { core: 0, from: :idle, to: :service(0), is_warm: true }]
  turn = host.requests.start(0, 0) else panic("it's still queued")
  expect host.requests.finish(turn) == "cash out"
  expect host.requests.finish(turn) is none and host.requests.start(0, 0) is none
}

test "a host that adds a queue changes over to a new allocator, and each request finishes once" {
  var host = Host.new(2, [Service { guarantee: 1 }])
  host.requests.submit(0, "pay Ann")
  anns_first = host.requests.start(1, 0) else panic("it was just submitted")
  host.requests.submit(host.requests.add_queue(), "pay Bob")
  for core in 0..2 { host.requests.interrupt(core) }
  host.allocator = Allocator.new(2, List.filled(2, Service { guarantee: 1 }))
  host.allocator.set_background_demand(0)

  expect host.look() == []
  expect host.look() == List.filled_by(2, core => Grant { core, from: :idle, to: :service(core) })
  anns_second = host.requests.start(0, 0) else panic("it was put back")
  bobs = host.requests.start(1, 1) else panic("it's still queued")
  expect host.requests.finish(anns_first) is none
  expect host.requests.finish(anns_second) == "pay Ann"
  expect host.requests.finish(bobs) == "pay Bob"
}

type Core = Int where 0 <= it < 2
type Number = Int where 0 <= it < 2

// A worker finishes its request, or starts one. With nothing to start, it sends a release.
fn Host.work(edit self, core: Size, edit finished: List<Text>, edit sent: List<(Size, Owner)>) {
  :service(service) = @allocator.owners()[core] else return
  if @requests.running[core]?.turn is some(turn) {
    finished.push(@requests.finish(turn) else panic("it's running"))
  } else if @requests.start(core, service) is none {
    sent.push((core, :service(service)))
  }
}

type Step = submit(Number) | look | work(Core) | deliver(u8)

test "every request is served once, however late or often releases arrive" (steps: List<Step>) {
  var host = Host.new(2, [Service {}, Service { guarantee: 1 }])
  var submitted = List<Text>(), finished = List<Text>(), sent = List<(Size, Owner)>()

  // Any release may be on its way from before.
  for core in 0..2 { sent += [(core, :service(0)), (core, :service(1))] }
  for id, step in steps {
    match step {
      :submit(service) => {
        host.requests.submit(service, "{id}")
        submitted.push("{id}")
      }
      :look => host.look()
      :work(core) => host.work(core, edit finished, edit sent)
      :deliver(pick) => {
        (core, owner) = sent[Int(pick) % sent.size]
        release(edit host.allocator, host.requests, core, owner)
      }
    }

    // A request is only ever on a core that its service owns.
    for core, now in host.requests.running {
      if now is some(running) {
        expect host.allocator.owners()[core] == :service(running.queue)
      }
    }
  }

  // Then the workers catch up, and give back every core.
  for _ in 0..2 * submitted.size + 3 {
    sent.clear()
    host.look()
    for core in 0..2 { host.work(core, edit finished, edit sent) }
    for (core, owner) in sent { release(edit host.allocator, host.requests, core, owner) }
  }

  expect finished.sorted() == submitted.sorted() and host.allocator.owners() == [:idle, :idle]
}
