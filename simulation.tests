// Plain cases for the Server, by subject. tests/ compares it with two plain servers, and runs
// random ones.

// Returns the id and the time of each request or report that finishes.
fn Server.finishes_until(edit self, time: Duration) -> List<(Int, Duration)> {
  var finishes = List<(Int, Duration)>()
  @observe_until(time, each => finishes.push((each.id, each.finished)))
  finishes
}

fn Server.change_to(edit self, service: Service) { @set_terms(Terms { services: [service] }) }

// One service, which is guaranteed a core, and whose requests all arrive at 1us.
fn with_requests(cores: Size, works: [Span], settling_looks: Size = 0) -> Server {
  var server = Server.new(
    Setup { cores, services: [Service { guarantee: 1 }] },
    settling_looks: settling_looks,
  )
  server.run_until(1us)
  for work in works { server.submit(0, work) }
  server
}

// Runs until `end`, and submits a request at each of the times `first + n * gap` up to and
// including that, to services 0 to 2 in turn.
fn Server.submit_in_turn(edit self, work: Span, first: Span, gap: Interval, end: Span) {
  for time in first.micros()..=end.micros() by gap.micros() {
    @run_until(time * 1us)
    @submit(time / gap.micros() % 3, work)
  }

  @run_until(end)
}

const three_guaranteed = List.filled(3, Service { guarantee: 1 })

// Setting up, and results.

test "a server refuses what an allocator would" {
  setup = Setup { cores: 1, services: [Service { guarantee: 2 }] }
  expect Server.new(setup) fails :guarantees_exceed_cores
  expect Server.new(
    Setup { ..setup, cores: 2 },
    background_guarantee: 1,
  ) fails :guarantees_exceed_cores
}

test "results count the work that's under way" {
  var server = Server.new(Setup { cores: 2, services: [] })
  expect server.results().reports_per_second() is none
  for _ in 0..3 { server.submit_report(1h) }
  server.run_until(12us)
  expect server.results().reports.work_done == 20us and server.results().reports.unfinished == 3
}

// A claim says nothing of a call that panics, so this tries the largest times that there are.
test "the longest work, costs and interval don't overflow" {
  longest = (1 << 60) * 1us
  cost = each(0s, longest)
  services: List<Service> = [Service {}]
  setup = Setup { cores: 1, services, look_every: longest / 4, switch_cost: cost, cold_cost: cost }
  var server = Server.new(setup)
  server.submit_report(longest)
  server.submit(0, longest)
  expect server.finishes_until(longest) == []
  server.submit(0, longest)

  // The report has the core until the second look, and the request has it from then on.
  results = server.results()
  expect results.services[0].unfinished == 2 and results.reports.unfinished == 1
  expect results.reports.work_done == if cost == 0s { longest / 4 } else { 0s }
  expect results.services[0].work_done == if cost == 0s { longest / 4 * 3 } else { 0s }
}

// Running requests.

test "a request borrows a report's core, and the report loses none of its work" {
  var server = Server.new(Setup { cores: 1, services: [Service {}] })
  report = server.submit_report(100us)  // It starts at 2us.
  server.run_until(11us)
  request = server.submit(0, 20us)

  // The request is seen at 15us and 20us, and starts on a cold core at 27us. The core goes back at
  // 50us, and from 52us the report does the 82us that it had left.
  expect server.finishes_until(200us) == [(request, 47us), (report, 134us)]
  results = server.results()
  expect results.services[0].delays.longest == 16us and results.services[0].work_done == 20us
  expect results.reports.interruptions == 1 and results.reports.work_done == 100us
  expect results.reports_per_second() == 5000.0 and server.allocator.owners() == [:idle]

  // The next one finds its core warm.
  again = server.submit(0, 20us)
  expect server.finishes_until(300us) == [(again, 232us)]
  expect server.results().services[0].warm_grants == 1
}

test "a core stays warm however long a report has run on it" {
  var server = with_requests(cores: 1, [20us])
  expect server.finishes_until(100us) == [(0, 37us)]
  server.submit_report(1s)
  server.run_until(100_001us)
  request = server.submit(0, 20us)
  expect server.finishes_until(101ms) == [(request, 100_032us)]
}

test "a request whose core is taken for a guarantee is finished once, and later" {
  setup = Setup { cores: 1, services: [Service {}, Service { guarantee: 1 }] }
  var server = Server.new(Setup { ..setup, switch_cost: 0s, cold_cost: 0s })
  long = server.submit(0, 50us)  // It starts at 5us.
  server.run_until(20us)
  urgent = server.submit(1, 10us)
  expect server.finishes_until(1ms) == [(urgent, 40us), (long, 65us)]
  expect server.results().services[0].work_done == 50us
}

test "the first look sees what's submitted before time first runs" {
  for (has_run, finished) in [(false, 13us), (true, 18us)] {
    var server = Server.new(Setup { cores: 1, services: [Service {}] })
    if has_run { server.run_until(0s) }
    request = server.submit(0, 1us)
    expect server.finishes_until(1ms) == [(request, finished)]
  }
}

// Keeping idle guaranteed cores.

test "a service that keeps its guarantee answers at once, and reports go without" {
  setup = Setup { cores: 1, services: [Service { guarantee: 1 }], keeps_guarantees: true }
  var server = Server.new(setup)
  server.submit(0, 1us)
  server.run_until(100us)
  server.submit_report(1us)
  request = server.submit(0, 10us)
  expect server.finishes_until(1ms) == [(request, 110us)]
  expect server.results().reports.unfinished == 1
}

test "only services keep idle guaranteed cores" {
  setup = Setup { cores: 1, services: [], keeps_guarantees: true }
  var server = Server.new(setup, background_guarantee: 1)
  report = server.submit_report(10us)
  expect server.finishes_until(15us) == [(report, 12us)] and server.allocator.owners() == [:idle]
}

test "idle cores are kept by the guarantee in force" {
  var server = Server.new(Setup { cores: 1, services: [Service {}], keeps_guarantees: true })
  server.submit(0, 1us)
  for (guarantee, owner) in [(1, Owner.service(0)), (0, Owner.idle)] {
    server.change_to(Service { guarantee })
    server.run_until(server.now + 100us)
    expect server.allocator.owners() == [owner]
  }
}

// Services with no guarantee.

// Runs a second of requests in turn, with one more of 100us for service 3 at 1,001us. Returns that
// one's delay, if it finishes.
fn Server.run_with_lone_request(edit self, work: Span, gap: Interval) -> Duration? {
  @submit_in_turn(work, first: 1us, gap, end: 1001us)
  @submit(3, 100us)
  requests_so_far = 1 + 1000 / gap.micros()
  @submit_in_turn(work, first: 1us + gap * requests_so_far, gap, end: 1s)
  @results().services[3].delays.mean()
}

test "a lone request to a service with no guarantee finishes on a quiet machine" {
  set_time_limit(120s)
  var server = Server.new(Setup { cores: 3, services: three_guaranteed + [Service {}] })
  for _ in 0..100 { server.submit_report(20ms) }
  expect server.run_with_lone_request(4us, gap: 10us) == 1122us - 1001us - 100us
  results = server.results()
  expect results.services[3].grants == 1
  expect results.reports.work_done == 300ms and results.reports.finished == 15
}

test "a lone request finishes where a cold core takes long to hand over" {
  set_time_limit(120s)
  setup = Setup { cores: 4, services: three_guaranteed + [Service {}], cold_cost: 50us }
  var server = Server.new(setup)
  expect server.run_with_lone_request(1us, gap: 30us) == 1177us - 1001us - 100us
  expect server.results().services[3].grants == 1
}

// The reports' guarantee.

fn report_and_two_requests(background_guarantee: Size) -> List<(Int, Duration)> {
  var server =
    Server.new(Setup { cores: 2, services: [Service { guarantee: 1 }] }, background_guarantee)
  server.run_until(1us)
  server.submit_report(100us)
  for _ in 0..2 { server.submit(0, 1000us) }
  server.finishes_until(2ms)
}

test "a guarantee lets a report finish while a service is busy" {
  expect report_and_two_requests(background_guarantee: 1) == [(0, 107us), (1, 1017us), (2, 1117us)]
  expect report_and_two_requests(background_guarantee: 0) == [(1, 1017us), (2, 1022us), (0, 1114us)]
}

test "guaranteed reports keep working while services pass the other cores around" {
  set_time_limit(120s)
  setup = Setup { cores: 4, services: three_guaranteed, switch_cost: 50us }
  var server = Server.new(setup, background_guarantee: 1, settling_looks: each(10, 0))
  for _ in 0..100 { server.submit_report(20ms) }
  server.submit_in_turn(20us, first: 1us, gap: 20us, end: 1s)
  reports = server.results().reports
  expect reports.work_done == 999_950us and reports.finished == 49
}

test "guaranteed reports keep working when looks are closer together than a handover takes" {
  setup = Setup { cores: 5, services: three_guaranteed, look_every: 1us }
  var server = Server.new(setup, background_guarantee: 1)
  for _ in 0..100 { server.submit_report(20ms) }
  server.submit_in_turn(5us, first: 2us, gap: 4us, end: 10ms)
  expect server.results().reports.work_done >= 10ms - setup.switch_cost
}

// Changing the terms.

test "a paused service's request keeps its progress, and finishes once the service is back" {
  var server = with_requests(cores: 1, [100us])
  first_terms = server.terms()
  expect server.finishes_until(50us) == []
  server.change_to(Service { guarantee: 0, limit: 0 })
  expect server.finishes_until(201us) == [] and server.results().services[0].unfinished == 1
  server.set_terms(first_terms)
  expect server.finishes_until(1ms) == [(0, 274us)]
  tally = server.results().services[0]
  expect tally.work_done == 100us and tally.delays.longest == 173us
  expect tally.interruptions == 1 and tally.grants == 2 and tally.warm_grants == 1
}

test "a waiting core at once resumes the request whose core a lower limit takes" {
  var server = with_requests(cores: 2, [10us, 100us])
  expect server.finishes_until(28us) == [(0, 27us)]
  server.change_to(Service { guarantee: 1, limit: 1 })
  expect server.allocator.owners() == [:service(0), :idle]
  expect server.finishes_until(1ms) == [(1, 122us)]
  tally = server.results().services[0]
  expect tally.work_done == 110us and tally.interruptions == 1 and tally.grants == 2
}

test "a waiting core that's taken too doesn't start the request first" {
  var server = with_requests(cores: 2, [10us, 100us])
  server.run_until(28us)
  server.change_to(Service { limit: 0 })
  expect server.finishes_until(1ms) == [] and server.allocator.owners() == [:idle, :idle]
  expect server.results().services[0].interruptions == 1
}

test "of the requests that a change interrupts, the last to be interrupted resumes first" {
  var server = with_requests(cores: 2, [10us, 100us, 100us])
  expect server.finishes_until(50us) == [(0, 27us)]
  server.change_to(Service { guarantee: 0, limit: 0 })
  server.change_to(Service { guarantee: 1, limit: 1 })
  expect server.finishes_until(1ms) == [(2, 134us), (1, 206us)]
  tally = server.results().services[0]
  expect tally.grants == 3 and tally.warm_grants == 1 and tally.interruptions == 2
}

test "a change comes after the look at its time, and drops the handover that began then" {
  var server = with_requests(cores: 1, [1us])
  server.run_until(10us)
  server.change_to(Service { limit: 0 })
  expect server.finishes_until(1ms) == []
  tally = server.results().services[0]
  expect tally.work_done == 0s and tally.interruptions == 0 and tally.grants == 1
}

test "a refused change interrupts nothing" {
  var server = with_requests(cores: 1, [100us])
  server.run_until(50us)
  expect server.change_to(Service { guarantee: 1, limit: 0 }) fails :limit_below_guarantee(0)
  expect server.change_to(Service { queues: 2, limit: 0 }) fails :queue_count(0)
  expect server.terms() == Terms { services: [Service { guarantee: 1 }] }
  expect server.finishes_until(1ms) == [(0, 117us)]
}

// Settling.

// Sixteen cores run long reports, and a cold one takes 52us to hand over. A request arrives at
// 101us.
fn with_slow_handovers(guarantee: Size, settling_looks: Size) -> Server {
  setup = Setup { cores: 16, services: [Service { guarantee }], cold_cost: 50us }
  var server = Server.new(setup, settling_looks: settling_looks)
  for _ in 0..16 { server.submit_report(10ms) }
  server.run_until(101us)
  server.submit(0, 20us)
  server
}

test "settling lets a lent core arrive before the next is taken from reports" {
  for (settling_looks, lent) in [(10, 1), (9, 2), (0, 11)] {
    var server = with_slow_handovers(guarantee: 1, settling_looks)
    expect server.finishes_until(1ms) == [(16, 182us)]
    results = server.results()
    expect results.services[0].grants == lent and results.reports.interruptions == lent
  }
}

test "a settling service is still lent the rest of its guarantee" {
  var server = with_slow_handovers(guarantee: 4, settling_looks: 10)
  expect server.finishes_until(1ms) == [(16, 182us)] and server.results().services[0].grants == 4
}

test "a second request waits for its service to settle" {
  for (settling_looks, second) in [(4, 142us), (0, 122us)] {
    var server = with_requests(cores: 2, [100us, 100us], settling_looks)
    expect server.finishes_until(1ms) == [(0, 117us), (1, second)]
  }
}

test "README.md's settling time is the shortest at which one request draws one core" {
  (interval, switch_cost, cold_cost) = (each(1, 3, 5), each(0, 2), each(0..12))
  setup = Setup {
    cores: 16,
    services: [Service {}],
    look_every: interval * 1us,
    switch_cost: switch_cost * 1us,
    cold_cost: cold_cost * 1us,
  }

  enough = max((switch_cost + cold_cost).ceil_div(interval) - 1, 0)
  for settling_looks in 0..=enough {
    var server = Server.new(setup, settling_looks: settling_looks)
    server.submit(0, 20us)
    expect server.finishes_until(200us).size == 1
    expect (server.results().services[0].grants == 1) == (settling_looks == enough)
  }
}
