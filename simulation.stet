// A simulated server, whose services and reports share cores through an Allocator. Time starts at
// 0s, and only passes in `run_until`.

pub module

import ./corelend { Allocator, Grant, InvalidSetup, Owner, Service }
import ./ledger
import ./machine { Machine }
import ./micros { Micros }

pub type Tally = ledger.Tally
pub type Finished = machine.Finished

pub type Span = Duration where it >= 0s
pub type Interval = Duration where it > 0s

pub data Setup {
  cores: Size,
  services: List<Service>,
  look_every: Interval = 5us,
  switch_cost: Span = 2us,  // How long a core does nothing after it changes hands.
  cold_cost: Span = 5us,  // How much longer that takes if it goes to a service and isn't warm.
  keeps_guarantees: Bool = false,  // For comparison: services hold on to idle guaranteed cores.
}

pub data Results { elapsed: Duration, services: List<Tally>, reports: Tally }

// Returns none if no time has passed.
pub fn Results.reports_per_second(self) -> F64? {
  if @elapsed == 0s { none } else { F64(@reports.finished) / @elapsed.float_seconds() }
}

pub type Server {
  pub readonly now: Duration = 0s,
  pub readonly allocator: Allocator,
  setup: Setup,
  machine: Machine,
  next_look: Int = 0,
  grants: List<Grant> = [],  // The latest look's.
}

pub fn Server.new(setup: Setup) -> Server fails InvalidSetup {
  queue_counts = setup.services.map(service => service.queues)
  Server {
    allocator: Allocator.new(setup.cores, setup.services),
    machine: Machine.new(setup.cores, queue_counts),
    setup,
  }
}

// The reports have a queue of their own, after all of the services' queues.
fn Server.report_queue(self) -> Int { @machine.report_queue() }

// Has a request arrive now, which needs a core for `work`. Returns its id.
pub inline fn Server.submit(edit self, queue: Size, work: Span) -> ignorable Int {
  require queue < @report_queue()

  @machine.submit(@now.micros(), queue, work.micros())
}

// Adds a report to the background work. It runs on one core at a time. Returns its id.
pub fn Server.submit_report(edit self, work: Span) -> ignorable Int {
  @machine.submit(@now.micros(), @report_queue(), work.micros())
}

// Runs the cores and takes the looks, up to and including `time`.
pub fn Server.run_until(edit self, time: Duration) {
  @observe_until(time, _ => {})
}

// Does the same as `run_until`, and calls `on_finish` as each request or report finishes.
pub simd fn Server.observe_until(edit self, time: Duration, on_finish: fn(Finished)) {
  require time >= @now

  while @next_look <= time.micros() {
    @machine.run(@next_look, on_finish)
    @release_idle_cores()
    @look(@next_look)
    @next_look += @setup.look_every.micros()
  }

  @machine.run(time.micros(), on_finish)
  @now = time
}

// Only a look can pass a core on, so an owner loses nothing by waiting for work until then.
inline fn Server.release_idle_cores(edit self) {
  @machine.offer_waiting_cores((tenant, core) => {
    owner: Owner = if tenant < @setup.services.size { :service(tenant) } else { :background }
    if @setup.keeps_guarantees and owner is :service(service) {
      if @allocator.count(owner) <= @setup.services[service].guarantee { return false }
    }

    @allocator.release(core, owner) catch _ { panic("a core only waits for its owner's work") }
    true
  })
}

inline fn Server.look(edit self, now: Micros) {
  @allocator.set_background_demand(@machine.unfinished_reports())

  // Carrying out a grant changes the counters, so that waits until the look is over.
  @grants.clear()
  @allocator.look(@machine.counters[..@report_queue()], grant => @grants.push(grant))
  for grant in @grants {
    tenant = @setup.tenant(grant.to)
    @machine.switch(now, grant.core, tenant, grant.is_warm, @setup.cost_of(grant))
  }
}

inline fn Setup.cost_of(self, grant: Grant) -> Int {
  is_cold = grant.to is :service(_) and not grant.is_warm
  @switch_cost.micros() + if is_cold { @cold_cost.micros() } else { 0 }
}

inline fn Setup.tenant(self, owner: Owner) -> Size {
  match owner {
    :service(service) => service
    :background => @services.size
    :idle => panic("an idle core runs nothing")
  }
}

pub fn Server.results(self) -> Results {
  var services = @machine.tallies_at(@now.micros())
  reports = services.pop() else panic("background work is the last tenant")
  Results { elapsed: @now, services, reports }
}
