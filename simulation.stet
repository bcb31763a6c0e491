// A simulated server, whose services and reports share cores through an Allocator. Time starts at
// 0s, and only passes in `run_until`.

pub module

import ./congestion
import ./corelend {
  Allocator, Counters, Grant, InvalidSetup, Owner, Service, Terms, WrongShape, can_be_kept,
  have_same_shape, lists_changes,
}
import ./ledger
import ./machine { Machine }
import ./micros { Micros }
import ./timers { Timers }
import ./waiting { no_tenant }

pub type Tally = ledger.Tally
pub type Finished = machine.Finished

pub type Span = Duration where it >= 0s
pub type Interval = Duration where it > 0s

pub data Setup {
  cores: Size,
  services: List<Service>,
  look_every: Interval = 5us,
  switch_cost: Span = 2us,  // How long a core does nothing after it changes hands.
  cold_cost: Span = 5us,  // How much longer that takes if it goes to a service and isn't warm.
  keeps_guarantees: Bool = false,  // For comparison: services hold on to idle guaranteed cores.
}

pub data Results { elapsed: Duration, services: List<Tally>, reports: Tally }

// Returns none if no time has passed.
pub fn Results.reports_per_second(self) -> F64? {
  if @elapsed == 0s { none } else { F64(@reports.finished) / @elapsed.float_seconds() }
}

// The part of a Setup that never changes. The Allocator keeps the services, since their terms do.
type Settings { look_every: Interval, switch_cost: Span, cold_cost: Span, keeps_guarantees: Bool }

pub type Server {
  pub readonly now: Duration = 0s,
  pub readonly allocator: Allocator,
  settings: Settings,
  internal readonly machine: Machine,
  clock: Timers,
  next_look: Int = 0,
  grants: List<Grant> = [],  // The latest look's.
}
  claim @clock.now == @now.micros() <= @next_look
  claim @machine.is_timed_by(@clock) and @is_in_step()
  claim @machine.waits_only_for_work()
  claim every method { @machine.follows(old @machine) }

// The reports' guarantee and the settling time are as in `Allocator.new`. They aren't in Setup,
// since a new field would break callers' patterns for that.
pub fn Server.new(setup: Setup, background_guarantee: Size = 0, settling_looks: Size = 0) -> Server
    fails InvalidSetup {
  claim succeeds == can_be_kept(setup.services, setup.cores - background_guarantee)
  claim if succeeds {
    result.is_set_up_as(setup)
      and result.now == 0s
      and result.machine.records == []
      and result.allocator.has_terms(Terms { services: setup.services, background_guarantee })
      and result.allocator.settling_looks() == settling_looks
  }

  Setup { look_every, switch_cost, cold_cost, keeps_guarantees, .. } = setup
  queue_counts = setup.services.map(service => service.queues)
  Server {
    allocator: Allocator.new(setup.cores, setup.services, background_guarantee, settling_looks),
    machine: Machine.new(setup.cores, queue_counts),
    clock: Timers.new(setup.cores),
    settings: Settings { look_every, switch_cost, cold_cost, keeps_guarantees },
  }
}

// The reports have a queue of their own, after all of the services' queues.
fn Server.report_queue(self) -> Int { @machine.report_queue() }

// Has a request arrive now, which needs a core for `work`. Returns its id.
pub inline fn Server.submit(edit self, queue: Size, work: Span) -> ignorable Int {
  require queue < @report_queue()

  claim @has_submitted(result, queue, work, old self)

  @machine.submit(edit @clock, @now.micros(), queue, work.micros())
}

// Adds a report to the background work. It runs on one core at a time. Returns its id.
pub fn Server.submit_report(edit self, work: Span) -> ignorable Int {
  claim @has_submitted(result, @report_queue(), work, old self)

  @machine.submit(edit @clock, @now.micros(), @report_queue(), work.micros())
}

// Returns the terms in force.
pub fn Server.terms(self) -> Terms { @allocator.terms() }

// Replaces the terms now. A request on a core above its service's new limit goes back to its queue.
pub fn Server.set_terms(edit self, terms: Terms) fails InvalidSetup | WrongShape {
  spec before = old @allocator

  // The change is made whole or not at all, and no request arrives or finishes because of it.
  claim succeeds
    == (can_be_kept(terms.services, before.owners().size - terms.background_guarantee)
      and have_same_shape(terms.services, before.services))
  claim if succeeds { @allocator.has_terms(terms) } else { identical(self, old self) }
  claim @is_same_moment(old self)

  var lost = List<Size>()
  @allocator.set_terms(terms, grant => {
    invariant lost == @allocator.grants.map(each => each.core)

    lost.push(grant.core)
  })

  prove every grant in @allocator.grants { lost.has(grant.core) }
  prove every core, owner in @allocator.owners() {
    owner == if lost.has(core) { :idle } else { before.owners()[core] }
  }

  @machine.take_cores(edit @clock, @now.micros(), lost)
}

// Runs the cores and takes the looks, up to and including `time`.
pub fn Server.run_until(edit self, time: Duration) {
  @observe_until(time, _ => {})
}

// Does the same as `run_until`, and calls `on_finish` as each request or report finishes.
pub simd fn Server.observe_until(edit self, time: Duration, on_finish: fn(Finished)) {
  require time >= @now

  claim @now == time and @machine.records.size == old @machine.records.size

  while @next_look <= time.micros() {
    @machine.run(edit @clock, @next_look, on_finish)
    @now = @next_look * 1us
    @release_idle_cores()
    @look(@next_look)
    @next_look += @settings.look_every.micros()
  }

  @machine.run(edit @clock, time.micros(), on_finish)
  @now = time
}

// Only a look can pass a core on, so an owner loses nothing by waiting for work until then.
inline fn Server.release_idle_cores(edit self) {
  claim every core in 0..@machine.core_count() {
    @machine.is_kept(core) or not @machine.is_waiting(core)
  }

  claim @is_same_moment(old self)

  prove every core, owner in @allocator.owners() {
    tenant = @machine.waits_for(core)
    tenant == no_tenant
      or (owner != :idle
        and tenant == tenant_of(@allocator, owner)
        and (owner == :background or tenant < @allocator.services.size))
  }

  @machine.offer_waiting_cores((tenant, core) => {
    invariant @allocator.services == old @allocator.services
      and identical(@allocator.watch, old @allocator.watch)
    invariant @has_released_since(old self) and @keeps_only_guarantees()

    prove @machine.waits_for(core) == tenant and core < @allocator.owners().size
    owner: Owner = if tenant < @allocator.services.size { :service(tenant) } else { :background }
    if @settings.keeps_guarantees and owner is :service(service) {
      if @allocator.count(owner) <= @allocator.services[service].guarantee { return false }
    }

    prove @allocator.owners()[core] == owner
    @allocator.release(core, owner) catch _ { panic("a core only waits for its owner's work") }
    true
  })
}

inline fn Server.look(edit self, now: Micros) {
  proved require now == @clock.now
  proved require every core in 0..@machine.core_count() {
    @machine.is_kept(core) or not @machine.is_waiting(core)
  }

  spec counters = (old @machine).counters[..(old @machine).counters.size - 1]

  // The allocator looks at the machine's own counters, so its guarantees hold here too.
  claim every service in 0..@allocator.services.size {
    had = (old @allocator).surplus_of(service)
    if had < 0 and (old @allocator).is_congested(service, counters) {
      @allocator.surplus_of(service) == had + 1
    }
  }

  claim @is_same_moment(old self)

  @allocator.set_background_demand(@machine.unfinished_reports())

  spec before = @allocator
  prove every core in 0..@machine.core_count() {
    if @machine.is_waiting(core) {
      before.owners()[core] is :service(service)
        and service == @machine.tenant_on(core)
        and service < @allocator.services.size
        and before.surplus_of(service) <= 0
    }
  }

  // Carrying out a grant changes the counters, so that waits until the look is over.
  collect_grants(edit @allocator, @machine.counters[..@machine.report_queue()], edit @grants)
  proof waiting_cores_stay(@machine, before, @allocator, counters)
  for done, grant in @grants {
    invariant @machine.is_timed_by(@clock) and @clock.now == now and @machine.follows(old @machine)
    invariant every at, each in @grants {
      @machine.tenant_on(each.core)
        == tenant_of(@allocator, if at < done { each.to } else { each.from })
    }

    invariant every core, owner in before.owners() {
      owner != @allocator.owners()[core] or @machine.tenant_on(core) == tenant_of(@allocator, owner)
    }

    prove @machine.tenant_on(grant.core) == tenant_of(@allocator, grant.from)
    tenant = tenant_for(grant.to, service_count: @allocator.services.size)
    @machine.switch(edit @clock, now, grant.core, tenant, grant.is_warm, @settings.cost_of(grant))
  }
}

// Takes a look, and lists its grants. The claims are those of a look's that a Server needs. A look
// is proved again for each callback, and that's much quicker here than among all that a Server
// knows.
inline fn collect_grants(
  edit allocator: Allocator,
  counters: [Counters],
  edit grants: List<Grant>,
) {
  claim grants == allocator.grants and has_looked(allocator, counters, old allocator)

  grants.clear()
  allocator.look(counters, grant => {
    invariant grants == allocator.grants

    grants.push(grant)
  })
}

inline fn Settings.cost_of(self, grant: Grant) -> Int {
  is_cold = grant.to is :service(_) and not grant.is_warm
  @switch_cost.micros() + if is_cold { @cold_cost.micros() } else { 0 }
}

inline fn tenant_for(owner: Owner, service_count: Size) -> Size {
  match owner {
    :service(service) => service
    :background => service_count
    :idle => panic("an idle core runs nothing")
  }
}

pub fn Server.results(self) -> Results {
  var services = @machine.tallies_at(@now.micros())
  reports = services.pop() else panic("background work is the last tenant")
  Results { elapsed: @now, services, reports }
}

// The claims above are written in these terms.

// Whether this has a Setup's cores and settings.
spec fn Server.is_set_up_as(self, setup: Setup) -> Bool {
  @allocator.owners().size == setup.cores
    and @settings.look_every == setup.look_every
    and @settings.switch_cost == setup.switch_cost
    and @settings.cold_cost == setup.cold_cost
    and @settings.keeps_guarantees == setup.keeps_guarantees
}

// Whether no time has passed, and no task has arrived or finished.
spec fn Server.is_same_moment(self, before: Server) -> Bool {
  @now == before.now and @next_look == before.next_look and @machine.has_same_tasks(before.machine)
}

spec fn Server.has_submitted(self, id: Int, queue: Int, work: Duration, before: Server) -> Bool {
  id == before.machine.records.size
    and @machine.records.size == id + 1
    and @machine.records[id].task.queue == queue
    and @machine.records[id].task.work == work.micros()
    and @machine.finished == before.machine.finished
}

// Whether the machine and the allocator agree.
spec fn Server.is_in_step(self) -> Bool {
  @machine.tenant_count() == @allocator.services.size + 1
    and @machine.core_count() == @allocator.owners().size
    and @machine.queue_tenants == @allocator.watch.services + [@allocator.services.size]
    and (every queue, added in @allocator.watch.added_at_last_look {
      added <= @machine.counters[queue].added
    })
    and @keeps_only_guarantees()
    and @runs_owners()
}

// Whether each core runs its owner's work, and an idle one runs none.
spec fn Server.runs_owners(self) -> Bool {
  every core, owner in @allocator.owners() {
    @machine.tenant_on(core) == tenant_of(@allocator, owner)
  }
}

// Whether each tenant that keeps a waiting core has no extras, so that no look will take one.
spec fn Server.keeps_only_guarantees(self) -> Bool {
  every core in 0..@machine.core_count() {
    tenant = @machine.waits_for(core)
    not @machine.is_kept(core)
      or (tenant < @allocator.services.size and @allocator.surplus_of(tenant) <= 0)
  }
}

// Whether the only cores to have changed are waiting ones that have become idle.
spec fn Server.has_released_since(self, before: Server) -> Bool {
  @allocator.owners().size == before.allocator.owners().size
    and every core, owner in @allocator.owners() {
      if @machine.waits_for(core) == before.machine.waits_for(core) {
        owner == before.allocator.owners()[core]
      } else {
        owner == :idle and not @machine.is_waiting(core)
      }
    }
}

spec fn tenant_of(allocator: Allocator, owner: Owner) -> Int {
  match owner {
    :service(service) => service
    :background => allocator.services.size
    :idle => no_tenant
  }
}

// Whether a look has taken only extra cores, and lent cores only to congested services, including
// each of those that was owed one.
spec fn has_looked(after: Allocator, counters: [Counters], before: Allocator) -> Bool {
  after.services == before.services
    and congestion.remembers(after.watch.added_at_last_look, counters)
    and lists_changes(after.grants, from: before.owners(), to: after.owners())
    and (every grant in after.grants {
      grant.from is not :service(donor) or before.surplus_of(donor) > 0
    })
    and every service in 0..after.services.size {
      (had, has) = (before.surplus_of(service), after.surplus_of(service))
      if before.is_congested(service, counters) { had >= 0 or has == had + 1 } else { has <= had }
    }
}

// A waiting core is a guaranteed one of a service that isn't congested, so a look leaves both
// alone.
proof fn waiting_cores_stay(
  machine: Machine,
  before: Allocator,
  after: Allocator,
  counters: [Counters],
) {
  require machine.core_count() == before.owners().size and has_looked(after, counters, before)
  require every core in 0..machine.core_count() {
    if machine.is_waiting(core) {
      before.owners()[core] is :service(service)
        and service == machine.tenant_on(core)
        and service < before.services.size
        and before.surplus_of(service) <= 0
    }
  }

  require every core in 0..machine.core_count() {
    if machine.is_waiting(core) { not before.is_congested(machine.tenant_on(core), counters) }
  }

  claim every core in 0..machine.core_count() {
    if machine.is_waiting(core) {
      after.owners()[core] == before.owners()[core]
        and after.surplus_of(machine.tenant_on(core)) <= 0
    }
  }
}
