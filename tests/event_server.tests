// Compares the simulated server with a plain one that searches every core for its next event, and
// keeps each queue in a Dispatcher. Unlike the one in stepping_server.tests, it can do things in no
// time or in centuries, and it keeps tallies. Both use the real Allocator.
import corelend { Allocator, Grant, Owner, Terms }
import random
import corelend/dispatch { Dispatcher }
import corelend/simulation { Finished, Server, Setup, Tally }
import corelend/traffic { Traffic }
import /bench/busy_server { busy_flows, busy_service }
import ./setups { random_terms }

data Job { id: Int, arrived: Duration, work: Duration, left: Duration }

// A core that's due is working if it has a job, and otherwise is switching to its tenant.
data PlainCore { tenant: Size = 0, since: Int = 0, due: Int? = none }

// A tenant is a service, or background work, which comes last.
type EventServer {
  setup: Setup,
  allocator: Allocator,
  jobs: Dispatcher<Job>,
  queue_tenants: List<Size>,
  cores: List<PlainCore>,
  tallies: List<Tally>,
  waiting: List<Size> = [],  // The oldest comes first.
  finishes: List<Finished> = [],
  now: Int = 0,
  next_look: Int = 0,
  next_id: Int = 0,
}

fn EventServer.new(setup: Setup, background_guarantee: Size, settling_looks: Size) -> EventServer {
  var queue_tenants = List<Size>()
  for number, service in setup.services { queue_tenants.grow_by(service.queues, number) }
  queue_tenants.push(setup.services.size)
  EventServer {
    setup,
    allocator: Allocator.new(setup.cores, setup.services, background_guarantee, settling_looks),
    jobs: Dispatcher<Job>.new(setup.cores, queue_tenants.size),
    cores: List.filled(setup.cores, PlainCore {}),
    tallies: List.filled(setup.services.size + 1, Tally {}),
    queue_tenants,
  }
}

fn EventServer.submit(edit self, queue: Size, work: Duration) -> Int {
  tenant = @queue_tenants[queue]
  @jobs.submit(queue, Job { id: @next_id, arrived: @now * 1us, work, left: work })
  @tallies[tenant].unfinished += 1
  if @waiting.find_last_where(core => @cores[core].tenant == tenant) is some(at) {
    @find_work(@waiting.remove(at))
  }

  replace(edit @next_id, @next_id + 1)
}

fn EventServer.find_work(edit self, core: Size) {
  tenant = @cores[core].tenant
  var fronts = List<(Job, Size)>()
  for queue, jobs in @jobs.queues {
    if @queue_tenants[queue] == tenant and jobs.first() is some(job) { fronts.push((job, queue)) }
  }

  if fronts.min_by(front => front.0.id) is some((job, queue)) {
    expect @jobs.start(core, queue) is not none
    @cores[core] = PlainCore { tenant, since: @now, due: @now + job.left.micros() }
  } else {
    @cores[core].due = none
    @waiting.push(core)
  }
}

fn EventServer.run_until(edit self, time: Int) {
  while @next_look <= time {
    @run_cores(@next_look)
    @look()
    @next_look += @setup.look_every.micros()
  }

  @run_cores(time)
}

fn EventServer.run_cores(edit self, time: Int) {
  while @cores.find_min_by(each => each.due else Int.max_value()) is some(core) {
    due = @cores[core].due else break
    if due > time { break }
    @now = due
    if @jobs.running[core]?.turn is some(turn) and @jobs.finish(turn) is some(job) {
      is_report = @cores[core].tenant == @setup.services.size
      edit tally = @tallies[@cores[core].tenant]
      tally.finished += 1
      tally.unfinished -= 1
      tally.work_done += job.left
      tally.delays.record(due * 1us - job.arrived - job.work)
      @finishes.push(Finished { id: job.id, is_report, arrived: job.arrived, finished: due * 1us })
    }

    @find_work(core)
  }

  @now = time
}

fn EventServer.look(edit self) {
  background = @setup.services.size
  for tenant in 0..=background {
    owner: Owner = if tenant == background { :background } else { :service(tenant) }
    keeps = @setup.keeps_guarantees and tenant != background
    while @allocator.count(owner) > if keeps { @setup.services[tenant].guarantee } else { 0 } {
      at = @waiting.find_where(core => @cores[core].tenant == tenant) else break
      @allocator.release(@waiting.remove(at), owner)
    }
  }

  @allocator.set_background_demand(@tallies[background].unfinished)
  counters = copy @jobs.counters[..@queue_tenants.size - 1]
  var grants = List<Grant>()
  @allocator.look(counters, grant => grants.push(grant))
  for grant in grants {
    @interrupt(grant.core)
    edit core = @cores[grant.core]
    core.tenant = if grant.to is :service(service) { service } else { background }
    cold = if grant.to == :background or grant.is_warm { 0 } else { @setup.cold_cost.micros() }
    core.due = @now + @setup.switch_cost.micros() + cold
    @tallies[core.tenant].grants += 1
    @tallies[core.tenant].warm_grants += Int(grant.is_warm)
  }
}

fn EventServer.interrupt(edit self, number: Size) {
  core = @cores[number]
  if @jobs.running[number]?.turn is some(turn) and edit @jobs.current(turn) is some(job) {
    job.left -= (@now - core.since) * 1us
    @tallies[core.tenant].work_done += (@now - core.since) * 1us
    @tallies[core.tenant].interruptions += 1
  }

  @jobs.interrupt(number)
}

fn EventServer.set_terms(edit self, terms: Terms) {
  var lost = List<Size>()
  @allocator.set_terms(terms, grant => lost.push(grant.core))
  @setup.services = terms.services
  for core in lost {
    @interrupt(core)
    @cores[core].due = none
    @waiting.retain(other => other != core)
  }

  for at in reverse 0..@waiting.size {
    if @has_queued_job(@cores[@waiting[at]].tenant) { @find_work(@waiting.remove(at)) }
  }
}

fn EventServer.has_queued_job(self, tenant: Size) -> Bool {
  for queue, jobs in @jobs.queues {
    if @queue_tenants[queue] == tenant and jobs.size > 0 { return true }
  }

  false
}

// Delays can't be compared directly, so this lists what can be read from them.
fn summary(tally: Tally) -> (List<Int>, List<Duration?>) {
  Tally { finished, unfinished, delays, work_done, grants, warm_grants, interruptions } = tally
  times = List.filled_by(11, tenth => delays.percentile(F64(10 * tenth)))
  counts: List<Int> = [finished, unfinished, delays.count, grants, warm_grants, interruptions]
  (counts, times + [delays.mean(), some(delays.longest), some(work_done)])
}

type Pair { server: Server, plain: EventServer, finishes: List<Finished> = [] }

fn Pair.new(setup: Setup, background_guarantee: Size = 0, settling_looks: Size = 0) -> Pair {
  Pair {
    server: Server.new(setup, background_guarantee, settling_looks),
    plain: EventServer.new(setup, background_guarantee, settling_looks),
  }
}

fn Pair.run_until(edit self, time: Duration) {
  @server.observe_until(time, each => @finishes.push(each))
  @plain.run_until(time.micros())
}

fn Pair.submit(edit self, queue: Size, work: Duration) {
  is_report = queue == @plain.queue_tenants.size - 1
  id = if is_report { @server.submit_report(work) } else { @server.submit(queue, work) }
  expect id == @plain.submit(queue, work)
}

fn Pair.compare(self) {
  expect @finishes == @plain.finishes
  expect @server.allocator.owners() == @plain.allocator.owners()

  var tallies = copy @plain.tallies
  for number, core in @plain.cores {
    if @plain.jobs.running[number] is not none {
      tallies[core.tenant].work_done += (@plain.now - core.since) * 1us
    }
  }

  results = @server.results()
  expect (results.services + [results.reports]).map(summary) == tallies.map(summary)
}

// Times are multiples of `unit`, and are often zero.
fn run_history(
  seed: u32,
  core_count: Size,
  service_count: Size,
  steps: Size,
  unit: Duration,
  settling_looks: Size = 0,
) {
  var rng = random.new(seed)
  queue_counts: List<Size> = List.filled_by(service_count, _ => rng.below(5))
  Terms { services, background_guarantee } = random_terms(edit rng, core_count, queue_counts)
  setup = Setup {
    cores: core_count,
    services,
    look_every: (1 + rng.below(8)) * unit,
    switch_cost: rng.below(1 << rng.below(5)) * unit,
    cold_cost: rng.below(1 << rng.below(5)) * unit,
    keeps_guarantees: rng.below(4) == 0,
  }

  var pair = Pair.new(setup, background_guarantee, settling_looks)

  // The work comes in rushes for one queue or a few, so that cores move from service to service.
  queue_count = pair.plain.queue_tenants.size
  work_bits = 1 + rng.below(11)
  changes = rng.below(3)
  var first = 0, work = 0s
  for _ in 0..steps {
    if rng.below(4) > 0 {
      pair.run_until(pair.server.now + rng.below(1 << rng.below(6)) * unit)
    }

    while rng.below(6) < changes {
      terms = random_terms(edit rng, core_count, queue_counts)
      pair.server.set_terms(terms)
      pair.plain.set_terms(terms)
    }

    // The plain server isn't told of this, so any effect shows as a difference.
    if rng.below(6) < changes { pair.server.set_terms(pair.server.terms()) }

    if rng.below(10) == 0 { first = rng.below(queue_count) }
    queue = if rng.below(8) == 0 { queue_count - 1 } else { (first + rng.below(3)) % queue_count }
    for _ in 0..1 + rng.below(2 + core_count / 4) {
      if rng.below(3) > 0 { work = rng.below(1 << rng.below(work_bits)) * unit }
      pair.submit(queue, work)
    }

    if rng.below(20) == 0 { pair.compare() }
  }

  pair.run_until(pair.server.now + 300 * unit)
  pair.compare()
}

type Few = Int where 0 <= it <= 8

test "small servers match the event server" (seed: u32, cores: Few, services: Few) {
  run_history(seed, cores, services, 50, 1us)
}

test "servers that count in other units, up to decades, match the event server" (
  seed: u32,
  bits: u8,
) {
  run_history(seed, 6, 3, 40, (1 + (1 << (bits % 50))) * 1us)
}

test "servers whose services settle match the event server" (
  seed: u32,
  cores: Few,
  services: Few,
  settling_looks: Few,
) {
  run_history(seed, cores, services, 50, 1us, settling_looks)
}

test "large servers match the event server" {
  run_history(each(u32(1), 2, 3), each(64, 65, 200), each(3, 70), 40, 1us)
}

test "a busy mobile money server matches the event server" {
  var pair = Pair.new(Setup { cores: 64, services: List.filled(16, busy_service) })
  for _ in 0..300 { pair.submit(64, 2ms) }
  for arrival in Traffic.new(busy_flows(), seed: 1, until: 6ms) {
    pair.run_until(arrival.at)
    pair.submit(arrival.queue, arrival.work)
  }

  pair.compare()
}
