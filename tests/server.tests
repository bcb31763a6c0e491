// Compares the simulated server with a plain one that works through every microsecond on every
// core. Both use the real Allocator, which has tests of its own.
import corelend { Allocator, Counters, Owner, Service, Terms }
import random
import corelend/simulation { Server, Setup }
import ./terms { random_terms }

data Job { id: Int, queue: Int, left: Int }
data PlainCore { ready_at: Int = 0, job: Job? = none, waiting_since: Int? = none }

// The last queue is the reports'.
type PlainServer {
  setup: Setup,
  allocator: Allocator,
  cores: List<PlainCore>,
  queue_owners: List<Owner>,
  queues: List<List<Job>>,
  added: List<Int>,
  finishes: List<(Int, Int)> = [],
  waits: Int = 0,
}

fn PlainServer.new(setup: Setup, background_guarantee: Size) -> PlainServer {
  var queue_owners = List<Owner>()
  for number, service in setup.services { queue_owners.grow_by(service.queues, :service(number)) }
  queue_owners.push(:background)
  PlainServer {
    setup,
    allocator: Allocator.new(setup.cores, setup.services, background_guarantee),
    cores: List.filled(setup.cores, PlainCore {}),
    queues: List.filled(queue_owners.size, List<Job>()),
    added: List.filled(queue_owners.size, 0),
    queue_owners,
  }
}

fn PlainServer.submit(edit self, now: Int, job: Job) {
  @queues[job.queue].push(job)
  @added[job.queue] += 1
  if @waiting_cores(@queue_owners[job.queue]).last() is some(core) { @find_work(now, core) }
}

fn PlainServer.waiting_cores(self, owner: Owner) -> List<Int> {
  List
    .filled_by(@cores.size, core => core)
    .filter(core => @allocator.owners()[core] == owner and @cores[core].waiting_since is not none)
    .sorted_by(core => @cores[core].waiting_since else 0)
}

fn PlainServer.find_work(edit self, now: Int, core: Int) {
  fronts = @queues
    .filter_map(queue => queue.first().map(job => job))
    .filter(job => @queue_owners[job.queue] == @allocator.owners()[core])

  @cores[core] = PlainCore { ready_at: now }
  if fronts.min_by(job => job.id) is some(job) {
    @cores[core].job = @queues[job.queue].remove(0)
  } else {
    @waits += 1
    @cores[core].waiting_since = @waits
  }
}

fn PlainServer.tick(edit self, now: Int) {
  for core in 0..@cores.size {
    if edit @cores[core].job is some(job) {
      job.left -= 1
      if job.left > 0 { continue }
      @finishes.push((job.id, now))
      @find_work(now, core)
    } else if @allocator.owners()[core] != :idle and @cores[core].ready_at == now {
      @find_work(now, core)
    }
  }

  if now % @setup.look_every.micros() == 0 { @look(now) }
}

fn PlainServer.look(edit self, now: Int) {
  for owner in List.filled_by(@setup.services.size, n => Owner.service(n)) + [Owner.background] {
    for core in @waiting_cores(owner) {
      if owner is :service(n) and @setup.keeps_guarantees {
        if @allocator.count(owner) <= @setup.services[n].guarantee { break }
      }

      @allocator.release(core, owner)
      @cores[core].waiting_since = none
    }
  }

  reports = @queues.size - 1
  running = @cores.count(core => core.job?.queue == reports)
  @allocator.set_background_demand(@queues[reports].size + running)
  counters = List.filled_by(reports, queue => {
    Counters { added: u64(@added[queue]), taken: u64(@added[queue] - @queues[queue].size) }
  })

  @allocator.look(counters, grant => {
    if @cores[grant.core].job is some(job) { @queues[job.queue].insert(0, job) }
    cold = if grant.to == :background or grant.is_warm { 0s } else { @setup.cold_cost }
    @cores[grant.core] = PlainCore { ready_at: now + (@setup.switch_cost + cold).micros() }
  })
}

fn random_setup(edit rng: random.Rng) -> Setup {
  services = List.filled_by(1 + rng.below(3), _ => {
    Service { guarantee: rng.below(2), queues: 1 + rng.below(2) }
  })

  Setup {
    cores: services.sum(service => service.guarantee) + 1 + rng.below(3),
    services,
    look_every: (1 + rng.below(6)) * 1us,
    switch_cost: (1 + rng.below(4)) * 1us,  // The plain server can't do anything in no time.
    cold_cost: rng.below(8) * 1us,
    keeps_guarantees: rng.below(4) == 0,
  }
}

test "everything finishes when it does on the plain server" (seed: u32) {
  var rng = random.new(seed)
  setup = random_setup(edit rng)
  guarantee = rng.below(setup.cores - setup.services.sum(service => service.guarantee) + 1)
  var server = Server.new(setup, guarantee), plain = PlainServer.new(setup, guarantee)
  var finishes = List<(Int, Int)>()
  gap = 2 + rng.below(15)
  for now in 0..300 {
    server.observe_until(now * 1us, each => finishes.push((each.id, each.finished.micros())))
    plain.tick(now)
    while rng.below(gap) == 0 {
      queue = rng.below(plain.queues.size)
      left = 1 + rng.below(40)
      is_report = plain.queue_owners[queue] == :background
      id = if is_report {
        server.submit_report(left * 1us)
      } else {
        server.submit(queue, left * 1us)
      }

      plain.submit(now, Job { id, queue, left })
    }
  }

  expect finishes == plain.finishes
}

fn run_to_the_end(seed: u32) -> Int {
  var rng = random.new(seed)
  setup = Setup { ..random_setup(edit rng), switch_cost: rng.below(10) * 1us }
  finish_all(setup, edit rng, by_time: 8ms)
}

// Returns how many times a core was taken from a request.
fn finish_all(
  setup: Setup,
  edit rng: random.Rng,
  by_time: Duration,
  changes_terms: Bool = false,
  settling_looks: Size = 0,
) -> Int {
  queue_count = setup.services.sum(service => service.queues)
  var server = Server.new(setup, settling_looks: settling_looks)
  var finished = List<Int>()
  var works = List<Duration>()
  for _ in 0..60 {
    server.observe_until(server.now + rng.below(10) * 1us, each => finished.push(each.id))
    work = rng.below(60) * 1us
    queue = rng.below(queue_count + 1)
    id = if queue == queue_count { server.submit_report(work) } else { server.submit(queue, work) }
    expect id == works.size
    works.push(work)
    if changes_terms and rng.below(3) == 0 {
      server.set_terms(random_terms(edit rng, setup.cores, setup.services.map(each => each.queues)))
    }
  }

  if changes_terms { server.set_terms(Terms { services: setup.services }) }
  server.observe_until(by_time, each => finished.push(each.id))
  expect finished.sorted() == List.filled_by(60, id => id)

  // No part of the work was skipped or done twice, either.
  results = server.results()
  tallies = results.services + [results.reports]
  expect tallies.sum(tally => tally.work_done.micros()) == works.sum(work => work.micros())
  expect tallies.sum(tally => tally.finished) == 60 and tallies.all(tally => tally.unfinished == 0)
  results.services.sum(tally => tally.interruptions)
}

test "every request and report is done exactly once" (seed: u32) { _ = run_to_the_end(seed) }

test "even if every core is promised, and handing one over takes many looks" (seed: u32) {
  var rng = random.new(seed)
  services = List.filled_by(2 + rng.below(5), _ => {
    Service { guarantee: rng.below(3), queues: 1 + rng.below(2) }
  })

  cores = max(services.sum(service => service.guarantee), 1)
  setup = Setup { cores, services, switch_cost: rng.below(80) * 1us }
  _ = finish_all(setup, edit rng, by_time: 12ms)
}

test "even if the terms keep changing" (seed: u32) {
  var rng = random.new(seed)
  setup = random_setup(edit rng)
  _ = finish_all(setup, edit rng, by_time: 8ms, changes_terms: true)
}

test "even if services settle as well" (seed: u32) {
  var rng = random.new(seed)
  setup = random_setup(edit rng)
  settling_looks = 1 + rng.below(12)
  _ = finish_all(setup, edit rng, by_time: 8ms, changes_terms: true, settling_looks: settling_looks)
}

test "those runs do take cores from requests" {
  expect List.filled_by(10, seed => run_to_the_end(u32(seed))).sum() > 10
}

// This goes by the work that's done, and not by who owns the cores.
test "reports with a backlog get their guarantee's worth of work, whatever the services do" (
  seed: u32,
) {
  var rng = random.new(seed)
  guarantee = 1 + rng.below(3)
  base = random_setup(edit rng)
  setup = Setup { ..base, cores: base.cores + guarantee, switch_cost: rng.below(60) * 1us }
  var server = Server.new(setup, guarantee, settling_looks: rng.below(3) * rng.below(8))
  queue_count = setup.services.sum(service => service.queues)
  (gap, longest_work) = (1 + rng.below(40), 1 + rng.below(60))

  // The services may have every core by the time that the backlog comes.
  backlog_step = rng.below(2) * rng.below(40)
  var floor_arrives: Duration? = none
  for step in 0..100 {
    if step == backlog_step {
      for _ in 0..100 { server.submit_report((300 + rng.below(300)) * 1us) }
      floor_arrives = server.now + setup.look_every + setup.switch_cost
    }

    server.submit(rng.below(queue_count), rng.below(longest_work) * 1us)
    (start, done) = (server.now, server.results().reports.work_done)
    server.run_until(start + (1 + rng.below(gap)) * 1us)
    if floor_arrives is some(time) and start >= time {
      expect server.results().reports.work_done - done >= (server.now - start) * guarantee
    }
  }
}

// The other traffic never stops, and is evenly spaced so that a standstill would last.
test "a service with no guarantee doesn't stall if there's an unpromised core for it" (seed: u32) {
  var rng = random.new(seed)
  (promised, unpromised, for_reports) = (1 + rng.below(4), 1 + rng.below(2), rng.below(2))
  setup = Setup {
    cores: promised + unpromised + for_reports,
    services: List.filled(promised, Service { guarantee: 1 }) + List.filled(unpromised, Service {}),
    switch_cost: rng.below(10) * 1us,
    cold_cost: rng.below(60) * 1us,
  }

  var server = Server.new(setup, for_reports, settling_looks: rng.below(2) * rng.below(12))
  for _ in 0..rng.below(2) * setup.cores { server.submit_report(1s) }
  gap = (10 + rng.below(30)) * 1us
  for turn in 0..100 {
    server.run_until(1us + gap * turn)
    server.submit(turn % promised, 1us)
    if 10 <= turn < 10 + unpromised { server.submit(promised + turn - 10, 100us) }
  }

  expect server.results().services[promised..].all(tally => tally.finished == 1)
}
