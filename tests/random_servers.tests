// Holds random servers to what their users count on: all work is done just once, reports get their
// guarantee's worth, and a service with an unpromised core doesn't stall. These need no plain
// server.
import corelend { Service, Terms }
import random
import corelend/simulation { Server, Setup }
import ./setups { random_setup, random_terms }

// Returns how many times a core was taken from a request.
fn finish_all(
  setup: Setup,
  edit rng: random.Rng,
  by_time: Duration,
  changes_terms: Bool = false,
  settling_looks: Size = 0,
) -> Int {
  queue_count = setup.services.sum(service => service.queues)
  var server = Server.new(setup, settling_looks: settling_looks)
  var finished = List<Int>()
  var works = List<Duration>()
  for _ in 0..60 {
    server.observe_until(server.now + rng.below(10) * 1us, each => finished.push(each.id))
    work = rng.below(60) * 1us
    queue = rng.below(queue_count + 1)
    id = if queue == queue_count { server.submit_report(work) } else { server.submit(queue, work) }
    expect id == works.size
    works.push(work)
    if changes_terms and rng.below(3) == 0 {
      server.set_terms(random_terms(edit rng, setup.cores, setup.services.map(each => each.queues)))
    }
  }

  if changes_terms { server.set_terms(Terms { services: setup.services }) }
  server.observe_until(by_time, each => finished.push(each.id))
  expect finished.sorted() == List.filled_by(60, id => id)

  // No part of the work was skipped or done twice, either.
  results = server.results()
  tallies = results.services + [results.reports]
  expect tallies.sum(tally => tally.work_done.micros()) == works.sum(work => work.micros())
  expect tallies.sum(tally => tally.finished) == 60 and tallies.all(tally => tally.unfinished == 0)
  results.services.sum(tally => tally.interruptions)
}

fn run_to_the_end(seed: u32) -> Int {
  var rng = random.new(seed)
  setup = Setup { ..random_setup(edit rng), switch_cost: rng.below(10) * 1us }
  finish_all(setup, edit rng, by_time: 8ms)
}

test "every request and report is done exactly once" (seed: u32) { _ = run_to_the_end(seed) }

test "the random servers do take cores from requests" {
  expect List.filled_by(10, seed => run_to_the_end(u32(seed))).sum() > 10
}

test "all work is done once if every core is promised and handovers take many looks" (seed: u32) {
  var rng = random.new(seed)
  services = List.filled_by(2 + rng.below(5), _ => {
    Service { guarantee: rng.below(3), queues: 1 + rng.below(2) }
  })

  cores = max(services.sum(service => service.guarantee), 1)
  setup = Setup { cores, services, switch_cost: rng.below(80) * 1us }
  _ = finish_all(setup, edit rng, by_time: 12ms)
}

test "all work is done once if the terms keep changing" (seed: u32) {
  var rng = random.new(seed)
  setup = random_setup(edit rng)
  _ = finish_all(setup, edit rng, by_time: 8ms, changes_terms: true)
}

test "all work is done once if the terms keep changing and services settle" (seed: u32) {
  var rng = random.new(seed)
  setup = random_setup(edit rng)
  settling_looks = 1 + rng.below(12)
  _ = finish_all(setup, edit rng, by_time: 8ms, changes_terms: true, settling_looks: settling_looks)
}

// This goes by the work that's done, and not by who owns the cores.
test "reports with a backlog get their guarantee's worth of work, whatever the services do" (
  seed: u32,
) {
  var rng = random.new(seed)
  guarantee = 1 + rng.below(3)
  base = random_setup(edit rng)
  setup = Setup { ..base, cores: base.cores + guarantee, switch_cost: rng.below(60) * 1us }
  var server = Server.new(setup, guarantee, settling_looks: rng.below(3) * rng.below(8))
  queue_count = setup.services.sum(service => service.queues)
  (gap, longest_work) = (1 + rng.below(40), 1 + rng.below(60))

  // The services may have every core by the time that the backlog comes.
  backlog_step = rng.below(2) * rng.below(40)
  var floor_arrives: Duration? = none
  for step in 0..100 {
    if step == backlog_step {
      for _ in 0..100 { server.submit_report((300 + rng.below(300)) * 1us) }
      floor_arrives = server.now + setup.look_every + setup.switch_cost
    }

    server.submit(rng.below(queue_count), rng.below(longest_work) * 1us)
    (start, done) = (server.now, server.results().reports.work_done)
    server.run_until(start + (1 + rng.below(gap)) * 1us)
    if floor_arrives is some(time) and start >= time {
      expect server.results().reports.work_done - done >= (server.now - start) * guarantee
    }
  }
}

// The other traffic never stops, and is evenly spaced so that a standstill would last.
test "a service with no guarantee doesn't stall if there's an unpromised core for it" (seed: u32) {
  var rng = random.new(seed)
  (promised, unpromised, for_reports) = (1 + rng.below(4), 1 + rng.below(2), rng.below(2))
  setup = Setup {
    cores: promised + unpromised + for_reports,
    services: List.filled(promised, Service { guarantee: 1 }) + List.filled(unpromised, Service {}),
    switch_cost: rng.below(10) * 1us,
    cold_cost: rng.below(60) * 1us,
  }

  var server = Server.new(setup, for_reports, settling_looks: rng.below(2) * rng.below(12))
  for _ in 0..rng.below(2) * setup.cores { server.submit_report(1s) }
  gap = (10 + rng.below(30)) * 1us
  for turn in 0..100 {
    server.run_until(1us + gap * turn)
    server.submit(turn % promised, 1us)
    if 10 <= turn < 10 + unpromised { server.submit(promised + turn - 10, 100us) }
  }

  expect server.results().services[promised..].all(tally => tally.finished == 1)
}
