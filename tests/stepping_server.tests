// Compares the simulated server with a plain one that steps through every microsecond on every
// core. Both use the real Allocator, which has tests of its own.
import corelend { Allocator, Counters, Owner }
import random
import corelend/simulation { Server, Setup }
import ./setups { random_setup }

data Job { id: Int, queue: Int, left: Int }
data PlainCore { ready_at: Int = 0, job: Job? = none, waiting_since: Int? = none }

// The last queue is the reports'.
type SteppingServer {
  setup: Setup,
  allocator: Allocator,
  cores: List<PlainCore>,
  queue_owners: List<Owner>,
  queues: List<List<Job>>,
  added: List<Int>,
  finishes: List<(Int, Int)> = [],
  waits: Int = 0,
}

fn SteppingServer.new(setup: Setup, background_guarantee: Size) -> SteppingServer {
  var queue_owners = List<Owner>()
  for number, service in setup.services { queue_owners.grow_by(service.queues, :service(number)) }
  queue_owners.push(:background)
  SteppingServer {
    setup,
    allocator: Allocator.new(setup.cores, setup.services, background_guarantee),
    cores: List.filled(setup.cores, PlainCore {}),
    queues: List.filled(queue_owners.size, List<Job>()),
    added: List.filled(queue_owners.size, 0),
    queue_owners,
  }
}

fn SteppingServer.submit(edit self, now: Int, job: Job) {
  @queues[job.queue].push(job)
  @added[job.queue] += 1
  if @waiting_cores(@queue_owners[job.queue]).last() is some(core) { @find_work(now, core) }
}

fn SteppingServer.waiting_cores(self, owner: Owner) -> List<Int> {
  List
    .filled_by(@cores.size, core => core)
    .filter(core => @allocator.owners()[core] == owner and @cores[core].waiting_since is not none)
    .sorted_by(core => @cores[core].waiting_since else 0)
}

fn SteppingServer.find_work(edit self, now: Int, core: Int) {
  fronts = @queues
    .filter_map(queue => queue.first().map(job => job))
    .filter(job => @queue_owners[job.queue] == @allocator.owners()[core])

  @cores[core] = PlainCore { ready_at: now }
  if fronts.min_by(job => job.id) is some(job) {
    @cores[core].job = @queues[job.queue].remove(0)
  } else {
    @waits += 1
    @cores[core].waiting_since = @waits
  }
}

fn SteppingServer.tick(edit self, now: Int) {
  for core in 0..@cores.size {
    if edit @cores[core].job is some(job) {
      job.left -= 1
      if job.left > 0 { continue }
      @finishes.push((job.id, now))
      @find_work(now, core)
    } else if @allocator.owners()[core] != :idle and @cores[core].ready_at == now {
      @find_work(now, core)
    }
  }

  if now % @setup.look_every.micros() == 0 { @look(now) }
}

fn SteppingServer.look(edit self, now: Int) {
  for owner in List.filled_by(@setup.services.size, n => Owner.service(n)) + [Owner.background] {
    for core in @waiting_cores(owner) {
      if owner is :service(n) and @setup.keeps_guarantees {
        if @allocator.count(owner) <= @setup.services[n].guarantee { break }
      }

      @allocator.release(core, owner)
      @cores[core].waiting_since = none
    }
  }

  reports = @queues.size - 1
  running = @cores.count(core => core.job?.queue == reports)
  @allocator.set_background_demand(@queues[reports].size + running)
  counters = List.filled_by(reports, queue => {
    Counters { added: u64(@added[queue]), taken: u64(@added[queue] - @queues[queue].size) }
  })

  @allocator.look(counters, grant => {
    if @cores[grant.core].job is some(job) { @queues[job.queue].insert(0, job) }
    cold = if grant.to == :background or grant.is_warm { 0s } else { @setup.cold_cost }
    @cores[grant.core] = PlainCore { ready_at: now + (@setup.switch_cost + cold).micros() }
  })
}

test "everything finishes when it does on the stepping server" (seed: u32) {
  var rng = random.new(seed)
  setup = random_setup(edit rng)
  guarantee = rng.below(setup.cores - setup.services.sum(service => service.guarantee) + 1)
  var server = Server.new(setup, guarantee), plain = SteppingServer.new(setup, guarantee)
  var finishes = List<(Int, Int)>()
  gap = 2 + rng.below(15)
  for now in 0..300 {
    server.observe_until(now * 1us, each => finishes.push((each.id, each.finished.micros())))
    plain.tick(now)
    while rng.below(gap) == 0 {
      queue = rng.below(plain.queues.size)
      left = 1 + rng.below(40)
      is_report = plain.queue_owners[queue] == :background
      id = if is_report {
        server.submit_report(left * 1us)
      } else {
        server.submit(queue, left * 1us)
      }

      plain.submit(now, Job { id, queue, left })
    }
  }

  expect finishes == plain.finishes
}
