// Simulated cores, which run whatever their owners have queued. Times are in microseconds.
//
// A tenant is a service, by its number, or background work, which comes after the services.
import ./backlog { Backlog, Task }
import ./chains { Chains }
import ./congestion { Counters }
import ./ledger { Ledger, Tally }
import ./timers { Timers }

pub data Finished { id: Int, is_report: Bool, arrived: Duration, finished: Duration }

// A core with a timer is working if it's busy, and otherwise is switching to a new tenant.
type Core {
  tenant: Size = 0,
  is_busy: Bool = false,
  task: Task = Task {},  // Its `work_left` is as of when it started here.
}

type Tenant { backlog: Backlog, ledger: Ledger = Ledger.new() }

pub type Machine {
  pub readonly counters: List<Counters>,  // For each queue.
  pub readonly unfinished_reports: Size = 0,
  tenants: List<Tenant>,
  cores: List<Core>,
  timers: Timers,
  waiting: Chains,  // For each tenant, the cores that found its queues empty.
  queue_tenants: List<Size>,
  next_id: Int = 0,
}

// Takes each tenant's number of queues.
pub fn Machine.new(core_count: Size, queue_counts: [Size]) -> Machine {
  var tenants = List<Tenant>(), queue_tenants = List<Size>()
  for tenant, count in queue_counts {
    tenants.push(Tenant { backlog: Backlog.new(queue_tenants.size, count) })
    queue_tenants.grow_by(count, tenant)
  }

  Machine {
    counters: List.filled(queue_tenants.size, Counters {}),
    tenants,
    cores: List.filled(core_count, Core {}),
    timers: Timers.new(core_count),
    waiting: Chains.new(core_count, queue_counts.size),
    queue_tenants,
  }
}

// Returns the task's id.
pub fn Machine.submit(edit self, now: Int, queue: Size, work: Int) -> Int {
  id = @next_id
  @next_id += 1
  tenant = @queue_tenants[queue]
  @unfinished_reports += Int(tenant == @tenants.size - 1)
  task = Task { id, queue, arrived: now, work, work_left: work }
  @counters[queue].added += 1
  core = @waiting.newest(tenant)
  if core < @cores.size {
    // A core only waits while there's no other task, so it starts on this one.
    @waiting.remove(core)
    @timers.set(core, start(edit @cores[core], edit @counters, now, task))
  } else {
    @tenants[tenant].backlog.add(task)
  }

  id
}

// Gives up the core that has been waiting longest for a tenant's work, if any has.
pub fn Machine.take_waiting_core(edit self, tenant: Size) -> Size? {
  core = @waiting.oldest(tenant)
  if core >= @cores.size { return none }
  @waiting.remove(core)
  core
}

// Stops whatever a core is doing, and has it start on another tenant's work after `cost`. The core
// mustn't be waiting, and nor may any other of its last tenant's, since none is woken for the task.
pub fn Machine.switch(edit self, now: Int, number: Size, tenant: Size, is_warm: Bool, cost: Int) {
  edit core = @cores[number]
  if core.is_busy {
    work_left = @timers.due(number) - now
    edit loser = @tenants[core.tenant]
    loser.ledger.record_interruption(core.task.work_left - work_left)
    loser.backlog.put_in_front(Task { ..core.task, work_left })
    @counters[core.task.queue].taken -= 1
  }

  (core.tenant, core.is_busy) = (tenant, false)
  @timers.cancel(number)
  @timers.set(number, now + cost)
  @tenants[tenant].ledger.record_grant(is_warm)
}

// Runs the cores up to and including the time `until`.
pub inline fn Machine.run(edit self, until: Int, on_finish: fn(Finished)) {
  @timers.run(until, (number, now) => {
    edit core = @cores[number]
    edit tenant = @tenants[core.tenant]
    if core.is_busy {
      Task { id, arrived, work, work_left, .. } = core.task
      is_report = core.tenant == @tenants.size - 1
      @unfinished_reports -= Int(is_report)
      tenant.ledger.record_finish(work_left, delay: now - arrived - work)
      on_finish(Finished { id, is_report, arrived: arrived * 1us, finished: now * 1us })
    }

    if tenant.backlog.take_oldest() is some(task) {
      start(edit core, edit @counters, now, task)
    } else {
      core.is_busy = false
      @waiting.add(core.tenant, number)
      timers.unset
    }
  })
}

// Returns when the task will finish.
inline fn start(edit core: Core, edit counters: [Counters], now: Int, task: Task) -> Int {
  (core.is_busy, core.task) = (true, task)
  counters[task.queue].taken += 1
  now + task.work_left
}

// Returns each tenant's tally, with the work that's under way counted too.
pub fn Machine.tallies_at(self, now: Int) -> List<Tally> {
  var tallies = @tenants.map(tenant => tenant.ledger.tally(unfinished: tenant.backlog.count()))
  for number, core in @cores {
    if core.is_busy {
      tallies[core.tenant].unfinished += 1
      tallies[core.tenant].work_done += (now + core.task.work_left - @timers.due(number)) * 1us
    }
  }

  tallies
}
