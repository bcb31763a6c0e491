// Simulated cores, which run whatever their owners have queued. Times are in microseconds.
//
// A tenant is a service, by its number, or background work, which comes after the services.
import ./backlog { Backlog, Task }
import ./congestion { Counters }
import ./ledger { Ledger, Tally }
import ./micros { Micros }
import ./timers { Timers }
import ./waiting { Waiting }

pub data Finished { id: Int, is_report: Bool, arrived: Duration, finished: Duration }

// A core with a timer is working if it's busy, and otherwise is switching to a new tenant.
type Core {
  tenant: Size = 0,
  is_busy: Bool = false,
  task: Task = Task {},  // Its `work_left` is as of when it started here.
}

type Tenant { backlog: Backlog, ledger: Ledger = Ledger.new() }

pub type Machine {
  // For each queue. The reports have the last to themselves.
  pub readonly counters: List<Counters>,
  queue_tenants: List<Size>,
  tenants: List<Tenant>,
  cores: List<Core>,
  timers: Timers,
  waiting: Waiting,
  next_id: Int = 0,
}

// Takes each service's number of queues.
pub fn Machine.new(core_count: Size, queue_counts: [Size]) -> Machine {
  var tenants = List<Tenant>(), queue_tenants = List<Size>()
  tenants.reserve(queue_counts.size + 1)
  for tenant, count in queue_counts + [1] {
    tenants.push(Tenant {
      backlog: Backlog.new(queue_tenants.size, count, is_bulk: tenant == queue_counts.size),
    })

    queue_tenants.grow_by(count, tenant)
  }

  Machine {
    counters: List.filled(queue_tenants.size, Counters {}),
    queue_tenants,
    cores: List.filled(core_count, Core {}),
    timers: Timers.new(core_count),
    waiting: Waiting.new(core_count, tenants.size),
    tenants,
  }
}

pub fn Machine.report_queue(self) -> Int { @counters.size - 1 }

pub fn Machine.unfinished_reports(self) -> Size {
  Int(@counters[@report_queue()].added) - @tenants[@tenants.size - 1].ledger.finished
}

// Returns the task's id.
pub inline fn Machine.submit(edit self, now: Micros, queue: Size, work: Micros) -> Int {
  task = Task { id: @next_id, queue, arrived: now, work, work_left: work }
  @next_id += 1
  @counters[queue].added += 1
  tenant = @queue_tenants[queue]
  if @waiting.take_newest(tenant) is some(core) {
    // A core only waits while its tenant has no other task, so this doesn't jump the queue.
    (@cores[core].is_busy, @cores[core].task) = (true, task)
    @counters[queue].taken += 1
    @timers.set(core, now + work)
  } else {
    @tenants[tenant].backlog.add(task)
  }

  task.id
}

// Offers each tenant's waiting cores to `give_up`, until that returns false.
pub inline fn Machine.offer_waiting_cores(edit self, give_up: fn(Size, Size) -> Bool) {
  @waiting.offer(give_up)
}

// Stops whatever a core is doing, and has it start on another tenant's work after `cost`. The core
// mustn't be waiting, and nor may any other of its last tenant's, since none is woken for the task.
pub inline fn Machine.switch(
  edit self,
  now: Micros,
  number: Size,
  tenant: Size,
  is_warm: Bool,
  cost: Int,
) {
  edit core = @cores[number]
  if core.is_busy {
    work_left = @timers.due(number) - now
    edit loser = @tenants[core.tenant]
    loser.ledger.record_interruption(core.task.work_left - work_left)
    loser.backlog.put_in_front(Task { ..core.task, work_left })
    @counters[core.task.queue].taken -= 1
  }

  (core.tenant, core.is_busy) = (tenant, false)
  @timers.set(number, now + cost)
  @tenants[tenant].ledger.record_grant(is_warm)
}

// Runs the cores up to and including the time `until`.
pub inline fn Machine.run(edit self, until: Micros, on_finish: fn(Finished)) {
  @timers.run(until, (number, now) => {
    edit core = @cores[number]
    edit tenant = @tenants[core.tenant]
    Task { id, arrived, work, work_left, .. } = core.task
    tenant.ledger.record_finish(core.is_busy, work_left, delay: now - arrived - work)
    if core.is_busy {
      is_report = core.tenant == @tenants.size - 1
      on_finish(Finished { id, is_report, arrived: arrived * 1us, finished: now * 1us })
    }

    if tenant.backlog.take_next() is some(task) {
      (core.is_busy, core.task) = (true, task)
      @counters[task.queue].taken += 1
      now + task.work_left
    } else {
      core.is_busy = false
      @waiting.add(core.tenant, number)
      timers.unset
    }
  })
}

// Returns each tenant's tally, with the work that's under way counted too.
pub fn Machine.tallies_at(self, now: Micros) -> List<Tally> {
  var tallies = @tenants.map(tenant => tenant.ledger.tally(unfinished: tenant.backlog.count()))
  for number, core in @cores {
    if core.is_busy {
      edit tally = tallies[core.tenant]
      tally.unfinished += 1
      tally.work_done += (now + core.task.work_left - @timers.due(number)) * 1us
    }
  }

  tallies
}
