// Simulated cores, which run whatever their owners have queued. Times are in microseconds.
//
// A tenant is a service, by its number, or background work, which comes after the services.
import ./backlog { Backlog, Task }
import ./congestion { Counters }
import ./ledger { Ledger, Tally }
import ./micros { Micros }
import ./reports { Reports }
import ./timers { Due, Timers }
import ./waiting { Waiting }

pub data Finished { id: Int, is_report: Bool, arrived: Duration, finished: Duration }

// A core with a timer is working if it's busy, and otherwise is switching to a new tenant.
type Core {
  tenant: Size = 0,
  is_busy: Bool = false,
  task: Task = Task {},  // Its `work_left` is as of when it started here.
}

type Service { backlog: Backlog, ledger: Ledger = Ledger.new() }

pub type Machine {
  pub readonly counters: List<Counters>,  // For each of the services' queues.
  pub readonly unfinished_reports: Size = 0,
  services: List<Service>,
  reports: Reports = Reports.new(),
  report_ledger: Ledger = Ledger.new(),
  cores: List<Core>,
  timers: Timers,
  waiting: Waiting,
  queue_services: List<Size>,
  next_id: Int = 0,
}

// Takes each service's number of queues.
pub fn Machine.new(core_count: Size, queue_counts: [Size]) -> Machine {
  var services = List<Service>(), queue_services = List<Size>()
  services.reserve(queue_counts.size)
  for service, count in queue_counts {
    services.push(Service { backlog: Backlog.new(queue_services.size, count) })
    queue_services.grow_by(count, service)
  }

  Machine {
    counters: List.filled(queue_services.size, Counters {}),
    services,
    cores: List.filled(core_count, Core {}),
    timers: Timers.new(core_count),
    waiting: Waiting.new(core_count, queue_counts.size + 1),
    queue_services,
  }
}

// Returns the request's id.
pub inline fn Machine.submit(edit self, now: Micros, queue: Size, work: Micros) -> Int {
  task = @new_task(now, queue, work)
  service = @queue_services[queue]
  @counters[queue].added += 1
  if @start_waiting_core(service, task) {
    @counters[queue].taken += 1
  } else {
    @services[service].backlog.add(task)
  }

  task.id
}

// Returns the report's id.
pub fn Machine.submit_report(edit self, now: Micros, work: Micros) -> Int {
  task = @new_task(now, 0, work)
  @unfinished_reports += 1
  if not @start_waiting_core(@services.size, task) { @reports.add(task) }
  task.id
}

inline fn Machine.new_task(edit self, now: Micros, queue: Size, work: Micros) -> Task {
  @next_id += 1
  Task { id: @next_id - 1, queue, arrived: now, work, work_left: work }
}

// Gives a new task to the core that began waiting last, if there is one. A core only waits while
// its tenant has no other task, so this doesn't jump the queue.
inline fn Machine.start_waiting_core(edit self, tenant: Size, task: Task) -> Bool {
  core = @waiting.take_newest(tenant) else return false
  @timers.set(core, @cores[core].start(task.arrived, task))
  true
}

// Offers each tenant's waiting cores to `give_up`, until that returns false.
pub inline fn Machine.offer_waiting_cores(edit self, give_up: fn(Size, Size) -> Bool) {
  @waiting.offer(give_up)
}

// Stops whatever a core is doing, and has it start on another tenant's work after `cost`. The core
// mustn't be waiting, and nor may any other of its last tenant's, since none is woken for the task.
pub inline fn Machine.switch(
  edit self,
  now: Micros,
  core: Size,
  tenant: Size,
  is_warm: Bool,
  cost: Int,
) {
  if @cores[core].is_busy { @interrupt(now, core) }
  (@cores[core].tenant, @cores[core].is_busy) = (tenant, false)
  @timers.set(core, now + cost)
  @ledger(tenant).record_grant(is_warm)
}

inline fn Machine.interrupt(edit self, now: Micros, core: Size) {
  Core { tenant, task, .. } = @cores[core]
  work_left = @timers.due(core) - now
  @ledger(tenant).record_interruption(task.work_left - work_left)
  if tenant == @services.size {
    @reports.put_in_front(Task { ..task, work_left })
  } else {
    @services[tenant].backlog.put_in_front(Task { ..task, work_left })
    @counters[task.queue].taken -= 1
  }
}

inline fn Machine.ledger(self, tenant: Size) -> edit Ledger {
  if tenant == @services.size { @report_ledger } else { @services[tenant].ledger }
}

// Runs the cores up to and including the time `until`.
pub inline fn Machine.run(edit self, until: Micros, on_finish: fn(Finished)) {
  @timers.run(until, (number, now) => {
    edit core = @cores[number]
    if core.tenant < @services.size {
      edit service = @services[core.tenant]
      if core.is_busy {
        on_finish(core.finish(now, edit service.ledger, is_report: false))
      }

      if service.backlog.take_oldest() is some(task) {
        @counters[task.queue].taken += 1
        return core.start(now, task)
      }
    } else {
      if core.is_busy {
        @unfinished_reports -= 1
        on_finish(core.finish(now, edit @report_ledger, is_report: true))
      }

      if @reports.take_first() is some(task) { return core.start(now, task) }
    }

    core.is_busy = false
    @waiting.add(core.tenant, number)
    timers.unset
  })
}

// Returns when the task will finish.
inline fn Core.start(edit self, now: Micros, task: Task) -> Due {
  (@is_busy, @task) = (true, task)
  now + task.work_left
}

inline fn Core.finish(self, now: Micros, edit ledger: Ledger, is_report: Bool) -> Finished {
  ledger.record_finish(@task.work_left, delay: now - @task.arrived - @task.work)
  Finished { id: @task.id, is_report, arrived: @task.arrived * 1us, finished: now * 1us }
}

// Returns each tenant's tally, with the work that's under way counted too.
pub fn Machine.tallies_at(self, now: Micros) -> List<Tally> {
  var tallies = @services.map(service => service.ledger.tally(unfinished: service.backlog.count()))
  tallies.push(@report_ledger.tally(unfinished: @unfinished_reports))
  for number, core in @cores {
    if core.is_busy {
      edit tally = tallies[core.tenant]
      tally.unfinished += Int(core.tenant < @services.size)
      tally.work_done += (now + core.task.work_left - @timers.due(number)) * 1us
    }
  }

  tallies
}
