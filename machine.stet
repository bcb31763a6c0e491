// Simulated cores, which run whatever their owners have queued. Times are in microseconds.
//
// A tenant is a service, by its number, or background work, which comes after the services.
import ./chains { Chains }
import ./congestion { Counters }
import ./delays { Delays }
import ./dispatch { Dispatcher }
import ./timers { Timers }

// What has happened to one service's requests, or to the reports.
pub data Tally {
  finished: Int = 0,
  unfinished: Int = 0,
  delays: Delays = Delays.new(),  // For each finished one, the time that it spent without a core.
  work_done: Duration = 0s,       // On all cores together, including work on unfinished ones.
  grants: Int = 0,
  warm_grants: Int = 0,
  interruptions: Int = 0,
}

pub data Finished { id: Int, is_report: Bool, arrived: Duration, finished: Duration }

// Ids are given out in order of arrival.
type Task { id: Int, arrived: Int, work: Int, work_left: Int }

// A core with a timer is working if it has a task, and otherwise is switching to a new tenant.
type Core { tenant: Size = 0, working_since: Int = 0 }

pub type Machine {
  pub readonly tallies: List<Tally>,
  dispatcher: Dispatcher<Task>,
  cores: List<Core>,
  timers: Timers,
  waiting: Chains,           // For each tenant, the cores that found its queues empty.
  first_queues: List<Size>,  // For each tenant, and then the number of queues.
  queue_tenants: List<Size>,
  next_id: Int = 0,
}

// Takes each tenant's number of queues.
pub fn Machine.new(core_count: Size, queue_counts: [Size]) -> Machine {
  var first_queues: List<Size> = [0], queue_tenants = List<Size>()
  for tenant, count in queue_counts {
    queue_tenants.grow_by(count, tenant)
    first_queues.push(queue_tenants.size)
  }

  Machine {
    tallies: List.filled(queue_counts.size, Tally {}),
    dispatcher: Dispatcher<Task>.new(core_count, queue_tenants.size),
    cores: List.filled(core_count, Core {}),
    timers: Timers.new(core_count),
    waiting: Chains.new(core_count, queue_counts.size),
    first_queues,
    queue_tenants,
  }
}

pub fn Machine.counters(self) -> [Counters] { @dispatcher.counters }

// Returns the task's id.
pub fn Machine.submit(edit self, now: Int, queue: Size, work: Int) -> Int {
  id = @next_id
  @next_id += 1
  tenant = @queue_tenants[queue]
  @tallies[tenant].unfinished += 1
  @dispatcher.submit(queue, Task { id, arrived: now, work, work_left: work })
  core = @waiting.newest(tenant)
  if core < @cores.size {
    @waiting.remove(core)
    @find_work(now, core)
  }

  id
}

// Gives up the core that has been waiting longest for a tenant's work, if any has.
pub fn Machine.take_waiting_core(edit self, tenant: Size) -> Size? {
  core = @waiting.oldest(tenant)
  if core >= @cores.size { return none }
  @waiting.remove(core)
  core
}

// Stops whatever a core is doing, and has it start on another tenant's work after `cost`. The core
// mustn't be waiting, and nor may any other of its last tenant's, since none is woken for the task.
pub fn Machine.switch(edit self, now: Int, core: Size, tenant: Size, is_warm: Bool, cost: Int) {
  if edit @dispatcher.current(core) is some(task) {
    worked = now - @cores[core].working_since
    task.work_left -= worked
    edit loser = @tallies[@cores[core].tenant]
    loser.work_done += worked * 1us
    loser.interruptions += 1
  }

  @dispatcher.interrupt(core)
  @cores[core].tenant = tenant
  @timers.set(core, now + cost)
  @tallies[tenant].grants += 1
  @tallies[tenant].warm_grants += Int(is_warm)
}

// Runs the cores up to and including the time `until`.
pub fn Machine.run(edit self, until: Int, on_finish: fn(Finished)) {
  while @timers.earliest().due <= until {
    timer = @timers.earliest()
    if @dispatcher.finish(timer.core) is some(task) {
      on_finish(@record_finish(timer.due, @cores[timer.core], task))
    }

    @find_work(timer.due, timer.core)
  }
}

fn Machine.record_finish(edit self, now: Int, core: Core, task: Task) -> Finished {
  is_report = core.tenant == @tallies.size - 1
  edit tally = @tallies[core.tenant]
  tally.finished += 1
  tally.unfinished -= 1
  tally.work_done += (now - core.working_since) * 1us
  tally.delays.record((now - task.arrived - task.work) * 1us)
  Finished { id: task.id, is_report, arrived: task.arrived * 1us, finished: now * 1us }
}

// Starts a core on the oldest task that's at the front of one of its tenant's queues.
fn Machine.find_work(edit self, now: Int, core: Size) {
  tenant = @cores[core].tenant
  var chosen: Size? = none, oldest = Int.max_value(), work_left = 0
  for queue in @first_queues[tenant]..@first_queues[tenant + 1] {
    if @dispatcher.queues[queue].first() is some(task) and task.id < oldest {
      (chosen, oldest, work_left) = (queue, task.id, task.work_left)
    }
  }

  if chosen is some(queue) and @dispatcher.start(core, queue) {
    @cores[core].working_since = now
    @timers.set(core, now + work_left)
  } else {
    @timers.set(core, timers.unset)
    @waiting.add(tenant, core)
  }
}

// Returns the tallies, with the work that's under way counted too.
pub fn Machine.tallies_at(self, now: Int) -> List<Tally> {
  var tallies = copy @tallies
  for number, core in @cores {
    if @dispatcher.current(number) is not none {
      tallies[core.tenant].work_done += (now - core.working_since) * 1us
    }
  }

  tallies
}
