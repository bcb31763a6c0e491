// Simulated cores, which run whatever their owners have queued. Times are in microseconds.
//
// A tenant is a service, by its number, or background work, which comes after the services.
import ./backlog { Backlog, Task }
import ./congestion { Counters, services_of_queues }
import ./ledger { Ledger, Tally }
import ./micros { Micros, end_of_time }
import ./timers { Due, Timers }
import ./waiting { Waiting, no_tenant }

pub data Finished { id: Int, is_report: Bool, arrived: Duration, finished: Duration }

// A core that's due is working if it's busy, and otherwise is switching to a new tenant.
type Core {
  tenant: Size = 0,
  is_busy: Bool = false,
  due: Due = timers.unset,
  task: Task = Task {},  // Its `work_left` is as of when it started here.
  started: ProofOnly<Micros> = proof_only(0),
}

type Tenant { backlog: Backlog, ledger: Ledger = Ledger.new() }

// For proofs: a task as it was submitted, where it is, and its time on the cores that it has left.
pub spec data Record { task: Task, place: Place = :queued, worked: Int = 0 }
pub spec type Place = queued | on_core(Int) | finished

// Its timers are kept beside it, and passed in as `clock`, so that they can call it while they run.
pub type Machine {
  // For each queue. The reports have the last to themselves.
  pub readonly counters: List<Counters>,
  pub readonly queue_tenants: List<Size>,
  tenants: List<Tenant>,
  cores: List<Core>,
  waiting: Waiting,
  next_id: Int = 0,
  pub readonly records: ProofOnly<List<Record>> = proof_only([]),  // By id.
  pub readonly finished: ProofOnly<List<Int>> = proof_only([]),    // The ids passed to `on_finish`.
}
  claim @counters.size == @queue_tenants.size > 0 and shares_out_queues(@tenants, @queue_tenants)
  claim @tenants.size == @waiting.has_refused.size and @cores.size == @waiting.core_count
  claim @records.size == @next_id

  // No task is lost or repeated. Each one is in its place, just once...
  claim every id, record in @records {
    record.task.id == id and match record.place {
      :queued => copies(@tasks_in(record.task.queue), id) == 1
      :on_core(number) => @cores.get(number) is some(core) and core.is_busy and core.task.id == id
      :finished => @finished.count_of(id) == 1
    }
  }

  // ...and is nowhere else. None of its work is skipped or repeated, either.
  claim every queue in 0..@counters.size {
    every task in @tasks_in(queue) { task.queue == queue and @is_intact(task, place: :queued) }
  }
  claim every number, core in @cores {
    if core.is_busy {
      @is_intact(core.task, place: :on_core(number))
        and core.due == core.started + core.task.work_left
        and @queue_tenants.get(core.task.queue) == core.tenant
    }
  }
  claim every id in @finished {
    @records.get(id) is some(record)
      and record.place == :finished
      and record.worked == record.task.work
  }

  // A queue's counters differ by its length.
  claim every queue, counters in @counters {
    counters.added - counters.taken == @tasks_in(queue).size
  }

  // A waiting core does nothing else.
  claim every number, core in @cores {
    if @is_waiting(number) {
      @waiting.tenant_of(number) == core.tenant and not core.is_busy and core.due == timers.unset
    }
  }

  // A core only waits while its tenant has no task. That's so between public calls, and not partway
  // through `take_cores`.
  claim every pub method {
    if (old self).waits_only_for_work() { @waits_only_for_work() }
  }
  claim every method { @follows(old self) }

// Takes each service's number of queues.
pub fn Machine.new(core_count: Size, queue_counts: [Size]) -> Machine {
  claim result.core_count() == core_count and result.tenant_count() == queue_counts.size + 1
  claim result.queue_tenants == services_of_queues(queue_counts) + [queue_counts.size]
  claim result.records == [] and result.finished == [] and result.waits_only_for_work()
  claim every core in 0..core_count { result.tenant_on(core) == no_tenant }

  spec counts = queue_counts + [1]
  var tenants = List<Tenant>(), queue_tenants = List<Size>()
  tenants.reserve(queue_counts.size + 1)
  for tenant, count in queue_counts + [1] {
    invariant tenants.size == tenant and queue_tenants == services_of_queues(counts[..tenant])

    // Each backlog so far has just its tenant's queues.
    invariant shares_out_queues(tenants, queue_tenants)

    is_bulk = tenant == queue_counts.size
    tenants.push(Tenant { backlog: Backlog.new(queue_tenants.size, count, is_bulk) })
    queue_tenants.grow_by(count, tenant)
  }

  Machine {
    counters: List.filled(queue_tenants.size, Counters {}),
    queue_tenants,
    cores: List.filled(core_count, Core {}),
    waiting: Waiting.new(core_count, tenants.size),
    tenants,
  }
}

pub fn Machine.report_queue(self) -> Int { @counters.size - 1 }

pub fn Machine.unfinished_reports(self) -> Size {
  Int(@counters[@report_queue()].added) - @tenants[@tenants.size - 1].ledger.finished
}

// Returns the task's id.
pub inline fn Machine.submit(
  edit self,
  edit clock: Timers,
  now: Micros,
  queue: Size,
  work: Micros,
) -> Int {
  proved require @is_timed_by(clock) and now == clock.now and @waits_only_for_work()

  claim result == old @records.size and @records.size == result + 1
  claim @records[result].task == Task { id: result, queue, arrived: now, work, work_left: work }

  // It goes to the back of its queue, or to a core if there's nothing ahead of it.
  claim if @records[result].place == :queued {
    @tasks_in(queue) == (old self).tasks_in(queue) + [@records[result].task]
  } else {
    @tasks_in(queue) == [] and (old self).tasks_in(queue) == []
  }

  claim @finished == old @finished and @has_same_cores(old self)
  claim @is_timed_by(clock) and clock.now == now

  task = Task { id: @next_id, queue, arrived: now, work, work_left: work }
  @next_id += 1
  @records = proof_only(@records + [Record { task }])
  @counters[queue].added += 1
  tenant = @queue_tenants[queue]
  if @waiting.take_newest(tenant) is some(number) {
    // This doesn't jump the queue, since that's empty.
    prove (old self).tasks_in(queue) == []
    @cores[number].start(task, now)
    @records = proof_only(moved(@records, task.id, to: :on_core(number), worked: 0))
    @counters[queue].taken += 1
    clock.set(number, now + work)
  } else {
    @tenants[tenant].backlog.add(task)
    prove copies((old self).tasks_in(queue), task.id) == 0
    proof one_more_copy((old self).tasks_in(queue), task)
  }

  prove every other in 0..@counters.size {
    @tasks_in(other)
      == (old self).tasks_in(other)
        + if other == queue and @records[task.id].place == :queued { [task] } else { [] }
  }

  task.id
}

// Offers each tenant's waiting cores to `give_up`, until that returns false.
pub inline fn Machine.offer_waiting_cores(edit self, give_up: fn(Size, Size) -> Bool) {
  claim every core in 0..@cores.size { @is_kept(core) or not @is_waiting(core) }
  claim identical(self, Machine { ..old self, waiting: @waiting })

  @waiting.offer(give_up)
}

// Stops whatever a core is doing, and has it start on another tenant's work after `cost`.
pub inline fn Machine.switch(
  edit self,
  edit clock: Timers,
  now: Micros,
  number: Size,
  tenant: Size,
  is_warm: Bool,
  cost: Int,
) {
  proved require @is_timed_by(clock) and now == clock.now and 0 <= cost <= 2 * end_of_time

  // No core of the losing tenant may be waiting, since none is woken for the task that's put back.
  proved require not @has_waiting_core(@tenant_on(number))

  claim @has_put_back(number, now, old self)
  claim every core in 0..@cores.size {
    @tenant_on(core) == if core == number { tenant } else { (old self).tenant_on(core) }
  }

  claim identical(@waiting, old @waiting) and @has_same_tasks(old self)
  claim @is_timed_by(clock) and clock.now == now

  @interrupt(now, number)
  edit core = @cores[number]
  (core.tenant, core.due) = (tenant, now + cost)
  clock.set(number, now + cost)
  @tenants[tenant].ledger.record_grant(is_warm)
}

// Takes a core's task off it, if it has one. The caller then says when the core is next due.
inline fn Machine.interrupt(edit self, now: Micros, number: Size) {
  claim @has_put_back(number, now, old self)
  claim identical(@cores, (old @cores).with_item_at(number, Core {
    ..(old @cores)[number],
    is_busy: false,
  }))

  claim identical(@waiting, old @waiting) and @has_same_tasks(old self)

  edit core = @cores[number]
  if core.is_busy {
    work_left = core.due - now
    edit loser = @tenants[core.tenant]
    loser.ledger.record_interruption(core.task.work_left - work_left)
    task = Task { ..core.task, work_left }
    loser.backlog.put_in_front(task)
    core.is_busy = false
    @counters[task.queue].taken -= 1
    @records = proof_only(moved(@records, task.id, to: :queued, worked: now - core.started))
    prove copies((old self).tasks_in(task.queue), task.id) == 0
    proof one_more_copy((old self).tasks_in(task.queue), task)
    prove every queue in 0..@counters.size {
      @tasks_in(queue)
        == (if queue == task.queue { [task] } else { [] }) + (old self).tasks_in(queue)
    }
  }
}

// Makes some cores idle between looks, in order. The waiting cores that are left then start on the
// tasks that were put back. Those that go on waiting will be offered again, even if they were kept.
pub fn Machine.take_cores(edit self, edit clock: Timers, now: Micros, lost: [Size]) {
  proved require @is_timed_by(clock) and now == clock.now
  proved require @can_lose(lost)

  claim @has_lost(lost, old self) and @has_same_tasks(old self) and @waits_only_for_work()
  claim every core in 0..@cores.size { not @is_kept(core) }
  claim @is_timed_by(clock) and clock.now == now

  // All of these stop first, so that no task starts on a core that's about to be taken.
  for done, number in lost {
    invariant @has_lost(lost[..done], old self) and @is_same_moment(clock, now, old self)

    @stop(edit clock, now, number)
  }

  for tenant in 0..@tenants.size {
    invariant @has_resumed_before(tenant)

    if @waiting.has_any(tenant) { @resume_waiting_cores(edit clock, now, tenant) }
  }
}

// Makes a core idle, whether it's working, waiting or switching to its tenant.
fn Machine.stop(edit self, edit clock: Timers, now: Micros, number: Size) {
  proved require @is_timed_by(clock) and now == clock.now and @tenant_on(number) != no_tenant

  claim @has_put_back(number, now, old self) and @has_lost([number], old self)
  claim @is_same_moment(clock, now, old self)

  @interrupt(now, number)
  edit core = @cores[number]
  if core.due == timers.unset { @waiting.remove(core.tenant, number) }
  core.due = timers.unset
  clock.set(number, timers.unset)
}

// Starts a tenant's queued tasks on its waiting cores, and has any that are left offered again.
inline fn Machine.resume_waiting_cores(edit self, edit clock: Timers, now: Micros, tenant: Size) {
  proved require @is_timed_by(clock) and now == clock.now
  proved require tenant < @tenants.size and @has_resumed_before(tenant)

  claim @has_resumed_before(tenant + 1)
  claim @has_same_cores(old self) and @is_same_moment(clock, now, old self)

  while @resume_newest(edit clock, now, tenant) {}
  @waiting.forget_refusal(tenant)
}

// Starts a tenant's next task on the last of its cores to begin waiting. Returns false if it has no
// task, or no such core.
inline fn Machine.resume_newest(edit self, edit clock: Timers, now: Micros, tenant: Size) -> Bool {
  proved require @is_timed_by(clock) and now == clock.now
  proved require tenant < @tenants.size and @has_resumed_before(tenant)

  claim @has_resumed_before(tenant)
  claim result or not @has_waiting_core(tenant) or @has_nothing_queued(tenant)
  claim @has_same_cores(old self) and @is_same_moment(clock, now, old self)

  if @tenants[tenant].backlog.count() == 0 { return false }
  number = @waiting.take_newest(tenant) else return false
  due = @find_work(number, tenant, now)
  clock.set(number, due)
  true
}

// Runs the cores up to and including the time `until`.
pub inline fn Machine.run(edit self, edit clock: Timers, until: Micros, on_finish: fn(Finished)) {
  proved require @is_timed_by(clock) and until >= clock.now

  claim @is_timed_by(clock) and clock.now == until
  claim @has_same_cores(old self) and @records.size == old @records.size

  // Whatever was due has been done.
  claim every core in @cores { core.due > until }

  clock.run(until, (number, now) => {
    invariant @is_timed_by(clock) and @follows(old self)
    invariant @has_same_cores(old self) and @records.size == old @records.size
    invariant if (old self).waits_only_for_work() { @waits_only_for_work() }

    // So `wake`'s condition always holds.
    prove clock.due_of(number) == now
    prove number < @cores.size and @cores[number].due == now
    @wake(number, now, on_finish)
  })
}

// Has a core that's due finish its task, if it has one, and take another or wait. Returns when it's
// next due.
pub inline fn Machine.wake(edit self, number: Size, now: Micros, on_finish: fn(Finished)) -> Due {
  require @cores[number].due == now

  spec was = (old @cores)[number]

  // Its task finishes, and no other does. It then only waits if its tenant has nothing queued.
  claim @finished == old @finished + if was.is_busy { [was.task.id] } else { [] }
  claim @cores[number].is_busy != @is_waiting(number)

  claim result >= now
  claim every each, core in @cores {
    core.due == if each == number { result } else { (old @cores)[each].due }
  }

  claim @has_same_cores(old self) and @records.size == old @records.size

  edit core = @cores[number]
  tenant = core.tenant
  Task { id, arrived, work, work_left, .. } = core.task
  @tenants[tenant].ledger.record_finish(core.is_busy, work_left, delay: now - arrived - work)
  if core.is_busy {
    is_report = tenant == @tenants.size - 1
    on_finish(Finished { id, is_report, arrived: arrived * 1us, finished: now * 1us })
    prove @finished.count_of(id) == 0
    @finished = proof_only(@finished + [id])
    @records = proof_only(moved(@records, id, to: :finished, worked: now - core.started))
    core.is_busy = false
  }

  @find_work(number, tenant, now)
}

// Has a core that's free take its tenant's next task, or else wait. Returns when it's next due. The
// callers know its tenant, and reading that again would slow `wake`.
inline fn Machine.find_work(edit self, number: Size, tenant: Size, now: Micros) -> Due {
  proved require number < @cores.size and @cores[number].tenant == tenant
  proved require not @cores[number].is_busy and not @is_waiting(number)

  edit core = @cores[number]
  if @tenants[tenant].backlog.take_next() is some(task) {
    core.start(task, now)
    @counters[task.queue].taken += 1
    @records = proof_only(moved(@records, task.id, to: :on_core(number), worked: 0))
    prove every queue in 0..@counters.size {
      (old self).tasks_in(queue)
        == (if queue == task.queue { [task] } else { [] }) + @tasks_in(queue)
    }

    prove (old self).tasks_in(task.queue)[0] == task
    proof one_more_copy(@tasks_in(task.queue), task)
    prove copies(@tasks_in(task.queue), task.id) == 0
    prove every queue in 0..@counters.size {
      every each in @tasks_in(queue) {
        each.queue == queue and (old self).is_intact(each, place: :queued) and each.id != task.id
      }
    }
  } else {
    core.due = timers.unset
    @waiting.add(tenant, number)
    prove every queue in 0..@counters.size { @tasks_in(queue) == (old self).tasks_in(queue) }
  }

  core.due
}

inline fn Core.start(edit self, task: Task, now: Micros) {
  (@is_busy, @due, @task, @started) = (true, now + task.work_left, task, proof_only(now))
}

// Returns each tenant's tally, with the work that's under way counted too.
pub fn Machine.tallies_at(self, now: Micros) -> List<Tally> {
  var tallies = @tenants.map(tenant => tenant.ledger.tally(unfinished: tenant.backlog.count()))
  for core in @cores {
    if core.is_busy {
      edit tally = tallies[core.tenant]
      tally.unfinished += 1
      tally.work_done += (now + core.task.work_left - core.due) * 1us
    }
  }

  tallies
}

// The claims above are written in these terms.

// Whether a task is in its place, and is as it was submitted but for the time that it has worked.
spec fn Machine.is_intact(self, task: Task, place: Place) -> Bool {
  @records.get(task.id) is some(record)
    and record.place == place
    and record.task == Task { ..task, work_left: task.work }
    and record.worked + task.work_left == task.work
}

// Whether a core's task has gone to the front of its queue, with the work that it has left.
pub spec fn Machine.has_put_back(self, number: Int, now: Int, before: Machine) -> Bool {
  was = before.cores.get(number) else return false
  every queue in 0..@counters.size {
    if was.is_busy and was.task.queue == queue {
      @tasks_in(queue).first() is some(task)
        and task.work_left == was.task.work_left - (now - was.started)
        and task == Task { ..was.task, work_left: task.work_left }
        and @tasks_in(queue) == [task] + before.tasks_in(queue)
    } else {
      @tasks_in(queue) == before.tasks_in(queue)
    }
  }
}

// Whether no task has arrived or finished.
pub spec fn Machine.has_same_tasks(self, before: Machine) -> Bool {
  @records.size == before.records.size and @finished == before.finished
}

pub spec fn Machine.tasks_in(self, queue: Int) -> [Task] {
  if not (0 <= queue < @queue_tenants.size and @queue_tenants[queue] < @tenants.size) { return [] }
  @tenants[@queue_tenants[queue]].backlog.tasks_in(queue)
}

// The tenant that a core is working for, switching to or waiting for, or else `no_tenant`.
pub spec fn Machine.tenant_on(self, number: Int) -> Int {
  core = @cores.get(number) else return no_tenant
  if @is_waiting(number) or core.due != timers.unset { core.tenant } else { no_tenant }
}

pub spec fn Machine.waits_for(self, core: Int) -> Int { @waiting.tenant_of(core) }
pub spec fn Machine.is_waiting(self, core: Int) -> Bool { @waits_for(core) != no_tenant }

pub spec fn Machine.has_waiting_core(self, tenant: Int) -> Bool {
  any core in 0..@cores.size { @is_waiting(core) and @tenant_on(core) == tenant }
}

// Whether no core is waiting for a tenant that has a task queued.
pub spec fn Machine.waits_only_for_work(self) -> Bool {
  every number, core in @cores {
    if @is_waiting(number) { @has_nothing_queued(core.tenant) }
  }
}

spec fn Machine.has_nothing_queued(self, tenant: Int) -> Bool {
  every queue, owner in @queue_tenants { owner != tenant or @tasks_in(queue) == [] }
}

// Whether a core is waiting for a tenant that has refused to give it up.
pub spec fn Machine.is_kept(self, core: Int) -> Bool {
  @waiting.has_refused.get(@waiting.tenant_of(core)) == true
}

pub spec fn Machine.core_count(self) -> Int { @cores.size }
pub spec fn Machine.tenant_count(self) -> Int { @tenants.size }

// Whether each core's timer is set for when it's due, and no other timer is set.
pub spec fn Machine.is_timed_by(self, clock: Timers) -> Bool {
  @cores.size <= clock.capacity() and every number in 0..clock.capacity() {
    clock.due_of(number) == (@cores.get(number)?.due else timers.unset)
  }
}

// Whether this has the same shape as an earlier state, and has only added to its history.
pub spec fn Machine.follows(self, before: Machine) -> Bool {
  @queue_tenants == before.queue_tenants
    and @cores.size == before.cores.size
    and @tenants.size == before.tenants.size
    and @counters.size == before.counters.size
    and (every queue, counters in @counters { counters.added >= before.counters[queue].added })
    and before.finished.is_prefix_of(@finished)
    and before.records.size <= @records.size
    and every id, record in before.records { @records[id].task == record.task }
}

pub spec fn Machine.has_same_cores(self, before: Machine) -> Bool {
  every core in 0..@cores.size {
    @tenant_on(core) == before.tenant_on(core)
      and (not @is_kept(core)
        or (before.is_kept(core) and @waits_for(core) == before.waits_for(core)))
  }
}

// Whether each of these cores has a tenant, and is listed once.
pub spec fn Machine.can_lose(self, lost: [Size]) -> Bool {
  every j, number in lost {
    @tenant_on(number) != no_tenant and every i in 0..j { lost[i] != number }
  }
}

// Whether just these cores have become idle.
pub spec fn Machine.has_lost(self, lost: [Size], before: Machine) -> Bool {
  every core in 0..@cores.size {
    @tenant_on(core) == if lost.has(core) { no_tenant } else { before.tenant_on(core) }
  }
}

// Whether the tenants before `end` have started all that their waiting cores can, and are to be
// offered the rest of those again.
spec fn Machine.has_resumed_before(self, end: Int) -> Bool {
  every core in 0..@cores.size {
    if @is_waiting(core) and @waits_for(core) < end {
      @has_nothing_queued(@waits_for(core)) and not @is_kept(core)
    }
  }
}

// Whether it's still `now`, with the same tasks, and the timers have been kept right.
spec fn Machine.is_same_moment(self, clock: Timers, now: Int, before: Machine) -> Bool {
  @is_timed_by(clock) and clock.now == now and @has_same_tasks(before) and @follows(before)
}

// Whether each queue is in its tenant's backlog, and in no other.
spec fn shares_out_queues(tenants: [Tenant], queue_tenants: [Int]) -> Bool {
  (every tenant in queue_tenants { 0 <= tenant < tenants.size })
    and every number, tenant in tenants {
      every queue: Int {
        tenant.backlog.has_queue(queue) == (queue_tenants.get(queue) == number)
      }
    }
}

spec fn moved(records: [Record], id: Int, to: Place, worked: Int) -> [Record] {
  record = records.get(id) else return records
  records.with_item_at(id, Record { ..record, place: to, worked: record.worked + worked })
}

spec fn copies(tasks: [Task], id: Int) -> Int {
  opaque

  claim (result == 0) == every task in tasks { task.id != id }

  tasks.count(task => task.id == id)
}

proof fn one_more_copy(tasks: [Task], task: Task) {
  claim every id: Int {
    copies(tasks + [task], id) == copies(tasks, id) + Int(task.id == id)
  }

  claim every id: Int {
    copies([task] + tasks, id) == copies(tasks, id) + Int(task.id == id)
  }
}
