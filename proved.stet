// This file is only here for its proofs, and the package's users can't import it.
import ./congestion { Watch, has_lingering_item, is_rising }
import ./corelend { Allocator, Counters, Grant, Terms }
import ./dispatch { Dispatcher, Turn }
import ./machine { Finished, Machine }
import ./micros { Micros }
import ./simulation { Server, Span }

// `look` takes a closure, so what's claimed of it is claimed of a call.
pub fn count_grants(edit allocator: Allocator, counters: [Counters]) -> Int {
  claim never allocates
  claim never frees

  var count = 0
  allocator.look(counters, _ => { count += 1 })
  count
}

// The callback gets just the `grants` that the claims on `look` are about, in the same order.
pub fn grants_of_look(edit allocator: Allocator, counters: [Counters]) -> List<Grant> {
  claim result == allocator.grants

  var grants = List<Grant>()
  allocator.look(counters, grant => {
    invariant grants == allocator.grants

    grants.push(grant)
  })

  grants
}

// So it is with `set_terms`, whose callback gets nothing if the terms are refused.
pub fn grants_of_change(edit allocator: Allocator, terms: Terms, edit grants: List<Grant>) {
  claim if succeeds { grants == allocator.grants } else { grants == [] }

  grants.clear()
  allocator.set_terms(terms, grant => {
    invariant grants == allocator.grants

    grants.push(grant)
  })
}

// The callback is told of just the tasks that the claims on a Machine call finished. So it's never
// told of one twice, or of one that wasn't submitted. Nothing but `wake` calls it.
pub fn finishes_of_wake(edit machine: Machine, core: Size, now: Micros) -> List<Finished> {
  claim machine.finished == old machine.finished + result.map(each => each.id)
  claim every id, record in old machine.records {
    (record.place == :on_core(core)) == any each in result { each.id == id }
  }

  claim every each in result {
    machine.records.get(each.id) is some(record)
      and machine.finished.count_of(each.id) == 1
      and each.arrived.micros() == record.task.arrived
      and each.finished.micros() == now
      and each.is_report
        == (machine.queue_tenants.get(record.task.queue) == machine.tenant_count() - 1)
  }

  var finishes = List<Finished>()
  _ = machine.wake(core, now, each => finishes.push(each))
  finishes
}

// However often its core is taken away, a request is still somewhere, and if it has finished then
// it did so once, after exactly its work.
pub fn submit_and_run(edit server: Server, queue: Size, work: Span, until: Duration) -> Int {
  claim server.machine.records.get(result) is some(record) and match record.place {
    :queued => any task in server.machine.tasks_in(queue) { task.id == result }
    :on_core(core) => server.allocator.owners().get(core) is some(:service(_))
    :finished => server.machine.finished.count_of(result) == 1 and record.worked == work.micros()
  }

  id = server.submit(queue, work)
  server.run_until(until)
  id
}

// The callback gets each congested service once, and no other.
pub fn congested_services(edit watch: Watch, counters: [Counters]) -> List<Size> {
  claim every service: Size {
    result.has(service) == (old watch).finds_congested(service, counters)
  }

  claim is_rising(result)

  var services = List<Size>()
  watch.look(counters, service => {
    invariant services == watch.reported

    services.push(service)
  })

  services
}

// What can happen between two looks, to a queue or a core.
pub type Step = submit(Size) | start(Size, Size) | finish(Turn) | add_queue

fn take_step(edit requests: Dispatcher<Int>, step: Step, time: Int) {
  match step {
    :submit(to) => requests.submit(to, time)
    :start(core, from) => _ = requests.start(core, from)
    :finish(turn) => _ = requests.finish(turn)
    :add_queue => requests.add_queue()
  }
}

// Goes from one look, which takes some cores away, to the next. Each request is the time that it
// arrived, and the first look is at 0.
pub fn lingers_at_next_look(
  edit requests: Dispatcher<Int>,
  queue: Size,
  lost_cores: [Size],
  steps: [Step],
) -> Bool {
  proved require queue < requests.queues.size and all_came_before_look(requests, queue)

  // The counters show congestion just if a request from before the last look is still in the queue.
  claim result == any arrived in requests.queues[queue] { arrived < 0 }

  added_then = requests.counters[queue].added
  for core in lost_cores {
    invariant queue < requests.queues.size and all_came_before_look(requests, queue)

    requests.interrupt(core)
  }

  for time, step in steps {
    invariant queue < requests.queues.size and requests.counters[queue].added >= added_then
    invariant every at in 0..requests.queues[queue].size {
      (requests.queues[queue][at] < 0) == (requests.counters[queue].taken + at < added_then)
    }

    take_step(edit requests, step, time)
  }

  has_lingering_item(added_then, requests.counters[queue])
}

spec fn all_came_before_look(requests: Dispatcher<Int>, queue: Size) -> Bool {
  (every arrived in requests.queues[queue] { arrived < 0 })
    and every now in requests.running { now is not some(running) or running.request < 0 }
}

pub type Event = step(Step) | interrupt(Size)

// A worker starts a request, and anything may happen before its word that it's done arrives.
pub fn finish_late(
  edit requests: Dispatcher<Int>,
  core: Size,
  queue: Size,
  meanwhile: [Event],
) -> Int? {
  spec own = (old requests).queues.get(queue)?.first()

  // It never finishes a request that it wasn't given.
  claim result is none or result == own

  // Nor does it finish its own once that's back in the queue, to be run again.
  claim if meanwhile.has(:interrupt(core)) { result is none }

  turn = try requests.start(core, queue)
  for time, event in meanwhile {
    invariant turn.number < requests.turn_count
    invariant requests.request_of(turn) is none
      or (requests.request_of(turn) == own and not meanwhile[..time].has(:interrupt(core)))

    match event {
      :step(step) => take_step(edit requests, step, time)
      :interrupt(other) => requests.interrupt(other)
    }
  }

  requests.finish(turn)
}

// A worker's progress goes to the same request as its finish would take.
pub fn current_request(requests: Dispatcher<Int>, turn: Turn) -> Int? {
  claim result == requests.request_of(turn)

  requests.current(turn)
}
