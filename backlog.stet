// The tasks that one tenant has waiting, in all of its queues.
//
// A core takes the oldest task that's at the front of one of the queues. Tasks that have never
// started come up in order of arrival, whichever queues they're in, so one ring holds them all. A
// task that's put back is older than any of those. It goes at the front of the ring if there's only
// one queue, and otherwise on a stack for its own queue.
import ./micros { Micros }
import ./runs { Runs }

part proofs/backlog

// Ids are given out in order of arrival.
pub data Task {
  id: Int = 0,
  queue: Size = 0,
  arrived: Micros = 0,
  work: Micros = 0,
  work_left: Micros = 0,
}

pub type Backlog {
  ring: List<Task>,
  added: Int = 0,  // These count the tasks that have gone in and out of the ring.
  taken: Int = 0,
  first_queue: Size,
  put_back: List<List<Task>>,  // A stack for each queue.
  put_back_count: Int = 0,
  is_bulk: Bool,
  bulk: Runs = Runs.new(),  // These come after the ring's.
  in_ring: ProofOnly<List<Task>> = proof_only([]),
  queues: ProofOnly<List<List<Task>>>,
} where ring.size.is_power_of_two()
  // Each queue is what has been put back, and then its share of the rest.
  claim @queues.size == @put_back.size
  claim every at, tasks in @queues {
    tasks
      == @put_back[at].reversed()
        + (@in_ring + @bulk.tasks()).filter(task => task.queue == @first_queue + at)
  }
  claim @in_ring.size == @added - @taken <= @ring.size
  claim every at, task in @in_ring { @ring[slot(@taken + at, @ring.size)] == task }
  claim @is_bulk or @bulk.count == 0
  claim @put_back_count == @put_back.sum(stack => stack.size)
  claim if @put_back.size == 1 { @put_back_count == 0 }
  claim every at, stack in @put_back {
    every task in stack { task.queue == @first_queue + at }
  }
  claim every task in @in_ring + @bulk.tasks() {
    @first_queue <= task.queue < @first_queue + @put_back.size
  }
  claim every method {
    @first_queue == old @first_queue and @put_back.size == old @put_back.size
  }

// A backlog that `is_bulk` is slower, but keeps equal tasks in less memory.
pub fn Backlog.new(first_queue: Size, queue_count: Size, is_bulk: Bool) -> Backlog {
  claim every queue: Int {
    result.has_queue(queue) == (first_queue <= queue < first_queue + queue_count)
  }

  claim every queue: Int { result.tasks_in(queue) == [] }

  put_back = List.filled(queue_count, List<Task>())
  Backlog { ring: [Task {}], first_queue, put_back, is_bulk, queues: proof_only(put_back) }
}

pub fn Backlog.count(self) -> Int {
  claim result > 0 or every queue: Int { @tasks_in(queue) == [] }

  @added - @taken + @put_back_count + @bulk.count
}

// Adds a task to the back of its queue.
pub inline fn Backlog.add(edit self, task: Task) {
  proved require @has_queue(task.queue)

  claim @tasks_in(task.queue) == (old self).tasks_in(task.queue) + [task]
  claim @same_queues(old self, except: task.queue)

  if @is_bulk {
    @bulk.add(task)
  } else {
    if @added - @taken == @ring.size { @grow() }
    proof mask_finds_slot(@added, @ring.size)
    @ring[@added & (@ring.size - 1)] = task
    @added += 1
    @in_ring = proof_only(@in_ring + [task])
  }

  spec at = task.queue - @first_queue
  @queues = proof_only(@queues.with_item_at(at, @queues[at] + [task]))
}

// A task's place is its count modulo the ring's size, which is right in one half or the other.
fn Backlog.grow(edit self) {
  claim identical(self, Backlog { ..old self, ring: @ring }) and @ring.size == 2 * old @ring.size

  @ring = List.filled_by(2 * @ring.size, at => @ring[at % @ring.size])
}

// Puts an interrupted task back at the front of its queue.
pub inline fn Backlog.put_in_front(edit self, task: Task) {
  proved require @has_queue(task.queue)

  claim @tasks_in(task.queue) == [task] + (old self).tasks_in(task.queue)
  claim @same_queues(old self, except: task.queue)

  if @put_back.size == 1 {
    if @added - @taken == @ring.size { @grow() }
    @taken -= 1
    proof mask_finds_slot(@taken, @ring.size)
    @ring[@taken & (@ring.size - 1)] = task
    @in_ring = proof_only([task] + @in_ring)
  } else {
    @put_back[task.queue - @first_queue].push(task)
    @put_back_count += 1
  }

  spec at = task.queue - @first_queue
  @queues = proof_only(@queues.with_item_at(at, [task] + @queues[at]))
}

pub inline fn Backlog.take_next(edit self) -> Task? {
  claim if result is some(task) { @gave(task, old self) }
  claim if result is none {
    every queue: Int { (old self).tasks_in(queue) == [] and @tasks_in(queue) == [] }
  }

  if @put_back_count > 0 { return @take_put_back() }
  if @taken == @added {
    if @bulk.count == 0 { return none }
    first = try @bulk.take_first()
    @queues = proof_only(without_front(@queues, first.queue - @first_queue))
    return first
  }

  proof mask_finds_slot(@taken, @ring.size)
  task = @ring[@taken & (@ring.size - 1)]
  prove @in_ring + @bulk.tasks() == [task] + (@in_ring[1..] + @bulk.tasks())
  @taken += 1
  @in_ring = proof_only(@in_ring[1..])
  @queues = proof_only(without_front(@queues, task.queue - @first_queue))
  task
}

fn Backlog.take_put_back(edit self) -> Task? {
  proved require @put_back_count > 0

  claim result is some(task) and @gave(task, old self)

  queue = try @put_back.find_min_by(stack => (stack.is_empty(), stack.last()?.id else 0))
  task = try @put_back[queue].pop()
  @put_back_count -= 1
  @queues = proof_only(without_front(@queues, queue))
  task
}

// The claims above are written in these terms.

pub spec fn Backlog.has_queue(self, queue: Int) -> Bool {
  @first_queue <= queue < @first_queue + @put_back.size
}

// One queue's tasks, from front to back.
pub spec fn Backlog.tasks_in(self, queue: Int) -> [Task] {
  if 0 <= queue - @first_queue < @queues.size { @queues[queue - @first_queue] } else { [] }
}

pub spec fn Backlog.same_queues(self, other: Backlog, except: Int) -> Bool {
  every queue: Int { queue == except or @tasks_in(queue) == other.tasks_in(queue) }
}

// Whether all that has changed is that a task has left the front of its queue.
pub spec fn Backlog.gave(self, task: Task, before: Backlog) -> Bool {
  @has_queue(task.queue)
    and before.tasks_in(task.queue) == [task] + @tasks_in(task.queue)
    and @same_queues(before, except: task.queue)
}
