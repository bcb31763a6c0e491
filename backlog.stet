// The tasks that one tenant has waiting, in all of its queues.
//
// A core takes the oldest task that's at the front of one of the queues. Tasks that have never
// started come up in order of arrival, whichever queues they're in, so one ring holds them all. A
// task that's put back is older than any of those. It goes at the front of the ring if there's only
// one queue, and otherwise on a stack for its own queue.
import ./micros { Micros }
import ./runs { Runs }

// Ids are given out in order of arrival.
pub data Task {
  id: Int = 0,
  queue: Size = 0,
  arrived: Micros = 0,
  work: Micros = 0,
  work_left: Micros = 0,
}

pub type Backlog {
  ring: List<Task>,
  added: Int = 0,  // These count the tasks that have gone in and out of the ring.
  taken: Int = 0,
  first_queue: Size,
  put_back: List<List<Task>>,  // A stack for each queue.
  put_back_count: Int = 0,
  bulk: Runs = Runs.new(),  // These come after the ring's.
} where ring.size.is_power_of_two()

pub fn Backlog.new(first_queue: Size, queue_count: Size) -> Backlog {
  Backlog { ring: [Task {}], first_queue, put_back: List.filled(queue_count, List<Task>()) }
}

pub fn Backlog.count(self) -> Int { @added - @taken + @put_back_count + @bulk.count }

// Adds a task to the back of its queue.
pub inline fn Backlog.add(edit self, task: Task) {
  if @added - @taken == @ring.size { @grow() }
  @ring[@added & (@ring.size - 1)] = task
  @added += 1
}

// A task's place is its count modulo the ring's size, which is right in one half or the other.
fn Backlog.grow(edit self) {
  @ring = List.filled_by(2 * @ring.size, at => @ring[at % @ring.size])
}

// Does the same as `add`, more slowly but in less memory. A backlog should only use one of the two.
pub fn Backlog.add_in_bulk(edit self, task: Task) { @bulk.add(task) }

// Puts an interrupted task back at the front of its queue.
pub inline fn Backlog.put_in_front(edit self, task: Task) {
  if @put_back.size == 1 {
    if @added - @taken == @ring.size { @grow() }
    @taken -= 1
    @ring[@taken & (@ring.size - 1)] = task
  } else {
    @put_back[task.queue - @first_queue].push(task)
    @put_back_count += 1
  }
}

pub inline fn Backlog.take_next(edit self) -> Task? {
  if @put_back_count > 0 { return @take_put_back() }
  if @taken == @added {
    return if @bulk.count > 0 { @bulk.take_first() } else { none }
  }

  task = @ring[@taken & (@ring.size - 1)]
  @taken += 1
  task
}

fn Backlog.take_put_back(edit self) -> Task? {
  queue = try @put_back.find_min_by(stack => stack.last()?.id else Int.max_value())
  task = try @put_back[queue].pop()
  @put_back_count -= 1
  task
}
