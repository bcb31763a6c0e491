// The reports that are waiting for a core, in one queue.
//
// Reports tend to be submitted in bulk, so a run of equal ones is kept as one entry.
import hint
import ./backlog { Task }

// The tasks in a run differ only in their ids, which count up.
type Run { first: Task, count: Size }

pub type Reports {
  put_back: List<Task> = [],  // The front of the queue, whose first task is the last of these.
  runs: Deque<Run> = Deque(),
}

pub fn Reports.new() -> Reports { Reports {} }

pub fn Reports.add(edit self, task: Task) {
  if edit @runs.last() is some(run) and task == Task { ..run.first, id: run.first.id + run.count } {
    run.count += 1
  } else {
    @runs.push_back(Run { first: task, count: 1 })
  }
}

// Puts an interrupted report back at the front.
pub inline fn Reports.put_in_front(edit self, task: Task) { @put_back.push(task) }

pub inline fn Reports.take_first(edit self) -> Task? { @put_back.pop() else @take_from_runs() }

fn Reports.take_from_runs(edit self) -> Task? {
  hint.no_inline()
  edit run = try @runs.first()
  task = run.first
  run.first.id += 1
  run.count -= 1
  if run.count == 0 { @runs.pop_front() }
  task
}
