// A queue of tasks that keeps a run of equal ones as one entry, since reports tend to come in bulk.
import ./backlog { Task }

// The tasks in a run differ only in their ids, which count up.
type Run { first: Task, count: Size }

pub type Runs { runs: Deque<Run> = Deque(), pub readonly count: Size = 0 }

pub fn Runs.new() -> Runs { Runs {} }

pub fn Runs.add(edit self, task: Task) {
  @count += 1
  if edit @runs.last() is some(run) and task == Task { ..run.first, id: run.first.id + run.count } {
    run.count += 1
  } else {
    @runs.push_back(Run { first: task, count: 1 })
  }
}

pub fn Runs.take_first(edit self) -> Task? {
  edit run = try @runs.first()
  task = run.first
  run.first.id += 1
  run.count -= 1
  if run.count == 0 { @runs.pop_front() }
  @count -= 1
  task
}
