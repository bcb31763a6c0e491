// A queue of tasks that keeps a run of equal ones as one entry, since reports tend to come in bulk.
import ./backlog { Task }

// The tasks in a run differ only in their ids, which count up.
type Run { first: Task, count: Size }

pub type Runs { runs: Deque<Run> = Deque(), pub readonly count: Size = 0 }
  claim @count == @tasks().size
  claim every run in @runs {
    run.count > 0 and run.first.id + run.count - 1 <= Int.max_value()
  }

pub fn Runs.new() -> Runs {
  claim result.tasks() == []

  Runs {}
}

pub fn Runs.add(edit self, task: Task) {
  claim @tasks() == (old self).tasks() + [task]

  spec before = @runs.items()
  @count += 1
  if edit @runs.last() is some(run) and task == Task { ..run.first, id: run.first.id + run.count } {
    run.count += 1
    prove run.tasks() == before[before.size - 1].tasks() + [task]
    prove @runs.items() == before[..before.size - 1] + [run]
  } else {
    @runs.push_back(Run { first: task, count: 1 })
  }
}

pub fn Runs.take_first(edit self) -> Task? {
  claim if result is some(task) {
    (old self).tasks() == [task] + @tasks()
  } else {
    (old self).tasks() == [] and @tasks() == []
  }

  spec before = @runs.items()
  edit run = try @runs.first()
  task = run.first
  run.first.id += 1
  run.count -= 1
  prove @runs.items() == [run] + before[1..]
  if run.count == 0 {
    @runs.pop_front()
    prove @runs.items() == before[1..]
  }

  @count -= 1
  task
}

// All of the tasks, from first to last.
pub spec fn Runs.tasks(self) -> [Task] { @runs.items().flat_map(run => run.tasks()) }

spec fn Run.tasks(self) -> [Task] {
  range_list(0, @count).map(k => Task { ..@first, id: min(@first.id + k, Int.max_value()) })
}
