type Step = add(Bool) | skip_id | pass_time | start

test "tasks come up as they would from a plain queue" (steps: List<Step>) {
  var runs = Runs.new(), queue = Deque<Task>(), id = 0, now = 0
  for step in steps + List.filled(steps.size, Step.start) {
    match step {
      :add(is_long) => {
        task = Task { id, arrived: now, work: Int(is_long), work_left: Int(is_long) }
        runs.add(task)
        queue.push_back(task)
        id += 1
      }
      :skip_id => id += 1
      :pass_time => now += 1
      :start => expect runs.take_first() == queue.pop_front()
    }

    expect runs.count == queue.size
  }
}

test "reports that are submitted together take no more room than one" {
  var runs = Runs.new()
  for id in 0..1000 { runs.add(Task { id, work: 20, work_left: 20 }) }
  expect runs.runs.size == 1
}
