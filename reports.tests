type Step = add(Bool) | skip_id | pass_time | start | interrupt(u8)

test "reports come up as they would from a plain queue" (steps: List<Step>) {
  var reports = Reports.new(), queue = List<Task>(), running = List<Task>(), id = 0, now = 0
  for step in steps + List.filled(steps.size, Step.start) {
    match step {
      :add(is_long) => {
        task = Task { id, arrived: now, work: Int(is_long), work_left: Int(is_long) }
        reports.add(task)
        queue.push(task)
        id += 1
      }
      :skip_id => id += 1
      :pass_time => now += 1
      :start => {
        expect reports.take_first() == queue.first()
        if not queue.is_empty() { running.push(queue.remove(0)) }
      }
      :interrupt(pick) => if not running.is_empty() {
        task = running.remove(pick % running.size)
        reports.put_in_front(task)
        queue.insert(0, task)
      }
    }
  }
}

test "reports that are submitted together take no more room than one" {
  var reports = Reports.new()
  for id in 0..1000 { reports.add(Task { id, work: 20, work_left: 20 }) }
  expect reports.runs.size == 1
}
