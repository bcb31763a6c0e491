type Queue = Int where 0 <= it < 3
type Step = add(Queue) | start | interrupt(u8)

test "tasks come up as they would from the fronts of separate queues" (steps: List<Step>) {
  var backlog = Backlog.new(5, 3), queues = List.filled(3, List<Task>()), running = List<Task>()
  for id, step in steps + List.filled(steps.size, Step.start) {
    match step {
      :add(queue) => {
        backlog.add(Task { id, queue: 5 + queue })
        queues[queue].push(Task { id, queue: 5 + queue })
      }
      :start => {
        fronts = queues.filter_map(queue => queue.first().map(task => task))
        oldest = fronts.min_by(task => task.id).map(task => task)
        expect backlog.take_oldest() == oldest
        if oldest is some(task) { running.push(queues[task.queue - 5].remove(0)) }
      }
      :interrupt(pick) => if not running.is_empty() {
        task = running.remove(pick % running.size)
        backlog.put_in_front(task)
        queues[task.queue - 5].insert(0, task)
      }
    }

    expect backlog.count() == queues.sum(queue => queue.size)
  }
}
