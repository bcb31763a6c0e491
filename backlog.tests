type Queue = Int where 0 <= it < 3
type QueueCount = Int where 1 <= it <= 3
type Step = add(Queue) | start | interrupt(u8)

test "tasks come up as they would from the fronts of separate queues" (
  steps: List<Step>,
  queue_count: QueueCount,
  is_bulk: Bool,
) {
  var backlog = Backlog.new(5, queue_count, is_bulk)
  var queues = List.filled(queue_count, List<Task>())
  var running = List<Task>()
  for id, step in steps + List.filled(steps.size, Step.start) {
    match step {
      :add(queue) => {
        task = Task { id, queue: 5 + queue % queue_count }
        backlog.add(task)
        queues[task.queue - 5].push(task)
      }
      :start => {
        fronts = queues.filter_map(queue => queue.first().map(task => task))
        oldest = fronts.min_by(task => task.id).map(task => task)
        expect backlog.take_next() == oldest
        if oldest is some(task) { running.push(queues[task.queue - 5].remove(0)) }
      }
      :interrupt(pick) => if not running.is_empty() {
        task = running.remove(pick % running.size)
        backlog.put_in_front(task)
        queues[task.queue - 5].insert(0, task)
      }
    }

    expect backlog.count() == queues.sum(queue => queue.size)
  }
}
