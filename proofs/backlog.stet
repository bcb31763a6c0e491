// Where a task goes in the ring.
part of backlog

spec fn slot(count: Int, size: Int) -> Int {
  opaque

  claim size <= 0 or 0 <= result < size

  if size > 0 { count.floor_mod(size) } else { 0 }
}

proof fn slots_differ(a: Int, b: Int, size: Int) {
  about slot(a, size), slot(b, size)

  require 0 < b - a < size

  claim slot(a, size) != slot(b, size)
}

proof fn mask_finds_slot(count: Int, size: Size) {
  require size.is_power_of_two(), Int.min_value() <= count <= Int.max_value()
  claim count & (size - 1) == slot(count, size)

  if count < 0 {
    prove count & (size - 1) == size - 1 - ((-1 - count) & (size - 1)) by bits
  }
}

spec fn without_front(queues: [List<Task>], at: Int) -> [List<Task>] {
  if 0 <= at < queues.size and queues[at].size > 0 {
    queues.with_item_at(at, queues[at][1..])
  } else {
    queues
  }
}
