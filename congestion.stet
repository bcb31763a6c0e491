// Notices work that lingers in a queue, from two counters and without seeing the items.
import masks

// The running totals of a first-in, first-out queue. An item that's put back at the front of the
// queue no longer counts as taken.
pub data Counters { added: u64 = 0, taken: u64 = 0 }

// Whether a queue still holds an item that it held when `added_then` items had been added to it.
// Items leave in order, so the newest of those is the last to go.
pub fn has_lingering_item(added_then: u64, now: Counters) -> Bool { now.taken < added_then }

// Vector instructions compare the counters of half a row of queues at a time.
const row_size = 32
const half_row = row_size / 2

// Watches the queues of all services, in one flat list.
pub type Watch {
  services: List<Size>,  // Each queue's service.
  added_at_last_look: List<u64>,

  // Scratch space for the rows that have a lingering item. Each is its first queue's number divided
  // by `row_size`, above a bit for each of its queues.
  rows: List<u64>,
}

// Takes each service's number of queues. The first service's queues are numbered first.
pub fn Watch.new(queue_counts: [Size]) -> Watch {
  var services = List<Size>()
  for service, count in queue_counts { services.grow_by(count, service) }
  Watch {
    added_at_last_look: List.filled(services.size, 0),
    rows: List.filled(services.size / row_size + 2, 0),
    services,
  }
}

// Calls `on_congested` once for each service with an item that was there at the last look too.
pub inline fn Watch.look(edit self, counters: [Counters], on_congested: fn(Size)) {
  require counters.size == @services.size

  // One loop visits the bits of all the rows, since the end of a loop for each is hard to predict.
  row_count = find_rows(counters, edit @added_at_last_look, edit @rows)
  var at = 0, row = @rows[0], last_reported = -1
  while at < row_count {
    service = @services[Int(row >> row_size) * row_size + row.trailing_zeros()]
    (rest, next_row) = (masks.clear_first_set_bit(row), @rows[at + 1])
    is_done = u32.wrap(rest) == 0
    row = if is_done { next_row } else { rest }
    at += Int(is_done)
    if service != last_reported { on_congested(service) }
    last_reported = service
  }
}

// Returns how many rows it found, and remembers the counters for the next look.
simd fn find_rows(counters: [Counters], edit added_then: [u64], edit rows: [u64]) -> Size {
  require counters.size == added_then.size

  whole_rows = counters.size / row_size
  var count = 0
  for row in 0..whole_rows {
    now = counters[row * row_size..(row + 1) * row_size]
    edit then = added_then[row * row_size..(row + 1) * row_size]
    low = compare(now[..half_row], edit then[..half_row])
    lingering = low | (compare(now[half_row..], edit then[half_row..]) << half_row)
    rows[count] = (u64(row) << row_size) | lingering
    count += Int(lingering != 0)
  }

  // The last row has whatever queues are left. This loop's shape keeps it scalar, which is quicker.
  first = whole_rows * row_size
  rest = first + if first + half_row <= counters.size { half_row } else { 0 }
  var lingering: u64 = 0
  for queue in reverse rest..counters.size {
    lingering = (lingering << 1) | u64(Int(has_lingering_item(added_then[queue], counters[queue])))
    added_then[queue] = counters[queue].added
  }

  if rest > first {
    lingering =
      (lingering << half_row) | compare(counters[first..rest], edit added_then[first..rest])
  }

  rows[count] = (u64(whole_rows) << row_size) | lingering
  count + Int(lingering != 0)
}

// Returns a bit for each queue that has a lingering item.
inline fn compare(now: [Counters], edit added_then: [u64]) -> u64 {
  require now.size == half_row, added_then.size == half_row

  var added = [u64(0); half_row]
  for k in 0..half_row { added[k] = now[k].added }
  lingering = masks.bitmask_x16(k => has_lingering_item(added_then[k], now[k]))
  for k in 0..half_row { added_then[k] = added[k] }
  lingering
}

pub spec fn Watch.finds_congested(self, service: Int, counters: [Counters]) -> Bool {
  any queue, owner in @services {
    owner == service and counters[queue].taken < @added_at_last_look[queue]
  }
}
