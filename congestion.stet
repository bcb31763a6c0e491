// Notices work that lingers in a queue, from two counters and without seeing the items.
import masks
import ./proofs/bits { first_bit_goes }

part proofs/congestion

// The running totals of a first-in, first-out queue. An item that's put back at the front of the
// queue no longer counts as taken.
pub data Counters { added: u64 = 0, taken: u64 = 0 }

// Whether a queue still holds an item that it held when `added_then` items had been added to it.
// Items leave in order, so the newest of those is the last to go.
pub fn has_lingering_item(added_then: u64, now: Counters) -> Bool { now.taken < added_then }

// Vector instructions compare the counters of half a row of queues at a time.
const row_size = 32
const half_row = row_size / 2

// Watches the queues of all services, in one flat list.
pub type Watch {
  pub readonly services: List<Size>,  // Each queue's service.
  pub readonly added_at_last_look: List<u64>,

  // Scratch space for the rows that have a lingering item. Each is its first queue's number divided
  // by `row_size`, above a bit for each of its queues.
  rows: List<u64>,

  // The services that the latest look has passed to its callback.
  pub readonly reported: ProofOnly<List<Size>> = proof_only([]),
}
  claim @added_at_last_look.size == @services.size
  claim every j in 0..@services.size {
    every i in 0..j { @services[i] <= @services[j] }
  }

// Takes each service's number of queues. The first service's queues are numbered first.
pub fn Watch.new(queue_counts: [Size]) -> Watch {
  claim result.services == services_of_queues(queue_counts)
  claim every added in result.added_at_last_look { added == 0 }

  var services = List<Size>()
  for service, count in queue_counts { services.grow_by(count, service) }

  Watch {
    added_at_last_look: List.filled(services.size, 0),
    rows: List.filled(services.size / row_size + 2, 0),
    services,
  }
}

// Calls `on_congested` once for each service with an item that was there at the last look too.
pub inline fn Watch.look(edit self, counters: [Counters], on_congested: fn(Size)) {
  require counters.size == @services.size

  claim every service in @reported { (old self).finds_congested(service, counters) }
  claim every queue, service in @services {
    if counters[queue].taken < (old @added_at_last_look)[queue] { @reported.has(service) }
  }

  claim is_rising(@reported)
  claim @services == old @services and remembers(@added_at_last_look, counters)

  // One loop visits the bits of all the rows, since the end of a loop for each is hard to predict.
  row_count = find_rows(counters, edit @added_at_last_look, edit @rows)
  var at = 0, row = @rows[0], last_reported = -1
  spec rows = @rows[..row_count]
  spec lingers = lingering_queues(old @added_at_last_look, counters)
  spec var from = 0
  @reported = proof_only([])
  proof cursor_starts(rows, row)
  while at < row_count {
    invariant is_cursor(rows, at, row, from) and 0 <= at <= row_count and 0 <= from <= counters.size
    invariant last_reported == if from == 0 { -1 } else { @services[from - 1] }
    invariant is_rising(@reported) and every service in @reported {
      service <= last_reported and (old self).finds_congested(service, counters)
    }

    invariant from == 0 or any service in @reported { service == last_reported }
    invariant every queue in 0..from {
      if lingers[queue] { @reported.has(@services[queue]) }
    }

    proof cursor_moves(rows, lingers, at, row, from, next_row: @rows.get(at + 1) else 0)
    queue = Int(row >> row_size) * row_size + row.trailing_zeros()
    service = @services[queue]
    (rest, next_row) = (masks.clear_first_set_bit(row), @rows[at + 1])
    is_done = u32.wrap(rest) == 0
    row = if is_done { next_row } else { rest }
    at += Int(is_done)
    if service != last_reported {
      on_congested(service)
      @reported = proof_only(@reported + [service])
    }

    last_reported = service
    spec from = queue + 1
  }

  proof cursor_ends(rows, lingers, row, from)
}

// Returns how many rows it found, and remembers the counters for the next look.
simd fn find_rows(counters: [Counters], edit added_then: [u64], edit rows: [u64]) -> Size {
  require counters.size == added_then.size

  spec lingers = lingering_queues(old added_then, counters)

  claim result <= rows.size and lists_rows(rows[..result], lingers, end: counters.size)
  claim remembers(added_then, counters)

  whole_rows = counters.size / row_size
  var count = 0
  for row in 0..whole_rows {
    // The rows so far that have a lingering item are listed.
    invariant count <= rows.size and lists_rows(rows[..count], lingers, end: row * row_size)
    invariant every queue, added in added_then {
      added == if queue < row * row_size { counters[queue].added } else { (old added_then)[queue] }
    }

    spec found = rows[..count]
    now = counters[row * row_size..(row + 1) * row_size]
    edit then = added_then[row * row_size..(row + 1) * row_size]
    low = compare(now[..half_row], edit then[..half_row])
    high = compare(now[half_row..], edit then[half_row..])
    lingering = low | (high << half_row)
    rows[count] = (u64(row) << row_size) | lingering
    proof one_more_row(found, lingers, row, lingering, rows[count])
    count += Int(lingering != 0)
  }

  // The last row has whatever queues are left. This loop's shape keeps it scalar, which is quicker.
  first = whole_rows * row_size
  rest = first + if first + half_row <= counters.size { half_row } else { 0 }
  var lingering: u64 = 0
  for queue in reverse rest..counters.size {
    invariant every k in 0..64 {
      has_bit(lingering, k) == (queue + k < counters.size and lingers[queue + k])
    }

    // The whole rows' counters are remembered, and so are those from `queue` on.
    invariant every each, added in added_then {
      added
        == if each < first or each >= queue { counters[each].added } else { (old added_then)[each] }
    }

    lingering = (lingering << 1) | u64(Int(has_lingering_item(added_then[queue], counters[queue])))
    added_then[queue] = counters[queue].added
  }

  if rest > first {
    low = compare(counters[first..rest], edit added_then[first..rest])
    lingering = low | (lingering << half_row)
  }

  spec found = rows[..count]
  rows[count] = (u64(whole_rows) << row_size) | lingering
  proof one_more_row(found, lingers, whole_rows, lingering, rows[count])
  prove rows[..count + 1] == found + [rows[count]] and rows[..count] == found
  count + Int(lingering != 0)
}

// Returns a bit for each queue that has a lingering item.
inline fn compare(now: [Counters], edit added_then: [u64]) -> u64 {
  require now.size == half_row, added_then.size == half_row

  claim every k in 0..64 {
    has_bit(result, k) == (k < half_row and now[k].taken < (old added_then)[k])
  }

  claim remembers(added_then, now)

  var added = [u64(0); half_row]
  for k in 0..half_row { added[k] = now[k].added }
  lingering = masks.bitmask_x16(k => has_lingering_item(added_then[k], now[k]))
  for k in 0..half_row { added_then[k] = added[k] }
  lingering
}

// The claims above are written in these terms.

pub spec fn Watch.finds_congested(self, service: Int, counters: [Counters]) -> Bool {
  any queue, owner in @services {
    owner == service and counters.get(queue) is some(now) and now.taken < @added_at_last_look[queue]
  }
}

// Each queue's service, given each service's number of queues.
pub spec fn services_of_queues(queue_counts: [Size]) -> [Int] {
  claim every service in result { 0 <= service < queue_counts.size }
  claim every j in 0..result.size {
    every i in 0..j { result[i] <= result[j] }
  }

  count = queue_counts.last() else return []
  last = queue_counts.size - 1
  services_of_queues(queue_counts[..last]) + range_list(0, count).map(_ => last)
}

pub spec fn remembers(added_then: [u64], counters: [Counters]) -> Bool {
  added_then.size == counters.size
    and every queue, added in added_then { added == counters[queue].added }
}

pub spec fn is_rising(numbers: [Int]) -> Bool {
  every j in 0..numbers.size {
    every i in 0..j { numbers[i] < numbers[j] }
  }
}
