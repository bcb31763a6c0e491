// How the rows of bits stand for the queues.
part of congestion

spec fn lingering_queues(added_then: [u64], counters: [Counters]) -> [Bool] {
  opaque

  claim result.size == counters.size
  claim every queue, lingers in result {
    lingers == (queue < added_then.size and counters[queue].taken < added_then[queue])
  }

  range_list(0, counters.size)
    .map(queue => queue < added_then.size and counters[queue].taken < added_then[queue])
}

spec fn first_queue(row: u64) -> Int { Int(row >> row_size) * row_size }

// Whether some rows are in order, and have a bit for just the lingering queues before `end`.
spec fn lists_rows(rows: [u64], lingers: [Bool], end: Int) -> Bool {
  opaque

  (every row in rows {
    u32.wrap(row) != 0 and first_queue(row) < end and every k in 0..row_size {
      has_bit(row, k) == (lingers.get(first_queue(row) + k) == true)
    }
  })
    and (every j in 0..rows.size {
      every i in 0..j { first_queue(rows[i]) + row_size <= first_queue(rows[j]) }
    })
    and every queue, is_lingering in lingers {
      if is_lingering and queue < end {
        any row in rows { first_queue(row) <= queue < first_queue(row) + row_size }
      }
    }
}

proof fn one_more_row(rows: [u64], lingers: [Bool], number: Size, bits: u64, row: u64) {
  spec first = number * row_size

  require lists_rows(rows, lingers, end: first), first <= lingers.size
  require every k in 0..64 {
    has_bit(bits, k) == (k < row_size and lingers.get(first + k) == true)
  }

  require number < 1 << row_size, row == (u64(number) << row_size) | bits

  claim lists_rows(
    if bits != 0 { rows + [row] } else { rows },
    lingers,
    end: min(first + row_size, lingers.size),
  )

  prove bits < 1 << row_size
  prove first_queue(row) == first and (u32.wrap(row) != 0) == (bits != 0)
}

// Whether `row` is what's left of the row at `at`, once the queues before `from` have been visited.
spec fn is_cursor(rows: [u64], at: Int, row: u64, from: Int) -> Bool {
  opaque

  0 <= at <= rows.size
    and (at == rows.size
      or (first_queue(row) == first_queue(rows[at])
        and u32.wrap(row) != 0
        and every k in 0..row_size {
          has_bit(row, k) == (has_bit(rows[at], k) and first_queue(row) + k >= from)
        }))
    and every i in 0..at {
      every k in 0..row_size {
        if has_bit(rows[i], k) { first_queue(rows[i]) + k < from }
      }
    }
}

proof fn cursor_starts(rows: [u64], row: u64) {
  require rows.size == 0 or (row == rows[0] and u32.wrap(row) != 0)
  claim is_cursor(rows, at: 0, row, from: 0)
}

proof fn cursor_moves(rows: [u64], lingers: [Bool], at: Int, row: u64, from: Int, next_row: u64) {
  spec queue = first_queue(row) + row.trailing_zeros()
  spec rest = masks.clear_first_set_bit(row)

  require lists_rows(rows, lingers, end: lingers.size), is_cursor(rows, at, row, from)
  require 0 <= at < rows.size, 0 <= from, at + 1 == rows.size or next_row == rows[at + 1]

  claim from <= queue < lingers.size and lingers[queue]
  claim every other in from..queue { not lingers[other] }
  claim if u32.wrap(rest) == 0 {
    is_cursor(rows, at + 1, next_row, from: queue + 1)
  } else {
    is_cursor(rows, at, rest, from: queue + 1)
  }

  first_bit_goes(row)

  // The row's number is above its queues' bits, so it stays as it is.
  prove u32.wrap(row) != 0
  prove row.trailing_zeros() < row_size and first_queue(rest) == first_queue(row) by bits
  prove u32.wrap(rest) != 0 or every k in 0..row_size { not has_bit(rest, k) } by bits
  prove every other in from..queue { not lingers[other] } by {
    found = row_of(rows, other)
    prove if lingers[other] {
      found is some(i) and has_bit(rows[i], other - first_queue(rows[i]))
    }
  }
}

proof fn cursor_ends(rows: [u64], lingers: [Bool], row: u64, from: Int) {
  require lists_rows(rows, lingers, end: lingers.size),
    is_cursor(rows, rows.size, row, from),
    0 <= from
  claim every queue in from..lingers.size { not lingers[queue] }
}

spec fn row_of(rows: [u64], queue: Int) -> Int? {
  rows.find_where(row => first_queue(row) <= queue < first_queue(row) + row_size)
}
