// How the wheel's bits stand for the timers.
part of timers

// Whether each timer that's due in this lap has a bit in its row, and no other bit is set.
spec fn Block.is_wound(self, lap_start: Int, used_rows: u64) -> Bool {
  (every row in 0..lap_length {
    every lane, due in @dues { has_bit(@rows[row], lane) == (due == lap_start + row) }
  })
    and every due in @dues {
      due >= lap_start + lap_length or has_bit(used_rows, due - lap_start)
    }
}

spec fn Block.has_none_at(self, time: Int) -> Bool {
  every due in @dues { due != time }
}

spec fn Timers.is_wound(self, used_rows: u64) -> Bool {
  @soonest.size == @blocks.size and every number, block in @blocks {
    block.is_wound(@lap_start, used_rows)
      and (@blocks.size == 1 or every due in block.dues { due >= @soonest[number] })
  }
}

spec fn Timers.has_none_before(self, time: Int) -> Bool {
  every block in @blocks {
    every due in block.dues { due >= time }
  }
}

proof fn bit_comes(word: u64, at: Int) {
  require 0 <= at < 64
  claim every k in 0..64 { has_bit(word | bit(at), k) == (has_bit(word, k) or k == at) } by bits
}

proof fn first_row_due(used_rows: u64, last_row: Int) {
  spec first = used_rows.trailing_zeros()

  require 0 <= last_row < lap_length, used_rows & ((u64(2) << last_row) - 1) != 0

  claim first == masks.first_set_bit(used_rows)
    and first <= last_row
    and has_bit(used_rows, first) by bits
  claim every k in 0..64 { k >= first or not has_bit(used_rows, k) } by bits
}

proof fn no_row_due(used_rows: u64, last_row: Int) {
  require 0 <= last_row < lap_length, used_rows & ((u64(2) << last_row) - 1) == 0
  claim every k in 0..64 { k > last_row or not has_bit(used_rows, k) } by bits
}
