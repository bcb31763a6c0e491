// One timer for each core, in a timing wheel of bits.
//
// The wheel covers one short lap of time, and has a row for each microsecond with a bit for each
// core. A timer that's due after the lap is only found when a later lap starts, so a long report
// costs nothing however often it's interrupted.
import masks
import ./micros { Micros }
import ./proofs/bits { first_bit_goes }

part proofs/timers

// The time of a timer that isn't set.
pub const unset = 1 << 62

// There's room for a time and a few Durations.
pub type Due = Int where 0 <= it <= unset

// The row after the lap's last soaks up the timers that are due later, and is never read.
const lap_length = 63

// The timers of 64 cores.
type Block { dues: [Due; 64] = [unset; 64], rows: [u64; lap_length + 1] = [0; lap_length + 1] }

pub type Timers {
  blocks: List<Block>,

  // For each block, a time that none of its timers is due before, so that a large machine can pass
  // over its quiet blocks. A lone block is always looked at, so setting a timer needn't update
  // this.
  soonest: List<Due>,
  lap_start: Micros = 0,
  used_rows: u64 = 0,  // A bit for each row that has had a timer set in it since it was last run.
  pub readonly now: ProofOnly<Micros> = proof_only(0),  // The end of the latest run.
} where blocks.size > 0
  claim @lap_start <= @now and @is_wound(@used_rows)

  // No timer is in the past.
  claim @has_none_before(@now)
  claim every method { @blocks.size == old @blocks.size }

pub fn Timers.new(core_count: Size) -> Timers {
  claim result.now == 0 and result.capacity() >= core_count
  claim every core in 0..result.capacity() { result.due_of(core) == unset }

  count = max(core_count.ceil_div(64), 1)
  Timers { blocks: List.filled(count, Block {}), soonest: List.filled(count, unset) }
}

// Replaces a core's timer.
pub inline fn Timers.set(edit self, core: Size, due: Due) {
  proved require due >= @now

  claim @now == old @now
  claim every each in 0..@capacity() {
    @due_of(each) == if each == core { due } else { (old self).due_of(each) }
  }

  edit block = @blocks[core >> 6]
  old_wait = block.dues[core & 63] - @lap_start
  if old_wait < lap_length { block.rows[old_wait] &= ~bit(core & 63) }

  @used_rows |= block.add(core & 63, due, @lap_start)
  if @blocks.size > 1 { @soonest[core >> 6] = min(@soonest[core >> 6], due) }
}

// Returns the bit for the row that the timer is put in.
inline fn Block.add(edit self, lane: Int, due: Due, lap_start: Micros) -> u64 {
  proved require due >= lap_start and 0 <= lane < 64

  spec wait = min(due - lap_start, lap_length)
  claim result == bit(wait) and @dues == (old @dues).with_item_at(lane, due)
  claim every row in 0..lap_length {
    every each in 0..64 {
      has_bit(@rows[row], each)
        == (has_bit((old @rows)[row], each) or (row == wait and each == lane))
    }
  }

  row = min(due - lap_start, lap_length)
  @dues[lane] = due
  @rows[row] |= bit(lane)
  bit(row)
}

inline fn bit(number: Int) -> u64 { u64(1) << number }

// Lets time pass up to and including `until`. `on_due` is called with the core and the time of each
// timer that goes off, and returns when that timer is next due. Of timers that are due together,
// the one on the lowest core goes first.
pub inline fn Timers.run(edit self, until: Micros, on_due: fn(Size, Micros) -> Due) {
  proved require until >= @now

  // No timer is missed.
  claim @now == until and every core in 0..@capacity() { @due_of(core) > until }

  loop {
    invariant @lap_start <= until and @blocks.size == old @blocks.size
    invariant @lap_start <= @now and @is_wound(@used_rows) and @has_none_before(@now)

    last_row = min(until - @lap_start, lap_length - 1)
    if @blocks.size == 1 { @run_one_block(last_row, on_due) } else { @run_blocks(last_row, on_due) }
    if until - @lap_start < lap_length { break }
    @start_lap(until)
  }

  @now = proof_only(until)
}

inline fn Timers.run_blocks(edit self, last_row: Int, on_due: fn(Size, Micros) -> Due) {
  proved require 0 <= last_row < lap_length and @blocks.size > 1

  claim @lap_start == old @lap_start and @has_none_before(@lap_start + last_row + 1)

  rows_due = (u64(2) << last_row) - 1
  while @used_rows & rows_due != 0 {
    invariant @blocks.size == old @blocks.size and @is_wound(@used_rows) and @has_none_before(@now)

    row = masks.first_set_bit(@used_rows)
    spec now = @lap_start + row
    proof first_row_due(@used_rows, last_row)
    for number, soonest in @soonest {
      invariant @blocks.size == old @blocks.size
        and @is_wound(@used_rows)
        and @has_none_before(@now)
      invariant has_bit(@used_rows, row)
        and every earlier in 0..row { not has_bit(@used_rows, earlier) }
      invariant every each in 0..number { @blocks[each].has_none_at(now) }

      if soonest > @lap_start + row { continue }
      edit block = @blocks[number]
      while block.rows[row] != 0 {
        invariant every each in 0..number { @blocks[each].has_none_at(now) }
        invariant @is_wound(@used_rows) and @has_none_before(@now)
        invariant has_bit(@used_rows, row)
          and every earlier in 0..row { not has_bit(@used_rows, earlier) }

        proof first_bit_goes(block.rows[row])
        lane = masks.first_set_bit(block.rows[row])
        block.rows[row] = masks.clear_first_set_bit(block.rows[row])
        due = go_off(number * 64 + lane, @lap_start + row, on_due, proof_only(block.dues[lane]))
        proof bit_comes(@used_rows, min(due - @lap_start, lap_length))
        @used_rows |= block.add(lane, due, @lap_start)
      }

      proof zero_has_no_bits()
      prove every lane in 0..64 { not has_bit(block.rows[row], lane) }
      prove block.has_none_at(now)
    }

    proof first_bit_goes(@used_rows)
    @used_rows = masks.clear_first_set_bit(@used_rows)
  }

  proof no_row_due(@used_rows, last_row)
}

// Does the same in one loop, since the end of a loop for each row is hard to predict.
inline fn Timers.run_one_block(edit self, last_row: Int, on_due: fn(Size, Micros) -> Due) {
  proved require 0 <= last_row < lap_length and @blocks.size == 1

  claim @lap_start == old @lap_start and @has_none_before(@lap_start + last_row + 1)

  rows_due = (u64(2) << last_row) - 1
  edit block = @blocks[0]
  var used_rows = @used_rows
  while used_rows & rows_due != 0 {
    invariant block.is_wound(@lap_start, used_rows) and every due in block.dues { due >= @now }

    proof first_row_due(used_rows, last_row)
    proof first_bit_goes(used_rows)
    row = used_rows.trailing_zeros()
    lanes = block.rows[row]
    proof first_bit_goes(lanes)
    rest = masks.clear_first_set_bit(lanes)
    block.rows[row] = rest
    used_rows = if rest == 0 { masks.clear_first_set_bit(used_rows) } else { used_rows }
    if lanes == 0 { continue }  // Its timers were all replaced.
    lane = lanes.trailing_zeros()
    due = go_off(lane, @lap_start + row, on_due, proof_only(block.dues[lane]))
    proof bit_comes(used_rows, min(due - @lap_start, lap_length))
    used_rows |= block.add(lane, due, @lap_start)
  }

  proof no_row_due(used_rows, last_row)
  @used_rows = used_rows
}

// A timer only goes off at the time that it was set for, and is never set again for an earlier one.
inline fn go_off(
  core: Size,
  now: Micros,
  on_due: fn(Size, Micros) -> Due,
  set_for: ProofOnly<Due>,
) -> Due {
  proved require now == set_for

  claim result >= now

  on_due(core, now)
}

// Starts a lap at the next timer, or at `latest` if that's sooner. The last lap has to be over.
simd fn Timers.start_lap(edit self, latest: Micros) {
  proved require latest >= @lap_start + lap_length and @has_none_before(@lap_start + lap_length)

  claim @lap_start <= latest
    and every core in 0..@capacity() { @due_of(core) == (old self).due_of(core) }

  var start: Micros = latest
  for number in 0..@soonest.size {
    invariant every each in 0..@blocks.size {
      if each < number {
        start <= @soonest[each] and every due in @blocks[each].dues { due >= @soonest[each] }
      } else {
        @soonest[each] == (old @soonest)[each]
      }
    }

    if @soonest[number] < @lap_start + lap_length or @blocks.size == 1 {
      var least: Due = unset
      for due in @blocks[number].dues { least = min(least, due) }

      @soonest[number] = least
    }

    start = min(start, @soonest[number])
  }

  var used_rows: u64 = 0
  for number, soonest in @soonest {
    invariant every each, block in @blocks {
      block.dues == (old @blocks)[each].dues
        and if each < number {
          block.is_wound(start, used_rows)
        } else {
          block.rows == (old @blocks)[each].rows
        }
    }

    if soonest >= start + lap_length { continue }
    spec blocks_before = @blocks
    edit block = @blocks[number]
    var soon = masks.bitmask_x64(k => block.dues[k] < start + lap_length)
    spec rows_before = used_rows
    while soon != 0 {
      invariant block.dues == (old @blocks)[number].dues
      invariant @blocks == blocks_before.with_item_at(number, block)
      invariant every row in 0..64 { has_bit(used_rows, row) or not has_bit(rows_before, row) }
      invariant every lane, due in block.dues {
        if due < start + lap_length {
          has_bit(soon, lane) or has_bit(used_rows, due - start)
        } else {
          not has_bit(soon, lane)
        }
      }

      invariant every row in 0..lap_length {
        every lane, due in block.dues {
          has_bit(block.rows[row], lane) == (due == start + row and not has_bit(soon, lane))
        }
      }

      lane = masks.first_set_bit(soon)
      proof bit_comes(used_rows, block.dues[lane] - start)
      used_rows |= block.add(lane, block.dues[lane], start)
      soon = masks.clear_first_set_bit(soon)
    }
  }

  (@lap_start, @used_rows, @now) = (start, used_rows, proof_only(start))
}

// The claims above are written in these terms.

pub spec fn Timers.capacity(self) -> Int { 64 * @blocks.size }

pub spec fn Timers.due_of(self, core: Int) -> Int {
  if 0 <= core < @capacity() { @blocks[core / 64].dues[core % 64] } else { unset }
}
