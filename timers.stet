// One timer for each core, in a timing wheel of bits.
//
// The wheel covers one short lap of time, and has a row for each microsecond with a bit for each
// core. A timer that's due after the lap is only found when a later lap starts, so a long report
// costs nothing however often it's interrupted.
import masks
import ./micros { Micros }

// The time of a timer that isn't set.
pub const unset = 1 << 62

// There's room for a time and a few Durations.
pub type Due = Int where 0 <= it <= unset

// The row after the lap's last soaks up the timers that are due later, and is never read.
const lap_length = 63

// The timers of 64 cores.
type Block { dues: [Due; 64] = [unset; 64], rows: [u64; lap_length + 1] = [0; lap_length + 1] }

pub type Timers {
  blocks: List<Block>,

  // For each block, a time that none of its timers is due before, so that a large machine can pass
  // over its quiet blocks. A lone block is always looked at, so setting a timer needn't update
  // this.
  soonest: List<Due>,
  lap_start: Micros = 0,
  used_rows: u64 = 0,  // A bit for each row that has had a timer set in it since it was last run.
} where blocks.size > 0

pub fn Timers.new(core_count: Size) -> Timers {
  count = max(core_count.ceil_div(64), 1)
  Timers { blocks: List.filled(count, Block {}), soonest: List.filled(count, unset) }
}

pub inline fn Timers.due(self, core: Size) -> Due { @blocks[core >> 6].dues[core & 63] }

// Replaces a core's timer. `due` mustn't be in the past.
pub inline fn Timers.set(edit self, core: Size, due: Due) {
  edit block = @blocks[core >> 6]
  old_wait = block.dues[core & 63] - @lap_start
  if old_wait < lap_length { block.rows[old_wait] &= ~bit(core & 63) }
  @used_rows |= block.add(core & 63, due, @lap_start)
  if @blocks.size > 1 { @soonest[core >> 6] = min(@soonest[core >> 6], due) }
}

// Returns the bit for the row that the timer is put in.
inline fn Block.add(edit self, lane: Int, due: Due, lap_start: Micros) -> u64 {
  row = min(due - lap_start, lap_length)
  @dues[lane] = due
  @rows[row] |= bit(lane)
  bit(row)
}

inline fn bit(number: Int) -> u64 { u64(1) << number }

// Lets time pass up to and including `until`. `on_due` is called with the core and the time of each
// timer that goes off, and returns when that timer is next due. Of timers that are due together,
// the one on the lowest core goes first.
pub inline fn Timers.run(edit self, until: Micros, on_due: fn(Size, Micros) -> Due) {
  require until >= @lap_start

  loop {
    rows_due = (u64(2) << min(until - @lap_start, lap_length - 1)) - 1
    if @blocks.size == 1 { @run_one_block(rows_due, on_due) } else { @run_blocks(rows_due, on_due) }
    if until - @lap_start < lap_length { return }
    @start_lap(until)
  }
}

inline fn Timers.run_blocks(edit self, rows_due: u64, on_due: fn(Size, Micros) -> Due) {
  while @used_rows & rows_due != 0 {
    row = masks.first_set_bit(@used_rows)
    for number, soonest in @soonest {
      if soonest > @lap_start + row { continue }
      edit block = @blocks[number]
      while block.rows[row] != 0 {
        lane = masks.first_set_bit(block.rows[row])
        block.rows[row] = masks.clear_first_set_bit(block.rows[row])
        @used_rows |= block.add(lane, on_due(number * 64 + lane, @lap_start + row), @lap_start)
      }
    }

    @used_rows = masks.clear_first_set_bit(@used_rows)
  }
}

// Does the same in one loop, since the end of a loop for each row is hard to predict.
inline fn Timers.run_one_block(edit self, rows_due: u64, on_due: fn(Size, Micros) -> Due) {
  edit block = @blocks[0]
  var used_rows = @used_rows
  while used_rows & rows_due != 0 {
    row = used_rows.trailing_zeros()
    lanes = block.rows[row]
    rest = masks.clear_first_set_bit(lanes)
    block.rows[row] = rest
    used_rows = if rest == 0 { masks.clear_first_set_bit(used_rows) } else { used_rows }
    if lanes == 0 { continue }  // Its timers were all replaced.
    lane = lanes.trailing_zeros()
    used_rows |= block.add(lane, on_due(lane, @lap_start + row), @lap_start)
  }

  @used_rows = used_rows
}

// Starts a lap at the next timer, or at `latest` if that's sooner. The last lap has to be over.
simd fn Timers.start_lap(edit self, latest: Micros) {
  var start: Micros = latest
  for number, edit soonest in @soonest {
    if soonest < @lap_start + lap_length or @blocks.size == 1 {
      var least: Due = unset
      for due in @blocks[number].dues { least = min(least, due) }
      soonest = least
    }

    start = min(start, soonest)
  }

  var used_rows: u64 = 0
  for number, soonest in @soonest {
    if soonest >= start + lap_length { continue }
    edit block = @blocks[number]
    var soon = masks.bitmask_x64(k => block.dues[k] < start + lap_length)
    while soon != 0 {
      lane = masks.first_set_bit(soon)
      used_rows |= block.add(lane, block.dues[lane], start)
      soon = masks.clear_first_set_bit(soon)
    }
  }

  (@lap_start, @used_rows) = (start, used_rows)
}
