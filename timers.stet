// One timer for each core, in a timing wheel of bits. Times are in microseconds.
//
// The wheel covers one lap of time, and has a bit for each core at each microsecond. The bits are
// in the order that the timers go off. A timer that's due after the lap is only found when a later
// lap starts, so a long report costs nothing however often it's interrupted.
import hint
import masks

// The time of a timer that isn't set.
pub const unset = Int.max_value()

const lap_length = 256

type Shift = Int where 0 <= it <= 50

pub type Timers {
  dues: List<Int>,     // For each core, padded to a multiple of 16.
  words: List<u64>,    // A row for each microsecond, and a last one that soaks up later timers.
  summary: List<u64>,  // A bit for each word that isn't zero.
  row_shift: Shift,    // A row has 2 to this power of words.
  lap_start: Int = 0,
  cursor: Size = 0,  // No word of the summary before this one has a bit set.
}

pub fn Timers.new(core_count: Size) -> Timers {
  row_shift = u64(max(core_count - 1, 0) / 64).bit_width()
  word_count = (lap_length + 1) << row_shift
  Timers {
    dues: List.filled(core_count.round_up(16), unset),
    words: List.filled(word_count, 0),
    summary: List.filled(word_count / 64 + 1, 0),
    row_shift,
  }
}

pub inline fn Timers.due(self, core: Size) -> Int { @dues[core] }

// The core's timer mustn't be set already, and `due` mustn't be in the past.
pub inline fn Timers.set(edit self, core: Size, due: Int) {
  @dues[core] = due
  word = @word_of(core, due)
  @words[word] |= bit(core)
  @summary[word >> 6] |= bit(word)
}

pub inline fn Timers.cancel(edit self, core: Size) {
  due = replace(edit @dues[core], unset)
  if due - @lap_start < lap_length {
    word = @word_of(core, due)
    @words[word] &= ~bit(core)
    if @words[word] == 0 { @summary[word >> 6] &= ~bit(word) }
  }
}

inline fn Timers.word_of(self, core: Size, due: Int) -> Int {
  (min(due - @lap_start, lap_length) << @row_shift) + (core >> 6)
}

inline fn bit(number: Int) -> u64 { u64(1) << (number & 63) }

// Lets time pass up to and including `until`. `on_due` is called with the core and the time of each
// timer that goes off, and returns when that timer is next due. Of timers that are due together,
// the one on the lowest core goes first.
pub inline fn Timers.run(edit self, until: Int, on_due: fn(Size, Int) -> Int) {
  loop {
    last_row = min(until - @lap_start, lap_length - 1)
    end = (last_row + 1) << @row_shift
    var cursor = @cursor
    loop {
      pending = @summary[cursor]
      word = cursor * 64 + pending.trailing_zeros()
      if word >= end { break }
      if pending == 0 {
        cursor += 1
        continue
      }

      cores = @words[word]
      rest = masks.clear_first_set_bit(cores)
      @words[word] = rest
      @summary[cursor] = pending & (pending -% u64(Int(rest == 0)))
      row = word >> @row_shift
      core = (word - (row << @row_shift)) * 64 + cores.trailing_zeros()
      @set(core, on_due(core, @lap_start + row))
    }

    @cursor = (last_row << @row_shift) >> 6
    if until - @lap_start < lap_length { return }
    @start_lap(until)
  }
}

// Starts a lap at the next timer, or at `latest` if that's sooner. The wheel has to be empty.
simd fn Timers.start_lap(edit self, latest: Int) {
  hint.no_inline()
  var start = latest
  for due in @dues { start = min(start, due) }
  (@lap_start, @cursor) = (start, 0)
  for first in 0..@dues.size by 16 {
    dues = @dues[first..first + 16]
    var soon: u64 = masks.bitmask_x16(k => dues[k] < start + lap_length)
    while soon != 0 {
      core = first + masks.first_set_bit(soon)
      @set(core, @dues[core])
      soon = masks.clear_first_set_bit(soon)
    }
  }
}
