// Draws one flow's arrivals, a row at a time so that the logarithms can use vector instructions.
// Times are in microseconds.
//
// A flow's active time only passes during its bursts. Arrivals are drawn in active time, and then
// moved later by all of the silence that has come before them. One that's too late for a
// Duration is put at `end_of_time`, which no traffic reaches.
import random
import ./micros { Micros, end_of_time }
import ./traffic { Flow }

const row_size = 16

pub type Source {
  pub readonly flow: Flow,
  rng: random.Rng,
  active_share: F64,    // The fraction of all time that's active.
  work_scale: F64,      // The mean work before it's rounded, in seconds.
  next_active: F64,     // The active time of the first arrival after this row.
  burst_end: Int = 0,   // The active time at which the last arrival's burst ends.
  silence: Micros = 0,  // How much came before that burst.
  times: [Micros; row_size] = [0; row_size],
  works: [Int; row_size] = [0; row_size],
  used: Int where 0 <= it < row_size = 0,
}

pub fn Source.new(flow: Flow, take rng: random.Rng) -> Source {
  require flow.per_second > 0.0

  next_active = exponential(rng.next()) * 1e6 / flow.per_second
  active_share = flow.bursts.map(each => each.length.float_seconds() / each.period.float_seconds())

  // Rounding exponential draws lowers their mean from m to 0.5 / sinh(0.5 / m), so this undoes
  // that.
  work_scale = 0.5e-6 / (0.5 / F64(flow.mean_work.micros())).asinh()
  var source = Source { flow, rng, active_share: active_share else 1.0, work_scale, next_active }
  if flow.bursts is none { source.burst_end = Int.max_value() }
  source.draw_row()
  source
}

pub fn Source.next_time(self) -> Micros { @times[@used] }

// Returns how many arrivals to expect between the next one and `end`, or else more than that.
pub fn Source.expected_before(self, end: Int) -> F64 {
  var active = F64(max(end - @next_time(), 0))
  if @flow.bursts is some(bursts) {
    active = min(active, F64(bursts.length.micros()) + active * @active_share)
  }

  active * 1e-6 * @flow.per_second
}

// Passes on the time and the work of each arrival before `end`, but stops at the end of a row.
pub inline fn Source.take_before(edit self, end: Int, on_arrival: fn(Micros, Int)) {
  var due = 0
  for k in 0..row_size { due += Int(@times[k] < end) }
  for k in @used..due { on_arrival(@times[k], @works[k]) }
  if due < row_size { @used = due } else { @draw_row() }
}

simd fn Source.draw_row(edit self) {
  // Each arrival takes two numbers: one for the gap after it, and then one for its work.
  var rng = @rng, bits = [u64(0); 2 * row_size], draws = [0.0; 2 * row_size]
  for k in 0..row_size {
    bits[k] = rng.next()
    bits[row_size + k] = rng.next()
  }

  for k in 0..2 * row_size { draws[k] = exponential(bits[k]) }

  var gaps = [0.0; row_size], actives = [0.0; row_size], active = @next_active
  for k in 0..row_size { gaps[k] = draws[k] * 1e6 / @flow.per_second }
  for k in 0..row_size {
    work = Duration.from_float_seconds(draws[row_size + k] * @work_scale)
    @works[k] = work?.micros() else end_of_time  // Any product of a Duration stops there.
  }

  for k in 0..row_size {
    actives[k] = active
    active += gaps[k]
  }

  for k in 0..row_size { @times[k] = actives[k].to_int_clamped(0, end_of_time) }
  (@rng, @next_active, @used) = (rng, active, 0)

  if @times[row_size - 1] < @burst_end {
    for k in 0..row_size { @times[k] = min(@times[k] + @silence, end_of_time) }
  } else {
    @add_silences()
  }
}

// Does the same for a row that isn't all in one burst.
fn Source.add_silences(edit self) {
  bursts = @flow.bursts else return
  length = bursts.length.micros()
  for edit time in @times {
    if time >= @burst_end {
      number = time / length
      silence = bursts.first.micros() + i128(number) * (bursts.period.micros() - length)
      (@burst_end, @silence) = ((number + 1) * length, Int(min(silence, end_of_time)))
    }

    time = min(time + @silence, end_of_time)
  }
}

// Its mean is 1. The top 53 bits become a fraction, just as in `Rng.float`.
inline fn exponential(bits: u64) -> F64 {
  -(1.0 - F64(Int(bits >> 11)) * (1.0 / F64(1 << 53))).ln()
}
