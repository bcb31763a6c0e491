// Random requests for a simulated server. They're made a batch at a time, so a long run takes no
// more memory than a short one, and the same seed always gives the same ones.

pub module

import random
import ./sources { Source }
import ./micros { Micros }
import ./simulation { Interval, Span }

pub type Rate = F64 where it.is_finite() and it >= 0.0

// A flow's first burst starts at `first`, and another starts every `period` after that.
pub data Bursts { first: Span = 0s, period: Interval, length: Interval } where length <= period

// Requests that arrive independently of each other, and need an exponentially distributed amount of
// work, in whole microseconds. Several flows may feed one queue, such as a steady one and one with
// bursts.
pub data Flow {
  queue: Size,
  per_second: Rate,
  mean_work: Span,
  bursts: Bursts? = none,  // If it has bursts, it's silent between them.
}

pub data Arrival { at: Duration, queue: Size, work: Span }

// An arrival as a batch holds it, in microseconds.
type Drawn { at: Micros = 0, queue: Size = 0, work: Int = 0 }

// An iterator over the arrivals of several flows, in order of time, and then in the flows' order.
//
// A batch has all of the arrivals in one span of time. They're gathered a flow at a time, and then
// put in order by a stable radix sort, which is far quicker than merging them one by one.
pub type Traffic {
  sources: List<Source>,
  until: Duration,
  batch_size: Size,  // About the most arrivals that a batch should have.
  span: Int,         // How many microseconds the last batch covered.
  batch: List<Drawn> = [],
  used: Size = 0,
  spare: List<Drawn> = [],  // These two are scratch space for the sort.
  places: List<Size> = [],
}

// Every arrival is before `until`.
pub fn Traffic.new(flows: [Flow], seed: Int, until: Duration) -> Traffic {
  // Each batch visits every flow, so it needs a few arrivals for each.
  Traffic.in_batches(flows, seed, until, batch_size: 2048 + 4 * flows.size)
}

fn Traffic.in_batches(flows: [Flow], seed: Int, until: Duration, batch_size: Size) -> Traffic {
  var sources = List<Source>()
  sources.reserve(flows.size)
  for index, flow in flows {
    // Each flow has its own random numbers, so adding one at the end doesn't change the others.
    if flow.per_second > 0.0 { sources.push(Source.new(flow, random.stream(seed, index))) }
  }

  Traffic { sources, until, batch_size, span: until.micros() }
}

pub Traffic is Iterator {
  fn next(edit self) -> Arrival? {
    if @used == @batch.size and not @make_batch() { return none }
    drawn = @batch[@used]
    @used += 1
    Arrival { at: drawn.at * 1us, queue: drawn.queue, work: drawn.work * 1us }
  }
}

// Returns false if there are no more arrivals.
fn Traffic.make_batch(edit self) -> Bool {
  var start = @until.micros()
  for source in @sources { start = min(start, source.next_time()) }
  if start == @until.micros() { return false }

  @span = min(2 * @span, @until.micros() - start)
  while @span > 1 and @expected_before(start + @span) > F64(@batch_size) { @span /= 2 }
  @gather(start + @span)
  @sort_batch(start)
  true
}

fn Traffic.expected_before(self, end: Int) -> F64 {
  @sources.sum(source => source.expected_before(end))
}

simd fn Traffic.gather(edit self, end: Int) {
  @batch.clear()
  @used = 0
  for edit source in @sources {
    queue = source.flow.queue
    while source.next_time() < end {
      source.take_before(end, (at, work) => @batch.push(Drawn { at, queue, work }))

      // One microsecond can have any number of arrivals, but they're in order as they're gathered.
      if @span == 1 and @batch.size >= @batch_size { return }
    }
  }
}

fn Traffic.sort_batch(edit self, start: Int) {
  time_bits = u64(@span - 1).bit_width()
  if time_bits == 0 { return }

  // There are at most a few places for each arrival, since each pass has to add them all up.
  passes = time_bits.ceil_div(u64(@batch.size).bit_width() + 1)
  digit_bits = time_bits.ceil_div(passes)
  @places.grow_to(1 << digit_bits, 0)
  @spare.grow_to(@batch.size, Drawn {})
  @spare.truncate(@batch.size)
  for pass in 0..passes {
    sort_by_digit(@batch, edit @spare, edit @places[..1 << digit_bits], start, pass * digit_bits)
    swap(edit @batch, edit @spare)
  }
}

// The digit is taken from the time since `start`, and has one value for each place.
fn sort_by_digit(from: [Drawn], edit to: [Drawn], edit places: [Size], start: Int, shift: Int) {
  require 0 <= shift < 64, 0 <= start, places.size.is_power_of_two()

  mask = places.size - 1
  places.fill(0)
  for drawn in from { places[((drawn.at - start) >> shift) & mask] += 1 }
  var total = 0
  for edit place in places { total += replace(edit place, total) }
  for drawn in from {
    edit place = places[((drawn.at - start) >> shift) & mask]
    to[place] = drawn
    place += 1
  }
}
