// A histogram of delays, whose size doesn't grow with their number.

pub module

// A bucket holds the delays that share their top 8 bits, in microseconds.
const kept_bits = 8
const buckets_per_doubling = 1 << (kept_bits - 1)

pub type Delays {
  pub readonly count: Int = 0,
  pub readonly longest: Duration = 0s,
  total_micros: i128 = 0,
  buckets: List<Int> = [],
}

pub fn Delays.new() -> Delays { Delays {} }

pub fn Delays.record(edit self, delay: Duration) {
  require delay >= 0s

  bucket = bucket_of(delay.micros())
  if bucket >= @buckets.size { @buckets.grow_to(bucket + 1, 0) }
  @buckets[bucket] += 1
  @count += 1
  @total_micros += delay.micros()
  @longest = max(@longest, delay)
}

// Records `counts[n]` delays of n microseconds, for each n. Delays that short have a bucket each.
internal fn Delays.record_short(edit self, counts: [Int]) {
  require counts.size <= 1 << kept_bits

  longest = counts.find_last_where(count => count > 0) else return
  @buckets.grow_to(longest + 1, 0)
  for micros, count in counts[..longest + 1] {
    @buckets[micros] += count
    @count += count
    @total_micros += i128(micros) * count
  }

  @longest = max(@longest, longest * 1us)
}

// Rounds down to a microsecond. It's none if nothing has been recorded.
pub fn Delays.mean(self) -> Duration? {
  if @count == 0 { none } else { Int(@total_micros / @count) * 1us }
}

// Returns the delay that `percent` of them are within, or none if nothing has been recorded. It's
// exact below 256us. Above that it's never too low, and is too high by less than 1%.
pub fn Delays.percentile(self, percent: F64) -> Duration? {
  require 0.0 <= percent <= 100.0

  // The rank is found in integers, since 99.9% of 1,000 isn't quite 999 in floats.
  billionths = (percent * 1e7).round().to_int() else panic("a percentage is finite")
  var seen = 0
  for bucket, count in @buckets {
    seen += count
    if seen > 0 and i128(seen) * 1_000_000_000 >= i128(@count) * billionths {
      return min(top_of(bucket), @longest.micros()) * 1us
    }
  }

  none
}

fn bucket_of(micros: Int) -> Int {
  dropped = max(u64(micros).bit_width() - kept_bits, 0)
  dropped * buckets_per_doubling + (micros >> dropped)
}

// Returns the longest delay that a bucket holds.
fn top_of(bucket: Int) -> Int {
  dropped = max(bucket / buckets_per_doubling - 1, 0)
  ((bucket - dropped * buckets_per_doubling + 1) << dropped) - 1
}
