fn delays_of(micros: [Int]) -> Delays {
  var delays = Delays.new()
  for each in micros { delays.record(each * 1us) }
  delays
}

expect Delays.new().mean() is none and Delays.new().percentile(50.0) is none

test "short delays are exact" {
  delays = delays_of([40, 10, 255, 20])
  expect delays.count == 4 and delays.mean() == 81us and delays.longest == 255us
  expect delays.percentile(0.0) == 10us and delays.percentile(50.0) == 20us
  expect delays.percentile(50.1) == 40us and delays.percentile(100.0) == 255us
}

test "one slow request in a thousand is just past the 99.9th percentile" {
  delays = delays_of(List.filled(999, 1) + [200])
  expect delays.percentile(99.9) == 1us and delays.percentile(99.91) == 200us
}

type Micros = Int where 0 <= it <= 1 << 60
type Percent = Int where 1 <= it <= 100

test "a percentile is within 1% of a sorted list's" (micros: List<Micros>, percent: Percent) {
  all: List<Int> = micros.map(each => Int(each)) + [300]
  exact = all.sorted()[(all.size * percent).ceil_div(100) - 1]
  found = delays_of(all).percentile(F64(percent)) else panic("it isn't empty")
  expect exact <= found.micros() <= exact + exact / 128
}

test "counts of short delays are recorded as they would be one by one" (
  before: List<u16>,
  short: List<u8>,
) {
  var counts = [0; 256], delays = delays_of(before.map(each => Int(each)))
  for micros in short { counts[micros] += 1 }
  delays.record_short(counts)
  expect delays == delays_of(before.map(each => Int(each)) + short.map(each => Int(each)))
}
