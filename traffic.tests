import ./bench/busy_server { busy_flows }

fn arrivals(flows: [Flow], seed: Int, until: Duration) -> List<Arrival> {
  Traffic.new(flows, seed, until).list()
}

const longest = (1 << 60) * 1us
const steady = Flow { queue: 0, per_second: 100_000.0, mean_work: 5us }

test "a flow has the rate and the mean work that it asks for" {
  all = arrivals([steady], 1, 200ms)
  expect 19_500 < all.size < 20_500
  expect 4.85 < F64(all.sum(arrival => arrival.work.micros())) / F64(all.size) < 5.15
}

test "the mean work is right at every scale" {
  mean = each(0, 1, 2, 3, 25, 1_000_000)
  var total = 0, count = 0
  for arrival in Traffic.new([Flow { ..steady, mean_work: mean * 1us }], 1, 5s) {
    total += arrival.work.micros()
    count += 1
  }

  // Chance alone puts it out by about 0.15%.
  expect (total - mean * count).abs() <= mean * count / 200
}

test "a flow that needs more than a core overloads it, even if its requests are tiny" {
  all = arrivals([Flow { queue: 0, per_second: 1_020_000.0, mean_work: 1us }], 1, 200ms)
  expect all.sum(arrival => arrival.work.micros()) > 200_000
}

test "a flow with bursts has its full rate during them, and is silent between them" {
  bursts = Bursts { first: 3ms, period: 10ms, length: 1ms }
  all = arrivals([Flow { ..steady, bursts }], 1, 100ms)
  expect 900 < all.size < 1100
  expect all.all(arrival => 3000 <= arrival.at.micros() % 10_000 < 4000)
}

test "flows are merged in order, and don't disturb each other" (seed: Int) {
  both = arrivals([steady, Flow { ..steady, queue: 1 }], seed, 1ms)
  expect both.map(arrival => arrival.at).is_sorted() and both.all(arrival => arrival.at < 1ms)
  expect both.filter(arrival => arrival.queue == 0) == arrivals([steady], seed, 1ms)
}

test "a flow that's silent, or all but silent, ends" {
  expect arrivals([Flow { ..steady, per_second: each(0.0, 1e-300) }], 1, 24h) == []
  expect arrivals([], 1, 1s) == []
}

// Draws each flow's arrivals one at a time, and sorts them all at the end.
fn plain_arrivals(flows: [Flow], seed: Int, until: Duration) -> List<Arrival> {
  var all = List<Arrival>()
  for index, flow in flows {
    if flow.per_second == 0.0 { continue }
    scale = 0.5e-6 / (0.5 / F64(flow.mean_work.micros())).asinh()
    var rng = random.stream(seed, index)
    var active = plain_exponential(edit rng) * 1e6 / flow.per_second
    while plain_time(flow, active) is some(at) and at < until {
      active += plain_exponential(edit rng) * 1e6 / flow.per_second
      seconds = plain_exponential(edit rng) * scale
      work = Duration.from_float_seconds(seconds) else longest
      all.push(Arrival { at, queue: flow.queue, work })
    }
  }

  all.sorted_by(arrival => arrival.at)
}

fn plain_exponential(edit rng: random.Rng) -> F64 { -(1.0 - rng.float()).ln() }

fn plain_time(flow: Flow, active_micros: F64) -> Duration? {
  active = try active_micros.floor().to_int()
  bursts = flow.bursts else return active * 1us
  length = bursts.length.micros()
  bursts.first + bursts.period * (active / length) + (active % length) * 1us
}

// Each flow has up to a few hundred arrivals, whether the run takes microseconds or millennia.
fn random_flow(edit rng: random.Rng, queue: Size, until: Duration) -> Flow {
  per_second = F64(rng.below(1 << rng.below(9))) / until.float_seconds()
  period = 1 + rng.below(1 + until.micros() / (1 + rng.below(40)))
  length = 1 + rng.below(period)
  bursts = Bursts { first: rng.below(period) * 1us, period: period * 1us, length: length * 1us }
  flow = Flow { queue, per_second, mean_work: rng.below(1 << rng.below(61)) * 1us }
  if rng.below(2) == 0 { flow } else { Flow { ..flow, bursts } }
}

test "batches of any size give the plain version's arrivals" (seed: Int) {
  var rng = random.new(seed)
  until = (1 + rng.below(1 << rng.below(if rng.below(2) == 0 { 12 } else { 61 }))) * 1us
  flows = List.filled_by(rng.below(6), queue => random_flow(edit rng, queue, until))
  batched = Traffic.in_batches(flows, seed, until, batch_size: 1 << rng.below(10)).list()
  expect batched == plain_arrivals(flows, seed, until)
}

test "a busy server's traffic has the plain version's arrivals" {
  expect arrivals(busy_flows(), 1, 25ms) == plain_arrivals(busy_flows(), 1, 25ms)
}

test "traffic may end before it starts, or have bursts that are ages apart" {
  expect arrivals([steady], 1, each(0s, -1us, Int.min_value() * 1us)) == []
  forever = Int.max_value() * 1us
  flow = Flow { ..steady, bursts: Bursts { first: 1s, period: forever / 3, length: 200us } }
  expect arrivals([flow], 1, forever) == plain_arrivals([flow], 1, forever)
}

test "a flood that never gets past one microsecond is made a batch at a time" {
  var traffic = Traffic.new([Flow { ..steady, per_second: 1e300 }], 1, 1s)
  for _ in 0..5000 { expect traffic.next()?.at == 0s }
}

test "work that's too long for a Duration is the longest one" {
  all = arrivals([Flow { ..steady, mean_work: longest }], 1, 10ms)

  // About 37% of exponential draws are above their mean.
  expect 0.32 < F64(all.count(arrival => arrival.work == longest)) / F64(all.size) < 0.42
}

test "any flows at all give arrivals that a server can take" (
  flows: List<Flow>,
  seed: Int,
  until: Duration,
) {
  var traffic = Traffic.in_batches(flows, seed, until, batch_size: 16), now = 0s
  for _ in 0..100 {
    arrival = traffic.next() else break
    expect now <= arrival.at < until and flows.any(flow => flow.queue == arrival.queue)
    now = arrival.at
  }
}
