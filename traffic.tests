fn arrivals(flows: [Flow], seed: Int, until: Duration) -> List<Arrival> {
  Traffic.new(flows, seed, until).list()
}

const steady = Flow { queue: 0, per_second: 100_000.0, mean_work: 5us }

test "a flow has the rate and the mean work that it asks for" {
  all = arrivals([steady], 1, 200ms)
  expect 19_500 < all.size < 20_500
  expect 4.85 < F64(all.sum(arrival => arrival.work.micros())) / F64(all.size) < 5.15
}

test "a flow with bursts has its full rate during them, and is silent between them" {
  bursts = Bursts { first: 3ms, period: 10ms, length: 1ms }
  all = arrivals([Flow { ..steady, bursts }], 1, 100ms)
  expect 900 < all.size < 1100
  expect all.all(arrival => 3000 <= arrival.at.micros() % 10_000 < 4000)
}

test "flows are merged in order, and don't disturb each other" (seed: Int) {
  both = arrivals([steady, Flow { ..steady, queue: 1 }], seed, 1ms)
  expect both.map(arrival => arrival.at).is_sorted() and both.all(arrival => arrival.at < 1ms)
  expect both.filter(arrival => arrival.queue == 0) == arrivals([steady], seed, 1ms)
}

test "a flow that's silent, or all but silent, ends" {
  expect arrivals([Flow { ..steady, per_second: each(0.0, 1e-300) }], 1, 24h) == []
  expect arrivals([], 1, 1s) == []
}
