fn slowest_percent(results: Results) -> Duration {
  results.services[0].delays.percentile(99.0) else panic("agents made requests")
}

test "quick looks keep agents' delays near those of reserved cores, and let reports run" {
  set_time_limit(120s)
  quick = run(server_setup)
  slow = run(Setup { ..server_setup, look_every: 1ms })
  reserved = run(Setup { ..server_setup, keeps_guarantees: true })
  expect slowest_percent(quick) < 2 * slowest_percent(reserved)
  expect slowest_percent(slow) > 100 * slowest_percent(quick)
  expect quick.reports.finished > 6 * reserved.reports.finished
}
