# Reviews

## 2027-01-08, at bd0b187

### Bugs
**1. Reports that are guaranteed a core can stop for good, if handovers are slow.**

```stet
services = List.filled(3, Service { guarantee: 1 })
setup = Setup { cores: 4, services, switch_cost: 50us }
var server = Server.new(setup, background_guarantee: 1, settling_looks: 10)  // README.md's N.
for _ in 0..100 { server.submit_report(20ms) }
for i in 0..50_000 {
  server.run_until((1 + 20 * i) * 1us)
  server.submit(i % 3, 20us)
}

server.run_until(1s)
```

- *The right answer:* about 1s of work on reports, and 49 finished. They're guaranteed a core and
  always want it, and the requests need just one core of the four. The owner asked for the guarantee
  so that "settlement reports must finish even when agents are busy". The same input gives that
  answer with `settling_looks: 0`, or with `keeps_guarantees`.
- *What it did:* `results().reports` shows 95us of work, 25,003 grants and none finished. Run for
  10s, it shows the same 95us.
- A standstill was only seen with evenly spaced requests and a switch cost of 50us, but a shortfall
  is common. At that cost and with no settling, 16 cores, four services guaranteed 3 each and
  200,000 random requests of 20us a second left reports 1.13s of work in a second, on a guarantee of
  2. With a switch cost of 10us and even spacing, they got as little as half of their guarantee. No
  shortfall was seen at the default costs.
- Every grant follows NOTES.md, and rule 7 holds after every look. So mending this may mean changing
  a rule.

### Known gaps, for the owner to decide
- **Settling does nothing for a service with a large guarantee.** In the ticket's case 6 with a
  guarantee of 12, as the demos have, the one request takes 11 cores from reports with N of 10, just
  as with N of 0. The ticket asks for "no other core". This is NOTES.md's open question.
- **A late `release` can free a core that's in use.** On one core with no background demand, A
  finishes a request, loses the core to B, gets it back and starts another. A's release from the
  first request then succeeds. The core is idle with the second request still on it, in no queue, so
  no look notices. If its worker stops at that, it waits until the core is next granted.
- **A service with no guarantee can starve,** as the owner has accepted. On two cores, its request
  of 10us waited a second while another service worked off a backlog on a guaranteed and an extra
  core.

### What was tried
All of it ran as optimized builds, in a separate program that added the package.
- 6,000 random histories, against a new model in Python of NOTES.md's rules. They had up to 130
  cores and 65 services, services with no queues, free and slow handovers, work of 0us, times of
  centuries, settling times up to 2^56, and changed and refused terms. Every finish, tally and owner
  agreed, and percentiles were within 1%.
- Some 7,000 runs that varied the switch cost, the load and the settling time, to see what reports
  get.
- README.md's three programs build and pass `stet prove`. Both demos print what it shows.
- A Dispatcher of a `unique type`, with an interrupt, a late finish and a repeated one.
- Large inputs: a million tied services with counters near 2^64, 100,000 cores, queues or flows, and
  10 million requests and reports queued behind a pause. Each took under 2 s, and a quiet hour 26 s.

## 2027-01-08, at da5e083

### Bugs
**1. One request to a service with no guarantee can wait for good on a lightly loaded machine, and
stop the reports too. That's with the default times.**

```stet
services = List.filled(3, Service { guarantee: 1 }) + [Service {}]
var server = Server.new(Setup { cores: 3, services })
for _ in 0..2000 { server.submit_report(20ms) }
for i in 0..1_000_000 {
  server.run_until((1 + 10 * i) * 1us)
  server.submit(i % 3, 4us)
  if i == 100 { server.submit(3, 100us) }
}
```

- *The right answer:* service 3's request finishes, and reports get about 3s of work and finish 150,
  as they do without that request. The other services need just 13% of the machine. The owner
  accepted that work with no guarantee may starve, but the case given for that in NOTES.md is a wait
  for a busy core. README.md says that it can wait forever if its limit is 0, if other services stay
  busy or if cores are kept, and none of those is so here.
- *What it did:* in 10s, service 3 got 999,898 grants and did no work at all. Reports got 336us of
  work, and none finished. The request is just as stuck with no reports.
- With the ticket's cold cost of 50us, it happens on 4 cores, one of them unpromised, when the
  others need under 1% of the machine: a request of 1us every 30us, to each in turn.
- README.md's settling time let the request finish in both of those, tried with no reports, but not
  everywhere. Take one core, one service guaranteed 1 with a request of 1us every 50us, a cold cost
  of 50us and N of 10. The same request got 33us of its 100us in 10s.
- A standstill was only seen with evenly spaced requests, but random ones can come close. Take two
  cores, a cold cost of 50us, no settling, and a service guaranteed 2 with 100,000 requests of 5us a
  second. Another service's 100 requests of 100us a second had a median delay of 99 to 188ms, over
  three seeds. At the default costs it was under 0.1ms.
- As with the last review's bug, which is still there, mending this may mean changing a rule.

**More on the last review's bug.** It saw no shortfall at the default costs, but there's one if
`look_every` is 1us. Take 5 cores, three services and reports guaranteed 1 each, and a request of
5us every 4us from 2us on, to each service in turn. Reports should get at least 1s of work in a
second, and got 0.5s. With looks every 2us or 5us, they got 2s.

### Known gaps, for the owner to decide
- **A Turn from a Dispatcher that has been replaced can finish someone else's request.** A host has
  to make a new Dispatcher to add a queue. Start "pay Ann" on core 0, interrupt it, make the new
  one, and start "pay Bob" on its core 0. Given Ann's late turn, the new one's `finish` returns "pay
  Bob", and Bob's own worker then gets none. README.md says that however late a worker calls
  `finish`, it gets its own request or none. That only holds within one Dispatcher.
- **A core stays warm for ever,** though SPEC.md speaks of cores that a service "used recently".
  After a minute of reports on it, a core still went back to its service as warm, in 2us and not
  52us. So a lone service pays `cold_cost` just once for each core, and its simulated delays after a
  lull may be too good.

### What was tried
All of it ran in a separate project that added the package.
- 90,000 runs of evenly spaced traffic, to see what guaranteed reports, a guaranteed service and one
  with no guarantee get, and some 11,000 more on the last of those. A guaranteed service with a
  backlog always got over 99% of its guarantee, even with handovers of over 100us.
- 300 random servers with their traffic, as an optimized build, a development build, JavaScript and
  Wasm. All four gave the same answers. A busy server also runs inside a user's `stet test`.
- A host with its own callbacks for `look`, `set_terms` and `observe_until`, and requests that hold
  a Map and a NaN. It passes `stet prove --thorough` and `stet release`.
- Traffic's statistics, checked in Python: rates, spread, independence of flows, gaps and work,
  bursts of 1us and a late first burst. All were as promised.
- Calls with a core, queue or service that doesn't exist, the wrong number of counters, a busy core
  and time run backward. In an optimized build, each panics or fails as README.md says.
- Changing one size at a time: 100,000 bursty flows, a flood among 100,000 quiet ones, and 4,096
  cores with a floor. Each took 2 s at most. The slowest was one service with 100,000 queues whose
  requests are often interrupted, at 27 s for a simulated second, against 4 s when it's quiet.
