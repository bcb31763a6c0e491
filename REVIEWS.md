# Reviews

## 2027-01-08, at bd0b187

### Bugs
**1. Reports that are guaranteed a core can stop for good, if handovers are slow.**

```stet
services = List.filled(3, Service { guarantee: 1 })
setup = Setup { cores: 4, services, switch_cost: 50us }
var server = Server.new(setup, background_guarantee: 1, settling_looks: 10)  // README.md's N.
for _ in 0..100 { server.submit_report(20ms) }
for i in 0..50_000 {
  server.run_until((1 + 20 * i) * 1us)
  server.submit(i % 3, 20us)
}

server.run_until(1s)
```

- *The right answer:* about 1s of work on reports, and 49 finished. They're guaranteed a core and
  always want it, and the requests need just one core of the four. The owner asked for the guarantee
  so that "settlement reports must finish even when agents are busy". The same input gives that
  answer with `settling_looks: 0`, or with `keeps_guarantees`.
- *What it did:* `results().reports` shows 95us of work, 25,003 grants and none finished. Run for
  10s, it shows the same 95us.
- A standstill was only seen with evenly spaced requests and a switch cost of 50us, but a shortfall
  is common. At that cost and with no settling, 16 cores, four services guaranteed 3 each and
  200,000 random requests of 20us a second left reports 1.13s of work in a second, on a guarantee of
  2. With a switch cost of 10us and even spacing, they got as little as half of their guarantee. No
  shortfall was seen at the default costs.
- Every grant follows NOTES.md, and rule 7 holds after every look. So mending this may mean changing
  a rule.

### Known gaps, for the owner to decide
- **Settling does nothing for a service with a large guarantee.** In the ticket's case 6 with a
  guarantee of 12, as the demos have, the one request takes 11 cores from reports with N of 10, just
  as with N of 0. The ticket asks for "no other core". This is NOTES.md's open question.
- **A late `release` can free a core that's in use.** On one core with no background demand, A
  finishes a request, loses the core to B, gets it back and starts another. A's release from the
  first request then succeeds. The core is idle with the second request still on it, in no queue, so
  no look notices. If its worker stops at that, it waits until the core is next granted.
- **A service with no guarantee can starve,** as the owner has accepted. On two cores, its request
  of 10us waited a second while another service worked off a backlog on a guaranteed and an extra
  core.

### What was tried
All of it ran as optimized builds, in a separate program that added the package.
- 6,000 random histories, against a new model in Python of NOTES.md's rules. They had up to 130
  cores and 65 services, services with no queues, free and slow handovers, work of 0us, times of
  centuries, settling times up to 2^56, and changed and refused terms. Every finish, tally and owner
  agreed, and percentiles were within 1%.
- Some 7,000 runs that varied the switch cost, the load and the settling time, to see what reports
  get.
- README.md's three programs build and pass `stet prove`. Both demos print what it shows.
- A Dispatcher of a `unique type`, with an interrupt, a late finish and a repeated one.
- Large inputs: a million tied services with counters near 2^64, 100,000 cores, queues or flows, and
  10 million requests and reports queued behind a pause. Each took under 2 s, and a quiet hour 26 s.
