# Notes

## Open questions
- **Should a service get another core while its last is still being handed over?** We say yes, since
  its item still lingers. So one request takes 2 cores at the default costs, and 11 if a handover
  takes 50us, when a light load costs reports 40% of their throughput. Waiting for the first core
  would spare them, but would meet a real burst more slowly.
- **May a service with no guarantee starve?** We say yes. It can't take another's only extra core,
  so it waits for as long as that one is busy. Reports have no guarantee either. The alternative is
  to pass extra cores around on a timer, which interrupts more requests.
- **How much does a service below its guarantee get before extras are handed out?** SPEC.md says "a
  core". We take that as one core at each look at which it's congested. So another service may get
  an extra core later in the same look, while the first is still short. If the first is still
  congested at the next look, it gets its next core ahead of everyone again.
- **May a core be taken from a service, and not only from background work?** We say yes, but only a
  core above that service's guarantee. Otherwise a guarantee couldn't be met while extras are out.
- **Does an interrupted request count as lingering?** We say yes, if it goes back to its queue at
  one look and is still there at the next. The counters can't tell when it went back. So if a host
  interrupts a core later than the look, a request that has waited less may earn a core.

## Rules that must always hold
1. A congested service below its guarantee gets a core, before anyone receives an extra one.
2. Each core has exactly one owner or is idle.
3. Taking a core away never loses or repeats the request that it was processing.
4. Nobody takes a core from a service that has no more than its guarantee.
5. A service is lent a core only when one of its queues has an item from before the last look.
6. After a look, no core sits idle while background work could use it.

## Other rules
- Congested services are served from the furthest below its guarantee to the furthest above it.
  Among equals, the one whose last grant is oldest goes first, and then the lowest number.
- With no warm core to give, a service gets the core that has been idle for the longest, or else the
  one that background work has had for the longest.
- With no spare core at all, it takes the newest core of the service with the most extras, unless
  that would leave it with more extras than that service. Among equals, the one that has had that
  many for the longest loses a core. When a core moves, the loss counts as coming before the gain.
- A service with no cores isn't special: it too waits for its item to be seen at two looks.
- In the simulation, a core takes the oldest request that's at the front of one of its service's
  queues. One that finds none waits for work, and is released just before the next look.
- The first look is at 0s. In one microsecond, work finishes first, then the look is taken, and then
  new requests arrive. But what's submitted before the first `run_until` is there for that look.
- Of one queue's interrupted requests, the last to be interrupted resumes first.
- `release` only checks the owner, so a late one succeeds if the core is that owner's again.
