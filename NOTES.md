# Notes

## Open questions
None.

## Rules that must always hold
Each holds under the terms in force. Background work's *floor* is the smaller of its guarantee and
its demand. It's made of the cores that background work has had longest, and none of those is an
extra one.
1. A congested service below its guarantee gets a core, before anyone receives an extra one. That's
   so even while it's settling, which holds back only extra cores.
2. Each core has exactly one owner or is idle.
3. Taking a core away never loses or repeats the request that it was processing.
4. Nobody takes a core from a service that has no more than its guarantee.
5. A service is lent a core only when one of its queues has an item from before the last look.
6. After a look, no core sits idle while background work could use it, whoever is settling.
7. After a look, background work has at least its floor, and no look takes one of the floor's cores.
   So once those have arrived, reports with a backlog get their guarantee's worth of work.
8. No service ever has more than its limit.
9. No core changes hands twice in a look.
10. A change of terms is made whole or not at all, and never loses or repeats a request.
11. A settling service is lent no extra core. With a settling time of 0, nobody ever settles.
12. A service's only core is never taken at a look while a service with several has an extra one.

## Other rules
### A look
- It grants in this order: a core to each congested service below its guarantee, all that background
  work lacks of its floor, a core to each other congested service, and idle cores to background
  work, up to its demand.
- A service gets at most one core at a look, however far below its guarantee it is. So another may
  get an extra core later in that look, while the first is still short.
- Congested services are served from the furthest below its guarantee to the furthest above it.
  Among equals, the one whose last grant is oldest goes first, and then the lowest number.
- Idle cores are spare, and so are background work's outside its floor. One of the floor's isn't,
  even if it's warm for the service that's asking.
- Background work has had a core since it was last granted it, and those of one look count in the
  order of their grants. If it releases one of the floor's, or the floor grows, its next oldest
  joins the floor. If the floor shrinks, the floor's newest become spare.
- With no warm spare core, a service gets the core that has been idle for the longest, or else the
  spare one that background work has had for the longest.
- With no spare core at all, it takes the newest core of the service with the most extras, unless
  that would leave it with more extras than that service. Among equals, one that has only a single
  core loses it last, and otherwise the one that has had that many for the longest loses a core.
  When a core moves, the loss counts as coming before the gain.
- Background work fills its floor with idle cores, longest idle first, and then one at a time with
  the newest core of the service with the most extras, with the same ties.
- A service with no guarantee may starve. It can't take another's only extra core, so it waits for
  as long as that one is busy. And guarantees come first, so it can stall even on a quiet machine if
  there are fewer unpromised cores than such services. Background work with no guarantee may starve
  too.
- A service with no cores isn't special: it too waits for its item to be seen at two looks.
- A service gets another core while its last is still being handed over, if its item still lingers,
  unless settling holds it back.
- An interrupted request lingers if it goes back to its queue at one look and is still there at the
  next. The counters can't tell when it went back. So if that was later than the look, as at a
  change of terms, a request that has waited less may earn a core.
- `release` only checks the owner, so a late one succeeds if the core is that owner's again.

### Settling
- The settling time is a number of looks, N, for all services. It's given at setup, is 0 unless it's
  set, and isn't one of the terms.
- A service settles for the N looks after each one that lends it a core, warm or cold. Every look
  counts, congested or not. A core that rule 1 gives it meanwhile starts the N looks again.
- The others are served as though a service that's held back hadn't asked. Its queues are still
  watched, so it's served at the first look after those N if an item lingers then.
- It can release cores and lose extra ones meanwhile. Neither that nor a change of terms ends or
  restarts its settling. But if either leaves it below its guarantee, rule 1 applies.
- Background work never settles.

### The terms
- Of several faults, the first is reported: each service's limit and guarantee in turn, then
  background work's guarantee, and then, in a change, the numbers of services and queues.
- Each service keeps its own number of queues, so moving a queue to another service is refused.
- A service above its new limit loses its newest cores at once, lowest-numbered service first. They
  become idle, and no other core moves before the next look.
- Warm cores, whose turn it is, background demand and what the last look saw all carry over a
  change. Giving the same terms again changes nothing.
- A new guarantee doesn't restart a service's time with that many extras. So where that time
  breaks a tie, the one that last gained or lost a core longest ago loses one, even if a change has
  only just made its cores extra.

### The simulation
- A core takes the oldest request that's at the front of one of its service's queues. One that finds
  none waits for work, and is released just before the next look. With `keeps_guarantees`, a service
  keeps it if it's within the guarantee in force at that look. Background work never keeps one.
- The first look is at 0s. In one microsecond, work finishes first, then the look is taken, and then
  requests arrive and terms change, in the order of the calls. But what's submitted or changed
  before the first `run_until` is there for that look.
- Of one queue's interrupted requests, the last to be interrupted resumes first.
- Once a change has taken all of its cores, each service's waiting cores start its queued requests
  at once. The last core to begin waiting goes first, as it does for a new arrival.
- A handover that a change drops still counts as a grant, and isn't an interruption. The core is
  warm for the service that it was going to.
