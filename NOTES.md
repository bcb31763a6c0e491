# Notes

README.md explains the words used here, and gives the rest of the rules.

## Open questions
None.

## Rules that must always hold
Each holds under the terms in force.
1. A congested service below its guarantee gets a core before anyone receives an extra one.
2. Each core has exactly one owner or is idle, and none changes hands twice in a look.
3. Taking a core away, at a look or at a change of terms, never loses or repeats the request that it
   was processing.
4. Only extra cores are taken from a service, and its only core is never taken at a look while a
   service with several has an extra one.
5. A service, even one with no cores, is lent a core only when one of its queues has an item from
   before the last look.
6. No service ever has more than its limit.
7. After a look, no core sits idle while background work could use it.
8. After a look, background work has at least its floor, and no look takes one of the floor's cores.
9. A settling service is lent no extra core, and settling holds back nothing else.
10. A change of terms is made whole or not at all.

## Other rules
### Who goes first
- A look grants in this order: one core to each congested service below its guarantee, all that
  background work lacks of its floor, one core to each other congested service, and idle cores to
  background work, up to its demand. So one service may get an extra core while another, which has
  had its core for that look, is still short.
- Congested services are served from the furthest below its guarantee to the furthest above it.
  Among equals, the one whose last grant is oldest goes first, and then the lowest number.
- An interrupted request lingers if it goes back to its queue at one look and is still there at the
  next. The counters can't tell when it went back. So if that was later than the look, as at a
  change of terms, a request that has waited less may earn a core.

### Which core is granted
- A service gets the warm spare core that it gave up last, or else the core that has been idle for
  the longest, or else the spare one that background work has had for the longest.
- Background work gets the cores that have been idle for the longest.
- When those run out, the service with the most extras loses its newest core, one core at a time.
  Background work takes these only for its floor. A service doesn't take one if that would leave it
  with more extras than the loser, so one with no guarantee can't take another's only extra core.
- Where rule 4 doesn't settle a tie for the most extras, the service that last gained or lost a core
  longest ago loses one, even if new terms have only just made its cores extra. When a core moves,
  the loss counts as coming before the gain.
- Background work has had a core since it was last granted it, and those of one look count in the
  order of their grants. If it releases one of the floor's, or the floor grows, the next in that
  order joins the floor. If the floor shrinks, the floor's newest become spare.

### The terms
- Of several faults, the first is reported: each service's limit and guarantee in turn, then
  background work's guarantee, and then, in a change, the numbers of services and queues.
- If several services are above their new limits, the lowest-numbered loses its cores first.

### The simulation
- A core takes the oldest request that's at the front of one of its service's queues. One that finds
  none waits for work, and is released just before the next look. With `keeps_guarantees`, a service
  keeps it if it's within the guarantee in force at that look. Background work never keeps one.
- The first look is at 0s. In one microsecond, work finishes first, then the look is taken, and then
  requests arrive and terms change, in the order of the calls. But what's submitted or changed
  before the first `run_until` is there for that look.
- Of one queue's interrupted requests, the last to be interrupted resumes first.
- A service's waiting cores start its requests at once, whether those have just arrived or were put
  back by a change of terms, once it has taken all of its cores. The last to begin waiting goes
  first.
- A handover that a change drops still counts as a grant, and isn't an interruption. The core is
  warm for the service that it was going to.
