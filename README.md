# corelend

corelend is a Stet package for people who run urgent, bursty requests and long background jobs on
the same server. A mobile money server is one: agents' requests come in sudden bursts, and reports
take whatever time is left. Setting cores aside for the bursts wastes them for most of the day. So
corelend lends a service a core within microseconds of its work starting to queue up, and gives idle
cores back to the background jobs.

You can use it to simulate a server, and see what delays and how many reports to expect. Or your own
program, the *host*, can ask it who should have each core. It only decides, and doesn't pin or
interrupt real threads.

The main rules are proved. A service whose work is lingering, and which has fewer cores than it was
promised, gets one before any service gets more than it was promised. Each core has one owner or is
idle, and the package's own queues never lose or repeat a request. Who goes first among equals, how
long requests wait and how much work gets done are only tested.
[The details](#whats-proved-and-whats-only-tested) are below.

## Simulating a server

This program is demo/agents.stet. It simulates one service, which can always get 4 of the 8 cores.

```stet
// One second on 8 cores, where agents' requests come in bursts and reports use the time between.
import corelend { Service }
import corelend/simulation { Server, Setup }
import corelend/traffic { Bursts, Flow, Traffic }

fn main() {
  var server = Server.new(Setup { cores: 8, services: [Service { guarantee: 4 }] })
  for _ in 0..1000 { server.submit_report(10ms) }

  bursts = Bursts { period: 10ms, length: 1ms }
  agents = Flow { queue: 0, per_second: 200_000.0, mean_work: 20us, bursts }
  for arrival in Traffic.new([agents], seed: 1, until: 1s) {
    server.run_until(arrival.at)
    server.submit(arrival.queue, arrival.work)
  }

  server.run_until(1s)
  results = server.results()
  if results.services[0].delays.percentile(99.0) is some(delay) {
    Console.print("p99 delay {delay.micros()}us, {results.reports.finished} reports")
  }
}
```

Build and run it from this folder:

    $ stet build demo/agents.stet -o tmp/agents && tmp/agents
    p99 delay 22us, 753 reports

So 99% of the requests waited no more than 22us for a core, and 753 reports finished in that second.

To use the package in a program of your own, run this in that program's folder. Then write
`team/corelend` wherever the examples here import `corelend`.

    stet add PATH/TO/THIS/FOLDER team/corelend

| Module | What it has |
|-|-|
| `corelend` | `Allocator`, which decides who owns each core |
| `corelend/dispatch` | `Dispatcher`, whose queues keep a request when its core is taken away |
| `corelend/simulation` | `Server`, which runs an Allocator in simulated time, and reports delays and throughput |
| `corelend/traffic` | Seeded random requests, steady or in bursts |
| `corelend/delays` | The histogram that delays are reported in |

## How cores are lent

Each core belongs to one *service* or to *background work*, or else is *idle*. A service's requests
wait in its queues. In the simulation, background work is the reports.

Every few microseconds, the allocator takes a *look* at the queues. It only reads two counters for
each: how many items have been added, and how many taken. An item that's still there from the last
look is *lingering*, and its service is *congested*. The look lends each congested service one more
core if it can, and gives the cores that are still idle to background work. Each change of owner is
a *grant*.

- A service's *guarantee* is the number of cores that it can always get. It doesn't hold them while
  it's quiet. Any that it has beyond that number are *extra* cores, which may be taken back. It can
  also have a *limit*, which is the most cores that it may have.
- Background work's *demand* is the number of cores that it can use, and it can have a guarantee
  too. Its *floor* is the smaller of the two, and no look takes the floor's cores.
- A *spare* core is an idle one, or one that background work has outside its floor. Spare cores are
  lent first, and only then are other services' extra ones.
- A core is *warm* for the last service that owned it, whose data may still be in its caches, and is
  *cold* for the others. A service gets a warm core if one is spare.
- The guarantees and limits together are the *terms*, which you can change as the server runs.

NOTES.md has the rules for who goes first and which core is chosen.

## Reading a simulation's results

A request's delay is all the time that it spent without a core. Only finished requests have one, so
under overload read `unfinished` too. `Setup` also has the time between looks (5us), and the cost of
handing over a core (2us, and 5us more if it's cold). Those costs are assumptions, so set your own.
Every look is simulated, so even a quiet hour takes about half a minute.

A core stays warm for the last service that owned it, however long ago that was and whatever reports
have run on it since. Real caches go cold, so simulated delays after a lull may be too good.

demo/main.stet compares ways to run a mobile money server with 16 cores. Its last row sets
`keeps_guarantees`, so that services hold on to their guaranteed cores even while they're quiet.

    $ stet build demo/main.stet -o tmp/demo && tmp/demo
    delays            agent p50     p99   p99.9  balance p99  unfinished  reports/s
    look every 5us          9us    22us    35us         16us           1        652
    look every 100us      164us   599us   647us        221us           1        652
    look every 1ms       2255us  5503us  5855us       1991us         108        651
    reserved cores          0us    16us    32us         10us           1        102

## Driving the allocator yourself

A host calls `look` with its queues' counters, carries out each grant, and releases the cores that
have nothing to do. This one is demo/host.stet.

```stet
// A host that drives the allocator, and keeps its requests in a Dispatcher.
import corelend { Allocator, Owner, Service }
import corelend/dispatch { Dispatcher }

// Handles a worker's word that its core has nothing to do.
fn release(edit allocator: Allocator, requests: Dispatcher<Text>, core: Size, owner: Owner) {
  // If that word is late, the core may have a new request, whose worker will release it.
  if requests.running[core] is not none { return }
  allocator.release(core, owner) catch _ {}  // The core has already been taken or released.
}

fn main() {
  var allocator = Allocator.new(2, [Service { guarantee: 1 }])
  var requests = Dispatcher<Text>.new(core_count: 2, queue_count: 1)
  requests.submit(queue: 0, "cash out")

  for look in 1..=3 {
    counters = copy requests.counters  // A snapshot. In a hot loop, reuse one list for it.
    allocator.look(counters, grant => {
      requests.interrupt(grant.core)  // Any request that it had goes back to its queue.
      Console.print("look {look}: core {grant.core} goes from {grant.from} to {grant.to}")
    })

    for core in 0..2 {
      if allocator.owners()[core] != :service(0) { continue }
      while requests.start(core, queue: 0) is some(turn) {
        if requests.finish(turn) is some(request) { Console.print("core {core} did {request}") }
      }

      release(edit allocator, requests, core, :service(0))
    }
  }
}
```

- One thread owns an Allocator. Your own queues will do in place of a Dispatcher, if they're first
  in, first out and count the items added and taken.
- `start` returns a Turn, which its worker passes to `current` and `finish`. Those return none once
  the turn has been interrupted, and the request is then started again with whatever progress was
  recorded in it. So commit a request's effect only when `finish` returns it.
- **A turn is good only for the Dispatcher that gave it.** In another, it may finish someone else's
  request. So to add a queue, keep your Dispatcher and call `add_queue()`. It returns the new
  queue's number, which is the next one, and leaves requests, turns and other counters as they are.
- An Allocator's queues are fixed, so to watch the new one you need a new Allocator, whose last
  service has it. Its cores all start idle, so `interrupt` every core as you change over.
- A service keeps a core until it calls `release`, or until a core above its `guarantee` is needed
  by another. It never gets more than its `limit`, if it has one.
- **Never release a core that has a request on it.** `release` only checks the owner, so a late one
  succeeds if the service has lost the core and regained it. A request there would be stranded,
  since no look notices one that's in no queue. So check as each release arrives, on the thread that
  owns the Allocator, as the example does. A worker should release only after its `finish` has
  returned. To give up a core in the middle of a request, `interrupt` it first.
- A late release can still free a core before its next request starts. That request stays queued,
  and earns another. So check that a core is still its service's before each `start`.
- `set_background_demand` says how many cores background work can use. At first that's all of them.

## Guaranteeing reports, and changing the terms

With no guarantee, background work can starve for as long as services stay busy. This program,
demo/settlement.stet, gives it one, and raises that after a second.

```stet
// Agents need 17 of a server's 16 cores, and settlement reports still have to finish.
import corelend { Service, Terms }
import corelend/simulation { Server, Setup }
import corelend/traffic { Flow, Traffic }

fn run_a_second(edit server: Server) {
  start = server.now
  agents = Flow { queue: 0, per_second: 170_000.0, mean_work: 100us }
  for arrival in Traffic.new([agents], seed: 1, until: 1s) {
    server.run_until(start + arrival.at)
    server.submit(arrival.queue, arrival.work)
  }

  server.run_until(start + 1s)
  (cores, reports) = (server.terms().background_guarantee, server.results().reports)
  Console.print("{server.now}: {reports.finished} reports so far, now guaranteed {cores} cores")
}

fn main() {
  setup = Setup { cores: 16, services: [Service { guarantee: 12 }] }
  var server = Server.new(setup, background_guarantee: 2)
  for _ in 0..1000 { server.submit_report(20ms) }
  run_a_second(edit server)

  // In the evening, reports get half of the machine.
  server.set_terms(Terms {
    services: [Service { guarantee: 4, limit: 8 }],
    background_guarantee: 8,
  })

  run_a_second(edit server)
}
```

    $ stet build demo/settlement.stet -o tmp/settlement && tmp/settlement
    1s: 100 reports so far, now guaranteed 2 cores
    2s: 494 reports so far, now guaranteed 8 cores

An Allocator has the same calls: `Allocator.new(16, services, background_guarantee: 2)`, `terms()`
and `set_terms(terms, grant => requests.interrupt(grant.core))`.

- Background work's guarantee is 0 unless it's given, in new Terms too. It and the services' have to
  fit the cores together.
- It has its floor after every look, and the rest of its guarantee is lent out.
- The floor is made of the cores that background work has had longest, and a look never takes one of
  those, even if it's warm for the service that's asking. So once they've arrived, reports with a
  backlog get their guarantee's worth of work.
- A service above its new limit loses its newest cores at once, and each is a Grant to `:idle`. No
  other core moves before the next look. So a guarantee and limit of 0 pause a service, and its
  requests stay queued.
- `set_terms` fails with the InvalidSetup that `new` would, or with WrongShape if the number of
  services, or of any one's queues, is different. A refusal changes nothing.

## Services with no guarantee

Among services with equally many extra cores, one that has only a single core loses it last. But
guarantees come first. So **a service with no guarantee can stall, even on a quiet machine, if there
are fewer unpromised cores than such services.** Its core may be taken again and again, each time
before it has arrived. The *unpromised* cores are those left after every guarantee, including
background work's.

To prevent that, give the service a guarantee of 1, which costs no core while it's quiet. Or else
leave an unpromised core for each service that has none. Such a service then never loses its last
core at a look, though it may still wait for its first for as long as other services stay busy.

## Letting a lent core arrive

A core takes time to reach its new owner. Where that *handover* is slow, an item goes on lingering
while its core is on the way, and every look lends its service another. A *settling time* of N looks
stops that:

    Allocator.new(16, services, settling_looks: 10)
    Server.new(setup, settling_looks: 10)

After a look lends a service a core, the service is lent no extra one at the next N looks. If an
item lingers at the look after those, it's served then. N is the same for all services, is 0 unless
it's given, and can't be changed later. Background work never settles.

Every look counts toward the N, whether the service is congested or not, and each core that it's
lent starts them again. Meanwhile the others are served as though it hadn't asked. It can still
release cores and lose extra ones, and neither that nor a change of terms ends or restarts its
settling.

**To choose N,** divide the longest handover by the time between looks, round up, and subtract 1:

    N = ceil((switch_cost + cold_cost) / look_every) - 1, or 0 if handovers are free

That's the least N at which the core has arrived before its service is served again. For the
simulation's default times it's 1. With a cold cost of 50us it's ceil(52 / 5) - 1 = 10, and a single
request of 20us then takes 1 core from reports instead of 11, and finishes just as soon.

- On a real machine, count a handover until the core has taken its first item, and add a look or so
  if the times vary.
- Don't go much higher. In a real burst a service gains only one extra core every N + 1 looks, even
  if its cores are warm. If they nearly always are, you can leave out the cold cost.
- **Settling never holds back a guarantee.** A congested service below its guarantee still gets a
  core at every look. So with a guarantee of 4, that single request takes 4 cores.

## Speed

A look compares each queue's counters once, with vector instructions, and puts the congested
services in order. Lending a spare core takes constant time. A look that runs out of spare cores
also ranks the services that have extra ones: once, or up to three times if background work is short
of its floor. After the floor changes, the next look that lends a spare core takes a few ns for each
core that has joined or left it, and a service may have to step over the floor's warm cores again.

bench/busy.stet times a busy mobile money server, in about 0.6 MB of memory. These are medians on
one core of a shared virtual machine, whose speed drifts by a third or more.

| Load | With AVX-512 | With AVX2 |
|-|-:|-:|
| 20 simulated seconds: 20 million requests and 70,000 reports on 64 cores | 2.6 s | 3.0 s |
| A host's 10 million looks at 256 queues, with 69 million grants of 256 cores | 2.1 s | 2.9 s |

These are from bench/main.stet on the same machine, with one queue for each service.

| One look, when | 16 services, 64 cores | 64 services, 256 cores |
|-|-:|-:|
| nothing is congested | 18 ns | 28 ns |
| one core is lent and returned | 64 ns | 74 ns |
| every service is congested, and no core is spare | 71 ns | 260 ns |
| every service is lent a core, and returns it | 0.4 us | 1.6 us |
| all take a core from one service, with cold caches | 1.9 us | 5.0 us |

## What's proved, and what's only tested

`stet prove` checks the proofs, and `stet test --scripts` runs the tests. Three things limit the
proofs:
- They say who owns each core, and not how much work gets done on it. A core belongs to its new
  owner from the start of a handover.
- They're about calls that return. That a correct call doesn't panic or run forever is only tested.
- Those about a callback are checked for the ones in this package, which include one that records
  every call. Your program's `stet prove` checks some of them again for each of its own, which can
  take a few minutes the first time.

What's said of a look holds both in your own program and in the simulation.

### Who gets a core at a look
These are proved:
- A congested service below its guarantee is granted a core, before any service gets an extra one
  and before background work gets any. That's so even while it's settling.
- A service only gains a core if it's congested, and gains at most one at a look.
- If a core is still spare after a look, every congested service was lent one, except those that are
  at their limits, or are settling and already have their guarantees.
- A settling service is lent no extra core. It settles for just the N looks after the last one that
  lent it a core, and with N of 0 it never does.
- A core is warm for the last service that owned it. A service is never given a cold core while one
  of its warm ones is spare, and `is_warm` says which kind it got.

It's only tested which of several warm or cold cores is chosen, whose turn it is among equals, and
that the others are served just as if a service that's held back by settling hadn't asked. For
those, each grant of a random history is compared with a plain allocator's. The rule for choosing N
is only tested too.

### Who loses a core at a look
These are proved:
- No service loses a guaranteed core, or has more than its limit.
- A service only loses an extra core once no core is spare.
- If a look takes a service's last core, it leaves no service that has several with an extra one.

It's only tested how extra cores are shared once none is spare, and that with an unpromised core for
each service with no guarantee, none loses its last at a look.

### Background work at a look
These are proved:
- It ends with at least its floor, and has that before any service gets an extra core. It only loses
  a core while it has more than its floor.
- It keeps the same cores for its floor. It still owns each of them after the look, and each is
  still one of the floor's.
- No core is left idle while it has fewer than it has asked for, whoever is settling.

It's only tested which cores fill the floor, and that reports with a backlog get their guarantee's
worth of work once the floor has arrived.

### Noticing congestion
It's proved that a service is congested exactly when, in one of its queues, `taken` is less than
`added` was at the last look. In a Dispatcher whose cores are only interrupted at looks, that means
that a request from before the last look is still queued.

That it means the same in the simulation is only tested, and with your own queues it's up to you.

### Owners, grants and releases
These are proved:
- Each core has one owner or is idle, and `count` agrees with `owners`.
- A look's callback gets one grant for each core that changed hands, with its old and new owners,
  and no other.
- `Allocator.look` never allocates or frees memory, unless your callback does.
- `release` succeeds only if you name the core's present owner, and changes no other core's owner
  and nobody's settling. It can't tell that it's late: if the core has come back to that owner
  meanwhile, it's freed even with a request on it.

It's only tested that the example host strands no request, however late or often its releases
arrive.

### Setting up, and changing the terms
These are proved:
- A setup is accepted exactly when its guarantees, with background work's, fit the cores, and no
  limit is below its guarantee.
- A change is accepted exactly when a setup would be, and the numbers of services and queues are the
  same. `terms` then returns the new ones. A refusal changes nothing, and doesn't call your
  callback.
- Each service loses just as many cores as it has above its new limit. They become idle, no other
  core moves, and your callback gets one grant for each.
- Which service each core is warm for, which cores background work has had longest, its demand, what
  the last look saw and how long each service still has to settle all carry over.
- Giving an Allocator the same terms again moves no core, and changes nobody's turn.

It's only tested which fault a refusal names, which cores a lower limit takes and in what order, and
that whose turn it is carries over a change.

### The Dispatcher
These are proved, for requests of Int:
- It never loses or copies a request, and a queue's `added` less its `taken` is its length.
- `interrupt` puts a core's request, unchanged, at the front of the queue that it came from. Calling
  it for every grant is up to you.
- However late a worker calls `finish`, it gets its own request or none, and none if it was
  interrupted. That's on the Dispatcher that gave the turn, whatever queues it has gained since.
- `add_queue` adds an empty queue with the next number, and changes no request, turn or other
  counter.

### The simulation
These are proved, through any changes of terms:
- Each request and report is in its queue, is on one core or has finished, and just once. One whose
  core is taken goes to the front of its queue, and one that has finished has spent exactly its
  work on cores.
- A core runs only its owner's work, and an idle one runs none. Once it has been handed over, it
  only waits while its owner has nothing queued.
- A queue's `added` less its `taken` is its length.
- Each finish is announced once, with the true times of arrival and finish.

These are only tested:
- `observe_until` passes those finishes on to your callback.
- Every request finishes in the end, and at the right time. But a service with no guarantee can wait
  forever: if its `limit` is 0, if other services stay busy, if there are fewer unpromised cores
  than such services, or if `keeps_guarantees` and the floor hold every core.
- The simulation looks as often as it's told to, charges the right cost for a handover, gives up
  cores that have nothing to do and asks for a core for each unfinished report.
- A core takes from the right one of its service's queues, and waiting cores resume requests at once
  and in the right order at a change of terms.
- All that's in `Results` is right, and percentiles are within 1%.
- Traffic has the rate and the mean work that it's given, and the same arrivals as a plain version
  that draws them one at a time.

The tests compare it with two plain servers. One steps through every microsecond. The other goes
from event to event, uses a Dispatcher, keeps tallies and can change its terms.

### Checked at run time
A call panics if it names a core, queue or service that doesn't exist, passes the wrong number of
counters, starts a request on a busy core or runs time backward. `release` fails instead of
panicking.

## Finding your way in the code

corelend.stet has the Allocator's public calls and their claims, and allocator/ has the steps that
they take and the words that the claims use. simulation.stet joins an Allocator to the simulated
cores in machine.stet. proofs/ has the lemmas. A module's plain cases are in the .tests file beside
it, and tests/ has the random histories, with the plain allocator and servers.
