// Times a busy mobile money server, first simulated and then with a host that drives the allocator.
// The answers go to standard output, so that two builds can be compared, and the times to the log.
// Pass `simulation` or `host` to run just that part.
import corelend { Allocator, Counters, Grant }
import random
import corelend/simulation { Server, Setup, Tally }
import corelend/traffic { Traffic }
import ./busy_server { busy_flows, busy_service }

fn print_tally(name: Str, tally: Tally) {
  delays = [tally.delays.mean(), tally.delays.percentile(99.0), some(tally.delays.longest)]
  micros = delays.filter_map(delay => delay?.micros())
  counts = [tally.finished, tally.unfinished, tally.grants, tally.warm_grants, tally.interruptions]
  Console.print("{name}: counts {counts}, delays {micros}, work {tally.work_done}")
}

fn simulate_server() {
  var server = Server.new(Setup { cores: 64, services: List.filled(16, busy_service) })
  for _ in 0..70_000 { server.submit_report(20ms) }
  for arrival in Traffic.new(busy_flows(), seed: 1, until: 20s) {
    server.run_until(arrival.at)
    server.submit(arrival.queue, arrival.work)
  }

  server.run_until(20s)
  results = server.results()
  for number, tally in results.services { print_tally("service {number}", tally) }
  print_tally("reports", results.reports)
}

// An item is new at one look, and then lingers for this many.
const lingering_looks = 4
const loan_looks = 8

fn drive_allocator() {
  var allocator = Allocator.new(256, List.filled(64, busy_service)), rng = random.new(1)
  var counters = List.filled(64 * busy_service.queues, Counters {})
  var waiting = Deque<Size>(), loans = List.filled(loan_looks, List<Grant>())
  var grants = 0, checksum: u64 = 0
  for look in 0..10_000_000 {
    if waiting.size > lingering_looks and waiting.pop_front() is some(done) {
      counters[done].taken += 1
    }

    queue = rng.below(counters.size)
    counters[queue].added += 1
    waiting.push_back(queue)

    edit due = loans[look % loan_looks]
    for loan in due { allocator.release(loan.core, loan.to) }
    due.clear()

    allocator.look(counters, grant => {
      if grant.to is :service(_) { due.push(grant) }
      grants += 1
      checksum = checksum *% 31 +% u64(2 * grant.core + Int(grant.is_warm))
    })
  }

  Console.print("host: {grants} grants, checksum {checksum}")
}

fn timed<E>(part: Str, run: fn() fails E) fails E {
  if not Env.args().all(arg => arg == part) { return }
  start = Clock.monotonic()
  run()
  Log.line("{part} took {(Clock.monotonic() - start).ms()} ms")
}

fn main() {
  timed("simulation", simulate_server)
  timed("host", drive_allocator)
}
