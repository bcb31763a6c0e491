// Times a look, on machines of several sizes and under several loads. busy.stet times a simulation.
import corelend { Allocator, Counters, Service }

// How many services are congested at each look, and whether they release their cores after it.
table Load | title: Str {
  quiet    | "nothing congested"
  one_loan | "one core lent and returned"
  all_ask  | "every service lent a core"
  overload | "all congested, no core spare"
}

fn nanoseconds_per_look(core_count: Size, service_count: Size, load: Load) -> F64 {
  looks = 20_000_000 / service_count
  var allocator = Allocator.new(core_count, List.filled(service_count, Service { guarantee: 1 }))
  taken: u64 = if load is :quiet | :one_loan { 1 } else { 0 }
  var counters = List.filled(service_count, Counters { added: 1, taken })
  var lent = List<corelend.Grant>(), turn = 0
  start = Clock.monotonic()
  for _ in 0..looks {
    if load is :one_loan {
      counters[turn].taken = 1
      turn = if turn + 1 < service_count { turn + 1 } else { 0 }
      counters[turn].taken = 0
    }

    allocator.look(counters, grant => if grant.to is :service(_) { lent.push(grant) })
    if load is not :overload {
      for grant in lent { allocator.release(grant.core, grant.to) }
    }

    lent.clear()
  }

  (Clock.monotonic() - start).float_seconds() * 1e9 / F64(looks)
}

// The first service takes every core, and then all the others ask for their guarantees at once.
// Only that look is timed.
fn nanoseconds_to_reclaim(core_count: Size, service_count: Size) -> F64 {
  var greedy = Allocator.new(core_count, List.filled(service_count, Service { guarantee: 1 }))
  var counters = List.filled(service_count, Counters { added: 1, taken: 1 })
  counters[0].taken = 0
  for _ in 0..=core_count {
    greedy.look(counters, _ => {})
  }

  counters.fill(Counters { added: 1, taken: 0 })

  var copies = List.filled(100_000 / service_count, greedy), grants = 0
  start = Clock.monotonic()
  for edit allocator in copies {
    allocator.look(counters, _ => { grants += 1 })
  }

  elapsed = Clock.monotonic() - start
  if grants != copies.size * (service_count - 1) { panic("every other service gets a core") }
  elapsed.float_seconds() * 1e9 / F64(copies.size)
}

fn print_time(nanoseconds: F64, title: Str) {
  Console.print("{nanoseconds.to_fixed(0).pad_start(8)} ns  {title}")
}

fn main() {
  for (core_count, service_count) in [(16, 4), (64, 16), (256, 64), (4096, 1024)] {
    Console.print("a look at {service_count} services on {core_count} cores")
    for load in Load.all {
      print_time(nanoseconds_per_look(core_count, service_count, load), load.title)
    }

    print_time(nanoseconds_to_reclaim(core_count, service_count), "all take from one service")
  }
}
