// Runs the allocator through random histories. Each look is held to the rules in NOTES.md, and is
// compared with the plain version.
import corelend { Allocator, Counters, Grant, Owner, Service, Terms }
import random
import ./grants { grants_of_change, grants_of_look }
import ./plain_allocator { Plain }
import ./setups { random_terms }

type Queue { service: Int, items: List<Int> = [], counters: Counters = Counters {} }

// Carries out the grants one at a time, as a host would, and returns the owners that it ends with.
fn checked_grants(
  services: [Service],
  floor: Int,
  congested: [Int],
  before: [Owner],
  grants: [Grant],
) -> List<Owner> {
  var owners = copy before
  var owed = congested.filter(service => held(before, service) < services[service].guarantee)
  for grant in grants {
    // No core is given to two owners, or taken from someone who doesn't have it.
    expect grants.count(other => other.core == grant.core) == 1
    expect owners[grant.core] == grant.from and grant.from != grant.to
    if grant.from is :service(donor) {
      expect held(owners, donor) > services[donor].guarantee

      // A service's only core isn't taken while one with several has an extra one.
      if held(owners, donor) == 1 {
        for other, service in services { expect held(owners, other) <= max(service.guarantee, 1) }

        // Nor is it if there's an unpromised core for each service with no guarantee.
        unpromised = owners.size - floor - services.sum(service => service.guarantee)
        expect unpromised < services.count(service => service.guarantee == 0)
      }
    }

    background = owners.count(owner => owner == :background)
    if grant.from == :background { expect background > floor }

    if grant.to is :service(service) {
      expect congested.has(service) and grants.count(other => other.to == grant.to) == 1
      if held(owners, service) >= services[service].guarantee {
        expect owed == [] and background >= floor
      }

      owed.retain(other => other != service)
    } else {
      expect owed == [] and (grant.from == :idle or background < floor)
    }

    owners[grant.core] = grant.to
  }

  expect owed == [] and owners.count(owner => owner == :background) >= floor
  owners
}

fn held(owners: [Owner], service: Int) -> Int { owners.count(owner => owner == :service(service)) }

fn run_history(
  seed: u32,
  core_count: Size,
  service_count: Size,
  looks: Size,
  settling_looks: Size = 0,
) {
  var rng = random.new(seed)
  queue_counts: List<Size> = List.filled_by(service_count, _ => 1 + rng.below(3))
  var terms = random_terms(edit rng, core_count, queue_counts)
  var allocator =
    Allocator.new(core_count, terms.services, terms.background_guarantee, settling_looks)
  var plain = Plain.new(core_count, terms.services, terms.background_guarantee, settling_looks)
  var queues = List<Queue>(), next_item = 0
  for service, setup in terms.services { queues.grow_by(setup.queues, Queue { service }) }

  // Some histories are calm, and others have no core to spare.
  busy = 1 + rng.below(4)
  releases = rng.below(3)
  demand_lasts = 2 + rng.below(12)
  changes = rng.below(3)
  for _ in 0..looks {
    var waiting = List.filled(service_count, List<Int>())
    for edit queue in queues {
      for _ in 0..rng.below(busy + 1) {
        queue.items.push(next_item)
        queue.counters.added += 1
        next_item += 1
      }

      taken = if rng.below(8) == 0 { queue.items.size } else { min(queue.items.size, rng.below(4)) }
      queue.items.remove_range(0, taken)
      queue.counters.taken += u64(taken)
      waiting[queue.service].extend(queue.items)
    }

    for _ in 0..rng.below(releases + 2) {
      core = rng.below(core_count)
      if plain.owners()[core] != :idle { allocator.release(core, plain.move(core, :idle)) }
    }

    if rng.below(demand_lasts) == 0 {
      plain.demand = rng.below(core_count + 2)
      allocator.set_background_demand(plain.demand)
    }

    while rng.below(8) < changes {
      terms = random_terms(edit rng, core_count, queue_counts)
      expect grants_of_change(edit allocator, terms) == plain.set_terms(terms)
      expect allocator.owners() == plain.owners()
    }

    // The plain version isn't told of these, so any effect shows at a later look.
    if rng.below(8) < changes {
      expect grants_of_change(edit allocator, terms) == []
      too_much = Terms {
        ..random_terms(edit rng, core_count, queue_counts),
        background_guarantee: core_count + 1,
      }

      expect grants_of_change(edit allocator, too_much) fails :guarantees_exceed_cores
    }

    expect allocator.terms() == terms
    before = copy allocator.owners()
    grants = grants_of_look(edit allocator, queues.map(queue => queue.counters))
    after = checked_grants(terms.services, plain.floor(), plain.congested(waiting), before, grants)
    expect allocator.owners() == after
    expect not after.has(:idle) or after.count(owner => owner == :background) >= plain.demand
    expect plain.floor_cores().all(core => after[core] == :background)
    expect grants == plain.look(waiting)
  }
}

type Few = Int where 1 <= it <= 8

test "small machines keep the rules, and match the plain allocator" (
  seed: u32,
  cores: Few,
  services: Few,
) {
  run_history(seed, cores, services, 40)
}

// These may have more services than cores.
test "middling machines keep the rules, and match the plain allocator" (
  seed: u32,
  cores: u8,
  services: u8,
) {
  run_history(seed, 1 + cores % 48, 1 + services % 32, 12)
}

test "a large machine keeps the rules, and matches the plain allocator" {
  run_history(each(u32(1), 2, 3), 130, 40, 60)
}

test "small machines whose services settle keep the rules, and match the plain allocator" (
  seed: u32,
  cores: Few,
  services: Few,
  settling_looks: Few,
) {
  run_history(seed, cores, services, 40, settling_looks)
}

test "a large machine whose services settle keeps the rules, and matches the plain allocator" {
  run_history(each(u32(1), 2), 130, 40, 60, settling_looks: each(1, 7))
}
