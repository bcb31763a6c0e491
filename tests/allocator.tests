// Runs the allocator through random histories. Each look is held to the rules in NOTES.md, and is
// compared with the plain version.
import corelend { Allocator, Counters, Grant, Owner, Service }
import random
import ./plain { Plain }

type Queue { service: Int, items: List<Int> = [], counters: Counters = Counters {} }

// Half of all terms have no guarantee for background work.
fn random_guarantee(edit rng: random.Rng, core_count: Size) -> Size {
  if rng.below(2) == 0 { 0 } else { rng.below(core_count + 1) }
}

fn random_services(edit rng: random.Rng, core_count: Size, count: Size) -> List<Service> {
  var services = List<Service>(), unpromised = core_count
  for _ in 0..count {
    guarantee = rng.below(min(unpromised, 2 * core_count / count + 1) + 1)
    unpromised -= guarantee
    limit: Size? = if rng.below(4) == 0 { guarantee + rng.below(3) } else { none }
    services.push(Service { guarantee, limit, queues: 1 + rng.below(3) })
  }

  services
}

// Carries out the grants one at a time, as a host would, and returns the owners that it ends with.
fn checked_grants(
  services: [Service],
  floor: Int,
  congested: [Int],
  before: [Owner],
  grants: [Grant],
) -> List<Owner> {
  var owners = copy before
  var owed = congested.filter(service => held(before, service) < services[service].guarantee)
  for grant in grants {
    // No core is given to two owners, or taken from someone who doesn't have it.
    expect grants.count(other => other.core == grant.core) == 1
    expect owners[grant.core] == grant.from and grant.from != grant.to
    if grant.from is :service(donor) { expect held(owners, donor) > services[donor].guarantee }
    background = owners.count(owner => owner == :background)
    if grant.from == :background { expect background > floor }

    if grant.to is :service(service) {
      expect congested.has(service) and grants.count(other => other.to == grant.to) == 1
      if held(owners, service) >= services[service].guarantee {
        expect owed == [] and background >= floor
      }

      owed.retain(other => other != service)
    } else {
      expect owed == [] and (grant.from == :idle or background < floor)
    }

    owners[grant.core] = grant.to
  }

  expect owed == [] and owners.count(owner => owner == :background) >= floor
  owners
}

fn held(owners: [Owner], service: Int) -> Int { owners.count(owner => owner == :service(service)) }

fn run_history(seed: u32, core_count: Size, service_count: Size, looks: Size) {
  var rng = random.new(seed)
  background_guarantee = random_guarantee(edit rng, core_count)
  services = random_services(edit rng, core_count - background_guarantee, service_count)
  var allocator = Allocator.new(core_count, services, background_guarantee)
  var plain = Plain.new(core_count, services, background_guarantee)
  var queues = List<Queue>(), next_item = 0
  for service, setup in services { queues.grow_by(setup.queues, Queue { service }) }

  // Some histories are calm, and others have no core to spare.
  busy = 1 + rng.below(4)
  releases = rng.below(3)
  demand_lasts = 2 + rng.below(12)
  for _ in 0..looks {
    var waiting = List.filled(service_count, List<Int>())
    for edit queue in queues {
      for _ in 0..rng.below(busy + 1) {
        queue.items.push(next_item)
        queue.counters.added += 1
        next_item += 1
      }

      taken = if rng.below(8) == 0 { queue.items.size } else { min(queue.items.size, rng.below(4)) }
      queue.items.remove_range(0, taken)
      queue.counters.taken += u64(taken)
      waiting[queue.service].extend(queue.items)
    }

    for _ in 0..rng.below(releases + 2) {
      core = rng.below(core_count)
      if plain.owners()[core] != :idle { allocator.release(core, plain.move(core, :idle)) }
    }

    if rng.below(demand_lasts) == 0 {
      plain.demand = rng.below(core_count + 2)
      allocator.set_background_demand(plain.demand)
    }

    before = copy allocator.owners()
    var grants = List<Grant>()
    allocator.look(queues.map(queue => queue.counters), grant => grants.push(grant))
    after = checked_grants(services, plain.floor(), plain.congested(waiting), before, grants)
    expect allocator.owners() == after
    expect not after.has(:idle) or after.count(owner => owner == :background) >= plain.demand
    expect grants == plain.look(waiting)
  }
}

type Few = Int where 1 <= it <= 8

test "small machines keep the rules, and match the plain version" (
  seed: u32,
  cores: Few,
  services: Few,
) {
  run_history(seed, cores, services, 40)
}

test "so do middling ones, which may have more services than cores" (
  seed: u32,
  cores: u8,
  services: u8,
) {
  run_history(seed, 1 + cores % 48, 1 + services % 32, 12)
}

test "so does a large machine" { run_history(each(u32(1), 2, 3), 130, 40, 60) }
