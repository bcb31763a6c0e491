// The lemmas of a look, in the order of the steps that use them. progress.stet has their terms.
// What's proved in a lemma is proved once, where a step that takes a callback is proved again for
// each one.
part of corelend

// Finding the askers.

// The guarantees fit the cores, so if one isn't met and no core is spare, a service has extras.
proof fn someone_has_extras(allocator: Allocator, service: Size) {
  claim if allocator.spare_count() == 0
      and service < allocator.services.size
      and allocator.surplus_of(service) < 0 {
    any other in 0..allocator.services.size { allocator.surplus_of(other) > 0 }
  }
}

// The line has each congested service that asks, just once, and sorting keeps it that way.
proof fn sorted_askers_are_the_line(
  allocator: Allocator,
  congested: [Size],
  askers: [Asker],
  line: Line,
  counters: [Counters],
) {
  require congestion.is_rising(congested)
  require every service in congested { allocator.is_congested(service, counters) }
  require every service in 0..allocator.services.size {
    if allocator.is_congested(service, counters) { congested.has(service) }
  }

  require askers == allocator.askers_among(congested) and line.has_sorted(askers)

  claim askers.size <= line.services.size
    and allocator.is_line_for(line.services[..askers.size], counters)

  prove every service in 0..allocator.services.size {
    if allocator.wants_core(service, counters) and allocator.has_hope(service) {
      allocator.asks(service)
    }
  } by {
    someone_has_extras(allocator, service)
  }

  prove every asker in askers {
    congested.has(asker.service)
      and allocator.asks(asker.service)
      and asker == allocator.asker(asker.service)
  }

  prove every service in congested {
    if allocator.asks(service) { askers.has(allocator.asker(service)) }
  }

  prove askers.all_distinct(asker => asker.service)
  prove line.served.size == askers.size and line.served.all_distinct(asker => asker.service)
  prove every asker in line.served {
    congested.has(asker.service)
      and allocator.asks(asker.service)
      and asker == allocator.asker(asker.service)
  }

  prove every service in congested {
    if allocator.asks(service) { line.served.has(allocator.asker(service)) }
  }

  prove every asker in line.served { line.services[..askers.size].has(asker.service) }
}

// Making any grant.

// `are_well_chosen` holds before the first grant...
proof fn nothing_granted(start: Cores, services: [Service], floor: Int) {
  claim are_well_chosen([], start, start, services, floor)
}

// ...and after each one.
proof fn core_granted(
  grants: [Grant],
  grant: Grant,
  start: Cores,
  before: Cores,
  after: Cores,
  services: [Service],
  floor: Int,
) {
  require are_well_chosen(grants, start, before, services, floor)
  require before.owners.get(grant.core) == grant.from and start.owners.get(grant.core) == grant.from
  require after.owners == before.owners.with_item_at(grant.core, grant.to)
  require after.remembers_services(before)
  require respects_floor(grant, before.owners, start, services, floor)
  require is_warm_if_it_can_be(grant, before.owners, before, floor)
  require grant.to is not :service(_)
    or before.background.size <= floor
    or before.floor_cores(floor) == start.floor_cores(floor)

  claim are_well_chosen(grants + [grant], start, after, services, floor)

  prove after.remembers_services(start)
  prove is_warm_if_it_can_be(grant, before.owners, start, floor)
}

// A grant changes just its two owners' counts.
proof fn counts_follow(before: Allocator, after: Allocator, grant: Grant) {
  require after.has_granted(grant, before)

  claim after.cores.idle_count == before.cores.idle_count + gain(grant, :idle)
  claim after.cores.background_count() == before.cores.background_count() + gain(grant, :background)
  claim every service in 0..before.services.size {
    after.surplus_of(service) == before.surplus_of(service) + gain(grant, :service(service))
  }
}

spec fn gain(grant: Grant, owner: Owner) -> Int {
  Int(grant.to == owner) - Int(grant.from == owner)
}

// The next asker has gained no core at this look, so it's still below its limit.
proof fn next_asker_has_room(allocator: Allocator, line: [Size], index: Size, start: Cores) {
  require index < line.size and allocator.may_serve(line, start)
  require allocator.is_partway(line[..index], start)

  claim not line[..index].has(line[index]) and allocator.is_below_limit(line[index])
  claim allocator.surplus_of(line[index]) <= allocator.surplus_in(start, line[index])
}

// Lending spare cores.

// The floor's marks are no part of what the claims say.
proof fn marking_moves_nothing(before: Allocator, after: Allocator, served: [Size], start: Cores) {
  require before.is_partway(served, start) and after.has_only_moved_cores(before)
  require after.grants == before.grants and after.cores.has_same_cores(before.cores)

  claim after.is_partway(served, start)

  prove every core in 0..after.cores.owners.size {
    after.cores.last_service(core) == before.cores.last_service(core)
  }

  prove are_well_chosen(after.grants, start, after.cores, after.services, after.background_floor())
}

// Once the floor is marked, `best_spare` chooses as the look's claims say.
proof fn best_spare_suits(cores: Cores, grant: Grant, service: Size, floor: Int) {
  require grant.to == :service(service) and cores.owners.get(grant.core) == grant.from
  require cores.floor_count == min(floor, cores.background.size)
  require not cores.marked_floor().has(grant.core)
  require grant.is_warm == (cores.last_service(grant.core) == service)
  require grant.is_warm or cores.has_none_warm(service)

  claim is_warm_if_it_can_be(grant, cores.owners, cores, floor)
  claim not cores.floor_cores(floor).has(grant.core)
  claim grant.from != :background or cores.background_count() > floor
}

// Taking a core from outside the floor, or adding one, leaves the floor's cores at the front.
proof fn floor_stays(floor_cores: [Size], background: [Size], core: Size) {
  require floor_cores.is_prefix_of(background) and not floor_cores.has(core)

  claim floor_cores.is_prefix_of(cores.without_core(background, core))
}

// `is_partway` carries over the grant of a spare core.
proof fn spare_core_granted(
  before: Allocator,
  after: Allocator,
  grant: Grant,
  line: [Size],
  index: Size,
  start: Cores,
) {
  spec floor = before.background_floor()

  require index < line.size
    and before.may_serve(line, start)
    and before.is_partway(line[..index], start)
  require after.has_granted(grant, before) and grant.to == :service(line[index])
  require grant.from == :idle
    or (grant.from == :background and before.cores.background_count() > floor)
  require if before.surplus_in(start, line[index]) < 0 {
    before.grants.size == index
  } else {
    before.cores.background_count() >= floor
  }

  require after.cores.remembers_services(before.cores)
  require is_warm_if_it_can_be(grant, before.cores.owners, before.cores, floor)
  require not before.floor_cores().has(grant.core)
  require after.cores.background == cores.without_core(before.cores.background, grant.core)

  claim after.is_partway(line[..index + 1], start) and after.has_kept_floor(before)
  claim after.spare_count() == before.spare_count() - 1

  prove start.floor_cores(floor).is_prefix_of(before.floor_cores())
  floor_stays(start.floor_cores(floor), before.cores.background, grant.core)
  counts_follow(before, after, grant)
  prove before.spare_count() > 0
  prove every earlier in before.grants { earlier.to != grant.from }
  core_granted(before.grants, grant, start, before.cores, after.cores, before.services, floor)
  prove not line[..index].has(line[index])
  prove every service: Size {
    line[..index + 1].has(service) == (service == line[index] or line[..index].has(service))
  }
}

// Taking extra cores.

// The guarantees fit the cores, so if the pool is smaller than the floor, a service has extras.
proof fn floor_can_be_met(allocator: Allocator) {
  claim if allocator.cores.idle_count + allocator.cores.background_count()
      < allocator.background_floor() {
    any other in 0..allocator.services.size { allocator.surplus_of(other) > 0 }
  }
}

// An asker below its guarantee always has a donor, so the line can stop at any that has none.
proof fn line_may_stop(
  allocator: Allocator,
  line: [Size],
  index: Size,
  start: Cores,
  least_extras: Int,
) {
  require index < line.size and allocator.may_serve(line, start)
  require allocator.is_partway(line[..index], start) and allocator.spare_count() == 0
  require every service in 0..allocator.services.size {
    allocator.is_ranked_right(service, line[..index], least_extras)
  }

  require least_extras <= max(allocator.surplus_in(start, line[index]) + 2, 1)

  claim if allocator.surplus_in(start, line[index]) < 0 {
    allocator.surplus_of(line[index]) < 0
      and any entry in allocator.donors.ranked { entry is some(donor) and donor.extras > 0 }
  } else {
    allocator.has_served_line(line, index, start)
  }
}

// An asker that may take a core hasn't lost one at this look, and the donor hasn't gained one.
proof fn richest_may_give(
  allocator: Allocator,
  line: [Size],
  index: Size,
  start: Cores,
  least_extras: Int,
  donor: Donor,
) {
  require index < line.size and allocator.may_serve(line, start)
  require allocator.is_partway(line[..index], start)
  require every service in 0..allocator.services.size {
    allocator.is_ranked_right(service, line[..index], least_extras)
  }

  require least_extras <= max(allocator.surplus_in(start, line[index]) + 2, 1)
  require allocator.donors.has_at_top(donor)
  require donor.extras >= max(allocator.surplus_of(line[index]) + 2, 1)

  claim allocator.surplus_of(line[index]) == allocator.surplus_in(start, line[index])
  claim not line[..index].has(donor.service) and not line[..index].has(line[index])
  claim allocator.surplus_of(donor.service) == donor.extras and allocator.is_richest(donor.service)
  claim allocator.is_below_limit(line[index]) and donor.extras <= allocator.extras_bound

  next_asker_has_room(allocator, line, index, start)
}

// When no core is spare, none that's warm is passed over, and a core from another service is cold.
proof fn extra_core_is_cold(grant: Grant, cores: Cores, floor: Int) {
  require cores.idle_count == 0 and cores.background_count() <= floor
  require grant.from is :service(_) and grant.from != grant.to and not grant.is_warm
  require cores.owners.get(grant.core) == grant.from

  claim is_warm_if_it_can_be(grant, cores.owners, cores, floor)
}

// `is_partway` carries over the grant of a service's extra core.
proof fn extra_core_granted(
  before: Allocator,
  after: Allocator,
  donor: Donor,
  to: Owner,
  served: [Size],
  now_served: [Size],
  start: Cores,
) {
  spec floor = before.background_floor()

  require before.is_partway(served, start) and before.spare_count() == 0
  require before.is_richest(donor.service) and not served.has(donor.service)
  require after.has_taken_extra_core(donor.service, to, before)
  require if to is :service(asker) {
    now_served == served + [asker]
      and not served.has(asker)
      and before.surplus_in(start, asker)
        == before.surplus_of(asker)
        <= before.surplus_of(donor.service) - 2
      and if before.surplus_of(asker) < 0 {
        before.grants.size == served.size
      } else {
        before.cores.background_count() >= floor
      }
  } else {
    to == :background and now_served == served and before.cores.background_count() < floor
  }

  claim after.is_partway(now_served, start) and after.cores.idle_count == 0
  claim after.cores.background_count() == before.cores.background_count() + Int(to == :background)

  grant = after.grants[before.grants.size]
  counts_follow(before, after, grant)
  prove after.spare_count() == 0
  prove every earlier in before.grants { earlier.to != grant.from }
  prove start.owners[grant.core] == grant.from
  extra_core_is_cold(grant, before.cores, floor)
  core_granted(before.grants, grant, start, before.cores, after.cores, before.services, floor)
  prove every service: Size {
    now_served.has(service) == (to == :service(service) or served.has(service))
  }
}

// The ranking stays right when an asker takes a core.
proof fn donor_charged(
  before: Allocator,
  after: Allocator,
  donor: Size,
  asker: Size,
  served: [Size],
  now_served: [Size],
  least_extras: Int,
) {
  require after.has_taken_extra_core(donor, :service(asker), before)
  require asker != donor and now_served == served + [asker]
  require every service in 0..before.services.size {
    before.is_ranked_right(service, served, least_extras)
  }

  claim every service in 0..after.services.size {
    after.is_ranked_right(service, now_served, least_extras)
  }
}

// Lending idle cores to background work.

// `has_granted_well` carries over the grant of an idle core.
proof fn idle_core_granted(before: Allocator, after: Allocator, grant: Grant, start: Cores) {
  require before.has_granted_well(start) and after.has_granted(grant, before)
  require grant == Grant { core: grant.core, from: :idle, to: :background }
  require after.cores.remembers_services(before.cores)

  claim after.has_granted_well(start)

  floor = before.background_floor()
  core_granted(before.grants, grant, start, before.cores, after.cores, before.services, floor)
}

// `is_partway` carries over those grants, if they go no further than the floor.
proof fn idle_cores_fill_floor(before: Allocator, after: Allocator, served: [Size], start: Cores) {
  require before.is_partway(served, start) and after.has_lent_idle_cores(before, start)
  require after.cores.background_count() <= after.background_floor()

  claim after.is_partway(served, start)
}

// Ending the look. In these, `midway` is the Allocator once the line has been served.

// Each congested service that's owed a core has gained one. So has each that may have one, if any
// is still spare. No other service has gained any.
proof fn nobody_is_passed_over(
  before: Allocator,
  midway: Allocator,
  line: [Size],
  done: Size,
  counters: [Counters],
) {
  require before.is_line_for(line, counters) and midway.has_served_line(line, done, before.cores)
  require midway.services == before.services
    and midway.background_floor() == before.background_floor()

  claim every number in 0..before.services.size {
    if before.is_congested(number, counters) and before.surplus_of(number) < 0 {
      line[..done].has(number)
    }
  }

  claim every number, service in before.services {
    spec had = before.cores.holdings[number].count
    spec has = midway.cores.holdings[number].count
    if not before.is_congested(number, counters) {
      has <= had
    } else if had < service.guarantee
        or (midway.spare_count() > 0
          and service.can_use(had + 1)
          and not before.is_held_back(number)) {
      has == had + 1
    } else {
      has <= had + 1
    }
  }

  prove every at, number in line {
    if before.surplus_of(number) < 0 or midway.spare_count() > 0 { at < done }
  }

  prove every number in 0..before.services.size {
    if before.wants_core(number, counters)
        and (before.surplus_of(number) < 0 or midway.spare_count() > 0) {
      line[..done].has(number)
    }
  }
}

// Each service that was owed a core has the grant at its place in the line, and so has each before
// it.
proof fn guarantees_come_first(
  before: Allocator,
  midway: Allocator,
  line: [Size],
  done: Size,
  grants: [Grant],
) {
  require before.is_fair_line(line, before.cores)
    and midway.has_served_line(line, done, before.cores)
  require midway.services == before.services and midway.grants.is_prefix_of(grants)

  claim every at, number in line[..done] {
    if before.surplus_of(number) < 0 {
      at < grants.size and grants[at].to == :service(number) and every earlier in grants[..at] {
        earlier.to is :service(other) and before.surplus_of(other) < 0
      }
    }
  }

  prove every at, number in line[..done] {
    before.surplus_of(number) >= 0 or grants[at].to == :service(number)
  }
}

// The floor's cores are still at the front of background work's, so they're still the floor's.
proof fn floor_is_kept(start: Cores, end: Cores, floor: Int) {
  require start.floor_cores(floor).is_prefix_of(end.background)

  claim start.floor_cores(floor).is_prefix_of(end.floor_cores(floor))
  claim every core in start.floor_cores(floor) { end.owners.get(core) == :background }
}
