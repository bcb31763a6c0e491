// What's true partway through a look, or a change of terms. In each of these, `start` is the cores
// as that found them.
part of corelend

spec fn Allocator.is_below_limit(self, service: Int) -> Bool {
  0 <= service < @bounds.size == @cores.holdings.size
    and @cores.holdings[service].count < @bounds[service].limit
}

// Whether there's any core that a service may be given.
spec fn Allocator.has_hope(self, service: Int) -> Bool {
  @spare_count() > 0 or @surplus_of(service) < 0 or any donor in 0..@services.size {
    @surplus_of(donor) > 0 and @surplus_of(donor) >= @surplus_of(service) + 2
  }
}

// Whether `find_askers` keeps a service that's congested.
spec fn Allocator.asks(self, service: Int) -> Bool {
  @is_below_limit(service)
    and not @is_held_back(service)
    and (@spare_count() > 0 or (@extras_bound > 0 and @extras_bound >= @surplus_of(service) + 2))
}

spec fn Allocator.asker(self, service: Size) -> Asker {
  surplus = @surplus_of(service).clamp(Int.min_value(), Int.max_value())
  Asker { service, surplus, last_turn: @cores.holdings.get(service)?.last_gain else 0 }
}

// Whether no service is in a line twice, or is behind one with a larger surplus.
spec fn Allocator.is_fair_line(self, line: [Size], start: Cores) -> Bool {
  (every service in line { service < @services.size }) and every j in 0..line.size {
    every i in 0..j {
      line[i] != line[j] and @surplus_in(start, line[i]) <= @surplus_in(start, line[j])
    }
  }
}

// Whether a line is fair, and has only services that started below their limits.
spec fn Allocator.may_serve(self, line: [Size], start: Cores) -> Bool {
  @is_fair_line(line, start) and every service in line {
    (start.holdings.get(service)?.count else 0) < (@bounds.get(service)?.limit else 0)
  }
}

// Whether the askers from `first` on are next. Background work's turn comes after those that are
// below their guarantees, and before the rest.
spec fn Allocator.is_turn_of(self, line: [Size], first: Size, start: Cores) -> Bool {
  first <= line.size
    and @may_serve(line, start)
    and @has_served(line[..first], start)
    and every at in first..line.size {
      if @surplus_in(start, line[at]) < 0 {
        @grants.size == first
      } else {
        @cores.background_count() >= @background_floor()
      }
    }
}

// Whether the grants so far have given just these services a core each, have given background work
// no more than its floor, and have only taken extras.
spec fn Allocator.has_served(self, served: [Size], start: Cores) -> Bool {
  lists_changes(@grants, from: start.owners, to: @cores.owners)
    and @has_chosen_well(start)
    and served.size <= @grants.size
    and (every at, service in served {
      @surplus_in(start, service) >= 0 or @grants[at].to == :service(service)
    })
    and (every grant in @grants {
      if grant.to is :service(service) {
        served.has(service)
      } else {
        @cores.background_count() <= @background_floor()
      }
    })
    and (every grant in @grants {
      grant.from is not :service(donor) or (@surplus_in(start, donor) > 0 and @spare_count() == 0)
    })
    and start.holdings.size == @services.size
    and @cores.background_count() <= max(start.background_count(), @background_floor())
    and @spare_count() <= @spare_in(start)
    and (every service in 0..@services.size {
      (had, has) = (@surplus_in(start, service), @surplus_of(service))
      if served.has(service) { has == had + 1 } else { min(had, 0) <= has <= had }
    })
    and @has_charged_richest(start)
    and @has_floor_of(start)
}

// Whether background work still has the cores that made up its floor, and has had them longest.
spec fn Allocator.has_floor_of(self, start: Cores) -> Bool {
  start.floor_cores(@background_floor()).is_prefix_of(@cores.background)
}

// Whether the askers from `first` up to `done` have been served in order, until no core was spare
// and none of those left was below its guarantee.
spec fn Allocator.has_served_all_it_can(
  self,
  line: [Size],
  first: Size,
  done: Size,
  start: Cores,
  before: Allocator,
) -> Bool {
  first <= done <= line.size
    and done == first + @grants.size - before.grants.size
    and @has_served(line[..done], start)
    and (every at in done..line.size { @surplus_in(start, line[at]) >= 0 })
    and (done == line.size or @spare_count() == 0)
    and @has_kept_floor(before)
    and @is_same_look(before)
}

// A service that has lost a core is still no more than one behind any other, so it can't take one.
// If that was its last, nobody with several cores has an extra one.
spec fn Allocator.has_charged_richest(self, start: Cores) -> Bool {
  every service in 0..@services.size {
    if @surplus_of(service) < @surplus_in(start, service) {
      @spare_count() == 0
        and (@cores.holdings.get(service)?.count != 0 or @has_only_single_extras())
        and every other in 0..@services.size { @surplus_of(other) <= @surplus_of(service) + 1 }
    }
  }
}

spec fn Allocator.is_richest(self, service: Size) -> Bool {
  service < @services.size
    and @surplus_of(service) > 0
    and (@cores.holdings.get(service)?.count != 1 or @has_only_single_extras())
    and every other in 0..@services.size { @surplus_of(other) <= @surplus_of(service) }
}

// Whether one grant has been made and announced.
spec fn Allocator.has_granted(self, grant: Grant, before: Allocator) -> Bool {
  @is_same_look(before)
    and @grants == before.grants + [grant]
    and before.cores.owners.get(grant.core) == grant.from
    and @cores.owners == before.cores.owners.with_item_at(grant.core, grant.to)
}

// Whether a donor has just lost a core to `to`, and has been charged for it.
spec fn Allocator.has_taken_extra_core(self, donor: Size, to: Owner, before: Allocator) -> Bool {
  @grants.last() is some(grant)
    and grant == Grant { core: grant.core, from: :service(donor), to }
    and @has_granted(grant, before)
    and @cores.remembers_services(before.cores)
    and before.cores.background.is_prefix_of(@cores.background)
    and @donors.has_charged(donor, before.donors)
    and @extras_bound == before.extras_bound
}

spec fn Allocator.has_chosen_well(self, start: Cores) -> Bool {
  are_well_chosen(@grants, start, @cores, @services, @background_floor())
}

spec fn Allocator.has_kept_floor(self, before: Allocator) -> Bool {
  min(before.cores.background_count(), @background_floor())
    <= @cores.background_count()
    <= before.cores.background_count()
}

// What the donors' ranking says of a service, given that it isn't told of the askers' gains.
spec fn Allocator.is_ranked_right(self, service: Size, served: [Size], least_extras: Int) -> Bool {
  has = @surplus_of(service)
  if @donors.ranked.get(service) is some(some(donor)) {
    donor.extras <= @extras_bound
      and (donor.extras == has or (served.has(service) and donor.extras < has))
      and donor.guarantee == @services.get(service)?.guarantee
  } else {
    served.has(service) or has < least_extras
  }
}

spec fn Allocator.has_lent_idle_cores(self, before: Allocator, start: Cores) -> Bool {
  lists_changes(@grants, from: start.owners, to: @cores.owners)
    and @has_chosen_well(start)
    and before.grants.is_prefix_of(@grants)
    and (every grant in @grants[before.grants.size..] {
      grant.from == :idle and grant.to == :background
    })
    and before.cores.background.is_prefix_of(@cores.background)
    and @cores.holdings == before.cores.holdings
    and @cores.idle_count + @cores.background_count()
      == before.cores.idle_count + before.cores.background_count()
    and @is_same_look(before)
}

spec fn Allocator.is_same_look(self, before: Allocator) -> Bool {
  identical(@line, before.line)
    and identical(@watch, before.watch)
    and identical(@settling, before.settling)
    and @bounds == before.bounds
    and @services == before.services
    and @background_guarantee == before.background_guarantee
    and @background_demand == before.background_demand
    and @cores.owners.size == before.cores.owners.size
}

spec fn Allocator.is_sound(self) -> Bool {
  @cores.holdings.size == @bounds.size == @donors.ranked.size and every number, bounds in @bounds {
    count = @cores.holdings[number].count
    count <= bounds.limit and count - bounds.guarantee <= @extras_bound
  }
}

// The guarantees fit the cores, so if one isn't met and no core is spare, a service has extras.
proof fn someone_has_extras(allocator: Allocator, service: Size) {
  claim if allocator.spare_count() == 0
      and service < allocator.services.size
      and allocator.surplus_of(service) < 0 {
    any other in 0..allocator.services.size { allocator.surplus_of(other) > 0 }
  }
}

proof fn floor_can_be_met(allocator: Allocator) {
  claim if allocator.cores.idle_count + allocator.cores.background_count()
      < allocator.background_floor() {
    any other in 0..allocator.services.size { allocator.surplus_of(other) > 0 }
  }
}

// Once the floor is marked, `best_spare` chooses as the look's claims say.
proof fn best_spare_suits(cores: Cores, grant: Grant, service: Size, floor: Int) {
  require grant.to == :service(service) and cores.owners.get(grant.core) == grant.from
  require cores.floor_count == min(floor, cores.background.size)
  require not cores.marked_floor().has(grant.core)
  require grant.is_warm == (cores.last_service(grant.core) == service)
  require grant.is_warm or cores.has_none_warm(service)

  claim is_warm_if_it_can_be(grant, cores.owners, cores, floor)
  claim not cores.floor_cores(floor).has(grant.core)
  claim grant.from != :background or cores.background_count() > floor
}

// These two carry `are_well_chosen` through a look, a grant at a time.
proof fn nothing_granted(start: Cores, services: [Service], floor: Int) {
  claim are_well_chosen([], start, start, services, floor)
}

proof fn core_granted(
  grants: [Grant],
  grant: Grant,
  start: Cores,
  before: Cores,
  after: Cores,
  services: [Service],
  floor: Int,
) {
  require are_well_chosen(grants, start, before, services, floor)
  require before.owners.get(grant.core) == grant.from and start.owners.get(grant.core) == grant.from
  require after.owners == before.owners.with_item_at(grant.core, grant.to)
  require after.remembers_services(before)
  require respects_floor(grant, before.owners, start, services, floor)
  require is_warm_if_it_can_be(grant, before.owners, before, floor)
  require grant.to is not :service(_)
    or before.background.size <= floor
    or before.floor_cores(floor) == start.floor_cores(floor)

  claim are_well_chosen(grants + [grant], start, after, services, floor)

  prove after.remembers_services(start)
  prove is_warm_if_it_can_be(grant, before.owners, start, floor)
}

proof fn marking_moves_nothing(before: Allocator, after: Allocator, served: [Size], start: Cores) {
  require before.has_served(served, start) and after.is_same_look(before)
  require after.grants == before.grants and after.cores.has_same_cores(before.cores)

  claim after.has_served(served, start)

  prove every core in 0..after.cores.owners.size {
    after.cores.last_service(core) == before.cores.last_service(core)
  }

  prove after.has_chosen_well(start)
}

// Taking a core from outside the floor, or adding one, leaves the floor's cores at the front.
proof fn floor_stays(floor_cores: [Size], background: [Size], core: Size) {
  require floor_cores.is_prefix_of(background) and not floor_cores.has(core)

  claim floor_cores.is_prefix_of(cores.without_core(background, core))
}

proof fn floor_is_kept(start: Cores, end: Cores, floor: Int) {
  require start.floor_cores(floor).is_prefix_of(end.background)

  claim start.floor_cores(floor).is_prefix_of(end.floor_cores(floor))
  claim every core in start.floor_cores(floor) { end.owners.get(core) == :background }
}

// When no core is spare, none that's warm is passed over, and a core from another service is cold.
proof fn extra_core_is_cold(grant: Grant, cores: Cores, floor: Int) {
  require cores.idle_count == 0 and cores.background_count() <= floor
  require grant.from is :service(_) and grant.from != grant.to and not grant.is_warm
  require cores.owners.get(grant.core) == grant.from

  claim is_warm_if_it_can_be(grant, cores.owners, cores, floor)
}

// An asker that may take a core hasn't lost one at this look, and the donor hasn't gained one.
proof fn richest_may_give(
  allocator: Allocator,
  line: [Size],
  index: Size,
  start: Cores,
  least_extras: Int,
  donor: Donor,
) {
  require index < line.size and allocator.may_serve(line, start)
  require allocator.has_served(line[..index], start)
  require every service in 0..allocator.services.size {
    allocator.is_ranked_right(service, line[..index], least_extras)
  }

  require least_extras <= max(allocator.surplus_in(start, line[index]) + 2, 1)
  require allocator.donors.has_at_top(donor)
  require donor.extras >= max(allocator.surplus_of(line[index]) + 2, 1)

  claim allocator.surplus_of(line[index]) == allocator.surplus_in(start, line[index])
  claim not line[..index].has(donor.service) and not line[..index].has(line[index])
  claim allocator.surplus_of(donor.service) == donor.extras and allocator.is_richest(donor.service)
}

// These two carry `has_served` through a look. They're lemmas so that they're proved once, and not
// again for each callback.
proof fn spare_core_granted(
  before: Allocator,
  after: Allocator,
  grant: Grant,
  line: [Size],
  index: Size,
  start: Cores,
) {
  spec floor = before.background_floor()

  require index < line.size
    and before.may_serve(line, start)
    and before.has_served(line[..index], start)
  require after.has_granted(grant, before) and grant.to == :service(line[index])
  require grant.from == :idle
    or (grant.from == :background and before.cores.background_count() > floor)
  require if before.surplus_in(start, line[index]) < 0 {
    before.grants.size == index
  } else {
    before.cores.background_count() >= floor
  }

  require after.cores.remembers_services(before.cores)
  require is_warm_if_it_can_be(grant, before.cores.owners, before.cores, floor)
  require not before.floor_cores().has(grant.core)
  require after.cores.background == cores.without_core(before.cores.background, grant.core)

  claim after.has_served(line[..index + 1], start)

  prove start.floor_cores(floor).is_prefix_of(before.floor_cores())
  floor_stays(start.floor_cores(floor), before.cores.background, grant.core)
  counts_follow(before, after, grant)
  prove before.spare_count() > 0
  prove every earlier in before.grants { earlier.to != grant.from }
  core_granted(before.grants, grant, start, before.cores, after.cores, before.services, floor)
  prove not line[..index].has(line[index])
  prove every service: Size {
    line[..index + 1].has(service) == (service == line[index] or line[..index].has(service))
  }
}

proof fn extra_core_granted(
  before: Allocator,
  after: Allocator,
  donor: Size,
  to: Owner,
  served: [Size],
  now_served: [Size],
  start: Cores,
) {
  spec floor = before.background_floor()

  require before.has_served(served, start) and before.spare_count() == 0
  require before.is_richest(donor) and not served.has(donor)
  require after.has_taken_extra_core(donor, to, before)
  require if to is :service(asker) {
    now_served == served + [asker]
      and not served.has(asker)
      and before.surplus_in(start, asker)
        == before.surplus_of(asker)
        <= before.surplus_of(donor) - 2
      and if before.surplus_of(asker) < 0 {
        before.grants.size == served.size
      } else {
        before.cores.background_count() >= floor
      }
  } else {
    to == :background and now_served == served and before.cores.background_count() < floor
  }

  claim after.has_served(now_served, start)

  grant = after.grants[before.grants.size]
  counts_follow(before, after, grant)
  prove after.spare_count() == 0
  prove every earlier in before.grants { earlier.to != grant.from }
  prove start.owners[grant.core] == grant.from
  extra_core_is_cold(grant, before.cores, floor)
  core_granted(before.grants, grant, start, before.cores, after.cores, before.services, floor)
  prove every service: Size {
    now_served.has(service) == (to == :service(service) or served.has(service))
  }
}

// Without this, the ranking's invariant needs a long search for each of a host's callbacks.
proof fn donor_charged(
  before: Allocator,
  after: Allocator,
  donor: Size,
  to: Owner,
  served: [Size],
  now_served: [Size],
  least_extras: Int,
) {
  require after.has_taken_extra_core(donor, to, before)
  require to is :service(asker) and asker != donor and now_served == served + [asker]
  require every service in 0..before.services.size {
    before.is_ranked_right(service, served, least_extras)
  }

  claim every service in 0..after.services.size {
    after.is_ranked_right(service, now_served, least_extras)
  }

  counts_follow(before, after, after.grants[before.grants.size])
}

proof fn counts_follow(before: Allocator, after: Allocator, grant: Grant) {
  require after.has_granted(grant, before)

  claim after.cores.idle_count == before.cores.idle_count + gain(grant, :idle)
  claim after.cores.background_count() == before.cores.background_count() + gain(grant, :background)
  claim every service in 0..before.services.size {
    after.surplus_of(service) == before.surplus_of(service) + gain(grant, :service(service))
  }
}

spec fn gain(grant: Grant, owner: Owner) -> Int {
  Int(grant.to == owner) - Int(grant.from == owner)
}

// Whether the services before `done` are within their new limits, and none has lost more than that
// takes.
spec fn Allocator.has_shed(self, bounds: [Bounds], done: Int, before: Allocator) -> Bool {
  lists_losses(@grants, from: before.cores.owners, to: @cores.owners)
    and @cores.remembers_services(before.cores)
    and @cores.background == before.cores.background
    and @is_same_look(before)
    and bounds.size == @cores.holdings.size == before.cores.holdings.size
    and (every service, each in bounds {
      (had, has) = (before.cores.holdings[service].count, @cores.holdings[service].count)
      min(had, each.limit) <= has <= had and (service >= done or has <= each.limit)
    })
    and (identical(@cores, before.cores)
      or any service, each in bounds { before.cores.holdings[service].count > each.limit })
}

proof fn nothing_lost(start: Cores) { claim start.remembers_services(start) }

proof fn core_lost(grants: [Grant], grant: Grant, start: Cores, before: Cores, after: Cores) {
  require lists_losses(grants, from: start.owners, to: before.owners)
  require grant.from is :service(_)
    and grant.to == :idle
    and before.owners.get(grant.core) == grant.from
  require after.owners == before.owners.with_item_at(grant.core, :idle)
  require before.remembers_services(start) and after.remembers_services(before)

  claim lists_losses(grants + [grant], from: start.owners, to: after.owners)
  claim after.remembers_services(start)
}
