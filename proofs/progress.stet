// What's true partway through a look. In each of these, `start` is the cores as the look found
// them, and `before` is the Allocator as a step found it.
//
// The largest are opaque, so that a step only passes them from one lemma to the next. Otherwise a
// host's proof of its own callback takes many times as long.
part of corelend

// Whether a step has kept to moving cores, and to the records of that. A change of terms uses this
// too.
spec fn Allocator.has_only_moved_cores(self, before: Allocator) -> Bool {
  identical(@line, before.line)
    and identical(@watch, before.watch)
    and identical(@settling, before.settling)
    and @bounds == before.bounds
    and @services == before.services
    and @background_guarantee == before.background_guarantee
    and @background_demand == before.background_demand
    and @cores.owners.size == before.cores.owners.size
}

// The line of askers.

spec fn Allocator.is_below_limit(self, service: Int) -> Bool {
  0 <= service < @bounds.size == @cores.holdings.size
    and @cores.holdings[service].count < @bounds[service].limit
}

// Whether a service is congested, and neither its limit nor settling holds it back.
spec fn Allocator.wants_core(self, service: Int, counters: [Counters]) -> Bool {
  @is_congested(service, counters) and @is_below_limit(service) and not @is_held_back(service)
}

// Whether there's any core that a service may be given.
spec fn Allocator.has_hope(self, service: Int) -> Bool {
  @spare_count() > 0 or @surplus_of(service) < 0 or any donor in 0..@services.size {
    @surplus_of(donor) > 0 and @surplus_of(donor) >= @surplus_of(service) + 2
  }
}

// Whether `find_askers` keeps a service that's congested.
spec fn Allocator.asks(self, service: Int) -> Bool {
  @is_below_limit(service)
    and not @is_held_back(service)
    and (@spare_count() > 0 or (@extras_bound > 0 and @extras_bound >= @surplus_of(service) + 2))
}

// A service's entry in the line.
spec fn Allocator.asker(self, service: Size) -> Asker {
  surplus = @surplus_of(service).clamp(Int.min_value(), Int.max_value())
  Asker { service, surplus, last_turn: @cores.holdings.get(service)?.last_gain else 0 }
}

spec fn Allocator.askers_among(self, congested: [Size]) -> [Asker] {
  congested.filter(service => @asks(service)).map(service => @asker(service))
}

// Whether no service is in a line twice, or is behind one with a larger surplus.
spec fn Allocator.is_fair_line(self, line: [Size], start: Cores) -> Bool {
  (every service in line { service < @services.size }) and every j in 0..line.size {
    every i in 0..j {
      line[i] != line[j] and @surplus_in(start, line[i]) <= @surplus_in(start, line[j])
    }
  }
}

// Whether a line is fair, and has only services that started below their limits.
spec fn Allocator.may_serve(self, line: [Size], start: Cores) -> Bool {
  @is_fair_line(line, start) and every service in line {
    (start.holdings.get(service)?.count else 0) < (@bounds.get(service)?.limit else 0)
  }
}

// Whether a line is fair, and has only congested services that may have another core. It has all of
// those that have any hope of one.
spec fn Allocator.is_line_for(self, line: [Size], counters: [Counters]) -> Bool {
  @is_fair_line(line, @cores)
    and (every service in line { @wants_core(service, counters) })
    and every service in 0..@services.size {
      if @wants_core(service, counters) and @has_hope(service) { line.has(service) }
    }
}

// The grants so far.

// All that holds between one grant and the next, once the services in `served` have had their
// turns.
spec fn Allocator.is_partway(self, served: [Size], start: Cores) -> Bool {
  opaque

  start.holdings.size == @services.size
    and @has_granted_well(start)
    and @has_served(served, start)
    and @has_taken_only_extras(start)
    and @has_taken_from_richest(start)
    and @has_taken_only_cores_last(start)
    and @has_minded_floor(start)
}

// Whether the grants list the changes of owner, and each was of a core that could be chosen.
spec fn Allocator.has_granted_well(self, start: Cores) -> Bool {
  opaque

  lists_changes(@grants, from: start.owners, to: @cores.owners)
    and are_well_chosen(@grants, start, @cores, @services, @background_floor())
}

// Whether just these services have gained a core each, and those that were owed one came first.
spec fn Allocator.has_served(self, served: [Size], start: Cores) -> Bool {
  served.size <= @grants.size
    and (every at, service in served {
      @surplus_in(start, service) >= 0 or @grants[at].to == :service(service)
    })
    and (every grant in @grants { grant.to is not :service(service) or served.has(service) })
    and every service in 0..@services.size {
      (had, has) = (@surplus_in(start, service), @surplus_of(service))
      if served.has(service) { has == had + 1 } else { has <= had }
    }
}

// Whether services have lost only extra cores, and only once the spare ones had run out.
spec fn Allocator.has_taken_only_extras(self, start: Cores) -> Bool {
  @spare_count() <= @spare_in(start)
    and (every grant in @grants {
      grant.from is not :service(donor) or (@surplus_in(start, donor) > 0 and @spare_count() == 0)
    })
    and every service in 0..@services.size {
      (had, has) = (@surplus_in(start, service), @surplus_of(service))
      has >= had or (has >= 0 and @spare_count() == 0)
    }
}

// Whether each service that has lost a core is no more than one behind any other, so that it can't
// take one back.
spec fn Allocator.has_taken_from_richest(self, start: Cores) -> Bool {
  every service in 0..@services.size {
    if @surplus_of(service) < @surplus_in(start, service) {
      every other in 0..@services.size { @surplus_of(other) <= @surplus_of(service) + 1 }
    }
  }
}

// Whether nobody with several cores has an extra one, if a service has lost its only core.
spec fn Allocator.has_taken_only_cores_last(self, start: Cores) -> Bool {
  every service in 0..@services.size {
    if @surplus_of(service) < @surplus_in(start, service) {
      @cores.holdings.get(service)?.count != 0 or @has_only_single_extras()
    }
  }
}

// Whether background work still has the cores that made up its floor, as those that it has had
// longest, and has gained none beyond the floor.
spec fn Allocator.has_minded_floor(self, start: Cores) -> Bool {
  start.floor_cores(@background_floor()).is_prefix_of(@cores.background)
    and @cores.background_count() <= max(start.background_count(), @background_floor())
    and every grant in @grants {
      grant.to is :service(_) or @cores.background_count() <= @background_floor()
    }
}

// Where each step starts and ends.

// Whether the askers from `first` on are next. Background work's turn comes after those that are
// below their guarantees, and before the rest.
spec fn Allocator.is_turn_of(self, line: [Size], first: Size, start: Cores) -> Bool {
  first <= line.size
    and @may_serve(line, start)
    and @is_partway(line[..first], start)
    and every at in first..line.size {
      if @surplus_in(start, line[at]) < 0 {
        @grants.size == first
      } else {
        @cores.background_count() >= @background_floor()
      }
    }
}

// Whether the askers before `done` have been served in order, until no core was spare and none of
// those left was below its guarantee.
spec fn Allocator.has_served_line(self, line: [Size], done: Size, start: Cores) -> Bool {
  opaque

  done <= line.size
    and @is_partway(line[..done], start)
    and (every at in done..line.size { @surplus_in(start, line[at]) >= 0 })
    and (done == line.size or @spare_count() == 0)
}

// Whether one step has got that far, from the asker at `first`, with just one grant for each.
spec fn Allocator.has_served_all_it_can(
  self,
  line: [Size],
  first: Size,
  done: Size,
  start: Cores,
  before: Allocator,
) -> Bool {
  first <= done
    and done == first + @grants.size - before.grants.size
    and @has_served_line(line, done, start)
    and @has_kept_floor(before)
    and @has_only_moved_cores(before)
}

// Whether background work has gained no core, and has lost only spare ones.
spec fn Allocator.has_kept_floor(self, before: Allocator) -> Bool {
  min(before.cores.background_count(), @background_floor())
    <= @cores.background_count()
    <= before.cores.background_count()
}

// Whether a step has only given idle cores to background work.
spec fn Allocator.has_lent_idle_cores(self, before: Allocator, start: Cores) -> Bool {
  @has_granted_well(start)
    and before.grants.is_prefix_of(@grants)
    and (every grant in @grants[before.grants.size..] {
      grant.from == :idle and grant.to == :background
    })
    and before.cores.background.is_prefix_of(@cores.background)
    and @cores.holdings == before.cores.holdings
    and @cores.idle_count + @cores.background_count()
      == before.cores.idle_count + before.cores.background_count()
    and @has_only_moved_cores(before)
}

// Whether one grant has been made and announced.
spec fn Allocator.has_granted(self, grant: Grant, before: Allocator) -> Bool {
  @has_only_moved_cores(before)
    and @grants == before.grants + [grant]
    and before.cores.owners.get(grant.core) == grant.from
    and @cores.owners == before.cores.owners.with_item_at(grant.core, grant.to)
}

// Whether a donor has just lost a core to `to`, and has been charged for it.
spec fn Allocator.has_taken_extra_core(self, donor: Size, to: Owner, before: Allocator) -> Bool {
  @grants.last() is some(grant)
    and grant == Grant { core: grant.core, from: :service(donor), to }
    and @has_granted(grant, before)
    and @cores.remembers_services(before.cores)
    and before.cores.background.is_prefix_of(@cores.background)
    and @donors.has_charged(donor, before.donors)
    and @extras_bound == before.extras_bound
}

// The donors.

// Whether a service is one that may be next to lose a core.
spec fn Allocator.is_richest(self, service: Size) -> Bool {
  service < @services.size
    and @surplus_of(service) > 0
    and (@cores.holdings.get(service)?.count != 1 or @has_only_single_extras())
    and every other in 0..@services.size { @surplus_of(other) <= @surplus_of(service) }
}

// What the donors' ranking says of a service, given that it isn't told of the askers' gains.
spec fn Allocator.is_ranked_right(self, service: Size, served: [Size], least_extras: Int) -> Bool {
  has = @surplus_of(service)
  if @donors.ranked.get(service) is some(some(donor)) {
    donor.extras <= @extras_bound
      and (donor.extras == has or (served.has(service) and donor.extras < has))
      and donor.guarantee == @services.get(service)?.guarantee
  } else {
    served.has(service) or has < least_extras
  }
}
