// What's true partway through a look. In each of these, `start` is the cores as the look found
// them.
part of corelend

spec fn Allocator.is_below_limit(self, service: Int) -> Bool {
  0 <= service < @bounds.size == @cores.holdings.size
    and @cores.holdings[service].count < @bounds[service].limit
}

// Whether there's any core that a service may be given.
spec fn Allocator.has_hope(self, service: Int) -> Bool {
  @cores.spare_count > 0 or @surplus_of(service) < 0 or any donor in 0..@services.size {
    @surplus_of(donor) > 0 and @surplus_of(donor) >= @surplus_of(service) + 2
  }
}

// Whether `find_askers` keeps a service that's congested.
spec fn Allocator.asks(self, service: Int) -> Bool {
  @is_below_limit(service)
    and (@cores.spare_count > 0
      or (@extras_bound > 0 and @extras_bound >= @surplus_of(service) + 2))
}

spec fn Allocator.asker(self, service: Size) -> Asker {
  surplus = @surplus_of(service).clamp(Int.min_value(), Int.max_value())
  Asker { service, surplus, last_turn: @cores.holdings.get(service)?.last_gain else 0 }
}

// Whether no service is in a line twice, or is behind one with a larger surplus.
spec fn Allocator.is_fair_line(self, line: [Size], start: Cores) -> Bool {
  (every service in line { service < @services.size }) and every j in 0..line.size {
    every i in 0..j {
      line[i] != line[j] and @surplus_in(start, line[i]) <= @surplus_in(start, line[j])
    }
  }
}

// Whether the grants so far have given just these services a core each, and have only taken extras.
spec fn Allocator.has_served(self, served: [Size], start: Cores) -> Bool {
  lists_changes(@grants, from: start.owners, to: @cores.owners)
    and prefers_warm(@grants, from: start, to: @cores)
    and @grants.size == served.size
    and (every at, grant in @grants { grant.to == :service(served[at]) })
    and (every grant in @grants {
      grant.from is not :service(donor)
        or (@surplus_in(start, donor) > 0 and @cores.spare_count == 0)
    })
    and start.holdings.size == @services.size
    and @cores.spare_count - @cores.idle_count <= start.spare_count - start.idle_count
    and every service in 0..@services.size {
      (had, has) = (@surplus_in(start, service), @surplus_of(service))
      if served.has(service) { has == had + 1 } else { min(had, 0) <= has <= had }
    }
}

spec fn Allocator.has_taken_none(self, served: [Size], start: Cores) -> Bool {
  every service in 0..@services.size {
    served.has(service) or @surplus_of(service) == @surplus_in(start, service)
  }
}

// What the donors' ranking says of a service, given that it isn't told of the askers' gains.
spec fn Allocator.is_ranked_right(
  self,
  service: Size,
  served: [Size],
  start: Cores,
  least_extras: Int,
) -> Bool {
  (had, has) = (@surplus_in(start, service), @surplus_of(service))
  if @donors.extras.get(service) is some(some(extras)) {
    extras <= @extras_bound
      and (extras == has or (served.has(service) and extras < has))
      // One that has lost a core is still no more than one behind the richest.
      and (has >= had
        or every other in @donors.extras { other is not some(more) or more <= has + 1 })
  } else {
    has >= had and (served.has(service) or has < least_extras)
  }
}

spec fn Allocator.has_lent_idle_cores(self, before: Allocator, start: Cores) -> Bool {
  lists_changes(@grants, from: start.owners, to: @cores.owners)
    and prefers_warm(@grants, from: start, to: @cores)
    and before.grants.is_prefix_of(@grants)
    and (every grant in @grants[before.grants.size..] {
      grant.from == :idle and grant.to == :background
    })
    and @cores.holdings == before.cores.holdings
    and @cores.spare_count == before.cores.spare_count
    and @is_same_look(before)
}

spec fn Allocator.is_same_look(self, before: Allocator) -> Bool {
  identical(@line, before.line)
    and identical(@watch, before.watch)
    and @bounds == before.bounds
    and @services == before.services
    and @background_demand == before.background_demand
    and @cores.owners.size == before.cores.owners.size
}

spec fn Allocator.is_sound(self) -> Bool {
  @cores.holdings.size == @bounds.size == @donors.extras.size and every number, bounds in @bounds {
    count = @cores.holdings[number].count
    count <= bounds.limit and count - bounds.guarantee <= @extras_bound
  }
}

// The guarantees fit the cores, so if one isn't met and no core is spare, a service has extras.
proof fn someone_has_extras(allocator: Allocator, service: Size) {
  claim if allocator.cores.spare_count == 0
      and service < allocator.services.size
      and allocator.surplus_of(service) < 0 {
    any other in 0..allocator.services.size { allocator.surplus_of(other) > 0 }
  }
}

// These three carry `prefers_warm` through a look, a grant at a time.
proof fn nothing_granted(start: Cores) { claim prefers_warm([], from: start, to: start) }

proof fn spare_core_granted(
  grants: [Grant],
  grant: Grant,
  start: Cores,
  before: Cores,
  after: Cores,
) {
  require prefers_warm(grants, from: start, to: before)
  require before.owners.get(grant.core) is some(owner) and owner is not :service(_)
  require after.owners == before.owners.with_item_at(grant.core, grant.to)
  require after.remembers_services(before) and is_warm_if_it_can_be(grant, before, before)

  claim prefers_warm(grants + [grant], from: start, to: after)
}

proof fn extra_core_granted(
  grants: [Grant],
  grant: Grant,
  start: Cores,
  before: Cores,
  freed: Cores,
  after: Cores,
) {
  require prefers_warm(grants, from: start, to: before) and after.spare_count == 0
  require grant.from is :service(_) and grant.to is :service(_) and grant.from != grant.to
  require start.owners.get(grant.core) == grant.from and not grant.is_warm
  require grant.core < before.owners.size
  require freed.owners == before.owners.with_item_at(grant.core, :idle)
  require after.owners == freed.owners.with_item_at(grant.core, grant.to)
  require freed.remembers_services(before) and after.remembers_services(freed)

  claim prefers_warm(grants + [grant], from: start, to: after)

  prove every owner in after.owners { owner != :idle }
  prove every owner in after.owners { owner != :background }
}
