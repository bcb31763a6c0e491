// The words that the Allocator's claims are written in. None of this runs. Where the code works out
// the same thing, it has a function of its own, so that one slip can't change both.
part of corelend

// The terms.

pub spec fn can_be_kept(services: [Service], core_count: Int) -> Bool {
  services.sum(service => service.guarantee) <= core_count
    and services.all(service => service.limit is not some(limit) or limit >= service.guarantee)
}

pub spec fn have_same_shape(a: [Service], b: [Service]) -> Bool {
  a.size == b.size and every number, service in a { service.queues == b[number].queues }
}

pub spec fn Allocator.has_terms(self, terms: Terms) -> Bool {
  @services == terms.services and @background_guarantee == terms.background_guarantee
}

// The services.

// Whether a look at these counters would find an item lingering in one of a service's queues.
pub spec fn Allocator.is_congested(self, service: Int, counters: [Counters]) -> Bool {
  @watch.finds_congested(service, counters)
}

// A service's cores, less its guarantee.
pub spec fn Allocator.surplus_of(self, service: Int) -> Int { @surplus_in(@cores, service) }

spec fn Allocator.surplus_in(self, cores: Cores, service: Int) -> Int {
  (cores.holdings.get(service)?.count else 0) - (@services.get(service)?.guarantee else 0)
}

// Whether every service that has an extra core has just that one.
pub spec fn Allocator.has_only_single_extras(self) -> Bool {
  every service, holding in @cores.holdings { holding.count <= 1 or @surplus_of(service) <= 0 }
}

// Whether no service has more cores than its limit, or more extra ones than `extras_bound`. This is
// one of the Allocator's claims. Those aren't known inside a loop that moves cores, so it has a
// name for such a loop to keep as an invariant.
spec fn Allocator.is_within_bounds(self) -> Bool {
  @cores.holdings.size == @bounds.size == @donors.ranked.size and every number, bounds in @bounds {
    count = @cores.holdings[number].count
    count <= bounds.limit and count - bounds.guarantee <= @extras_bound
  }
}

pub spec fn Allocator.settling_looks(self) -> Int { @settling.looks }

// How many more looks a service is settling for.
pub spec fn Allocator.looks_to_settle(self, service: Int) -> Int { @settling.looks_left(service) }

// Whether a service is settling, and another core would be an extra one.
pub spec fn Allocator.is_held_back(self, service: Int) -> Bool {
  @looks_to_settle(service) > 0 and @surplus_of(service) >= 0
}

// The floor, and the spare cores.

pub spec fn Allocator.background_floor(self) -> Int {
  min(@background_guarantee, @background_demand)
}

// The cores that make up the floor, from the one that background work has had longest.
pub spec fn Allocator.floor_cores(self) -> [Size] { @cores.floor_cores(@background_floor()) }

// How many cores are spare: the idle ones, and those that background work has outside its floor.
pub spec fn Allocator.spare_count(self) -> Int { @spare_in(@cores) }

spec fn Allocator.spare_in(self, cores: Cores) -> Int {
  cores.idle_count + max(cores.background_count() - @background_floor(), 0)
}

// The grants.

// Whether there's one grant for each core whose owner has changed, and there are no others.
pub spec fn lists_moves(grants: [Grant], from: [Owner], to: [Owner]) -> Bool {
  from.size == to.size
    and (every grant in grants {
      grant.core < to.size
        and from[grant.core] == grant.from
        and to[grant.core] == grant.to
        and grant.from != grant.to
    })
    and (every core in 0..to.size {
      from[core] == to[core] or any grant in grants { grant.core == core }
    })
    and every j in 0..grants.size {
      every i in 0..j { grants[i].core != grants[j].core }
    }
}

// A look makes no core idle.
pub spec fn lists_changes(grants: [Grant], from: [Owner], to: [Owner]) -> Bool {
  lists_moves(grants, from, to) and every grant in grants { grant.to != :idle }
}

// A change of terms only makes services' cores idle.
pub spec fn lists_losses(grants: [Grant], from: [Owner], to: [Owner]) -> Bool {
  lists_moves(grants, from, to)
    and every grant in grants { grant.from is :service(_) and grant.to == :idle }
}

// Judges each grant by the owners that the grants before it have left.
spec fn are_well_chosen(
  grants: [Grant],
  from: Cores,
  to: Cores,
  services: [Service],
  floor: Int,
) -> Bool {
  opaque

  to.remembers_services(from)
    and to.owners == owners_after(grants, from.owners)
    and every at, grant in grants {
      owners = owners_after(grants[..at], from.owners)
      respects_floor(grant, owners, from, services, floor)
        and is_warm_if_it_can_be(grant, owners, from, floor)
    }
}

// Background work only loses a core above its floor, and has all of that before anyone gets an
// extra.
spec fn respects_floor(
  grant: Grant,
  owners: [Owner],
  start: Cores,
  services: [Service],
  floor: Int,
) -> Bool {
  background = owners.count(owner => owner == :background)
  is_extra = grant.to is :service(service)
    and (start.holdings.get(service)?.count else 0) >= (services.get(service)?.guarantee else 0)

  (grant.from != :background or background > floor) and (not is_extra or background >= floor)
}

// A service only gets a cold core if no warm one is spare, and its grant says which kind it got.
spec fn is_warm_if_it_can_be(grant: Grant, owners: [Owner], start: Cores, floor: Int) -> Bool {
  opaque

  :service(service) = grant.to else return not grant.is_warm
  is_above_floor = owners.count(owner => owner == :background) > floor
  grant.is_warm == (start.last_service(grant.core) == service)
    and (grant.is_warm or every core, owner in owners {
      if owner == :idle
          or (owner == :background and is_above_floor and not start.floor_has(core, floor)) {
        start.last_service(core) != service
      }
    })
}

spec fn owners_after(grants: [Grant], from: [Owner]) -> [Owner] {
  last = grants.last() else return from
  owners = owners_after(grants[..grants.size - 1], from)
  if last.core < owners.size { owners.with_item_at(last.core, last.to) } else { owners }
}
