// A core allocator. At each look it finds the services whose work is lingering in a queue, lends
// each of them one more core, and gives the cores that are left idle to background work. That may
// have a guarantee too. Its floor is as much of the guarantee as it can use, and is never lent out.
//
// It only decides. The caller reads the queues' counters, calls `look` every few microseconds and
// carries out the grants.

pub module

import ./congestion { Watch }
import ./cores { Cores }
import ./donors { Donor, Donors }
import ./fairness { Asker, Line }
import ./settling { Settling }

part proofs/corelend

pub type Counters = congestion.Counters
pub type Owner = cores.Owner

// Services, queues and cores are each numbered from 0. The first service's queues come first.
pub data Service {
  guarantee: Size = 0,  // The cores that it can always get. It doesn't hold them while it's quiet.
  queues: Size = 1,
  limit: Size? = none,  // The most cores that it can use.
}

// What the services and background work are promised, and how much each service may have.
pub data Terms { services: List<Service>, background_guarantee: Size = 0 }

// A core that changed hands. Whatever `from` was running on it has to be interrupted.
pub data Grant {
  core: Size,
  from: Owner,
  to: Owner,
  is_warm: Bool = false,  // Whether the core goes back to the last service that owned it.
}

pub type InvalidSetup = guarantees_exceed_cores | limit_below_guarantee(Size)

InvalidSetup is Shown {
  fn text(self) -> Text {
    match self {
      :guarantees_exceed_cores => "the guarantees add up to more cores than there are"
      :limit_below_guarantee(service) => "service {service}'s limit is below its guarantee"
    }
  }
}

// New terms that are for another machine. These aren't cases of InvalidSetup, since setup can't
// fail with them, and callers' matches on that would have to name them.
pub type WrongShape = service_count | queue_count(Size)

WrongShape is Shown {
  fn text(self) -> Text {
    match self {
      :service_count => "the number of services can't change"
      :queue_count(service) => "service {service}'s number of queues can't change"
    }
  }
}

pub data NotOwner { core: Size }

NotOwner is Shown {
  fn text(self) -> Text { "core {@core} was released by someone who doesn't own it" }
}

// A service's setup, as a look reads it.
type Bounds { guarantee: Size, limit: Size }

pub type Allocator {
  pub readonly services: List<Service>,
  bounds: List<Bounds>,
  cores: Cores,
  internal readonly watch: Watch,
  background_guarantee: Size,
  background_demand: Size,
  extras_bound: Int = 0,
  line: Line,
  donors: Donors,
  settling: Settling,

  // For claims: what the latest look or change passed to its callback, in order, as proved.stet
  // shows.
  pub readonly grants: ProofOnly<List<Grant>> = proof_only([]),
}
  claim @cores.holdings.size == @bounds.size == @donors.extras.size == @services.size
  claim @settling.ends.size == @services.size
  claim @services.sum(service => service.guarantee) + @background_guarantee <= @cores.owners.size
  claim @watch.services == congestion.services_of_queues(@services.map(service => service.queues))
  claim every number, service in @services {
    Bounds { guarantee, limit } = @bounds[number]
    guarantee == service.guarantee
      and guarantee <= limit
      and limit == (service.limit else @cores.owners.size)
  }

  // No service has more cores than its limit, or more extra ones than `extras_bound`.
  claim every number, bounds in @bounds {
    count = @cores.holdings[number].count
    count <= bounds.limit and count - bounds.guarantee <= @extras_bound
  }
  claim every method {
    @services.size == old @services.size and @cores.owners.size == old @cores.owners.size
  }
  claim every method { @settling_looks() == (old self).settling_looks() }
  claim every method except [set_terms] {
    @services == old @services and @background_guarantee == old @background_guarantee
  }

// All of the cores start idle, and background work wants as many as it can get. A service that's
// lent a core settles for the next `settling_looks` looks, and is lent no extra core at them.
pub fn Allocator.new(
  core_count: Size,
  services: [Service],
  background_guarantee: Size = 0,
  settling_looks: Size = 0,
) -> Allocator fails InvalidSetup {
  // Every promise that's accepted can be kept, and all at once.
  claim succeeds == can_be_kept(services, core_count - background_guarantee)

  claim if succeeds {
    result.services == services
      and result.owners().size == core_count
      and result.background_guarantee == background_guarantee
      and result.background_demand == core_count
      and result.settling_looks() == settling_looks
      and (every service in 0..services.size { result.looks_to_settle(service) == 0 })
      and (every owner in result.owners() { owner == :idle })
      and (every core in 0..core_count { result.cores.last_service(core) is none })
      and every added in result.watch.added_at_last_look { added == 0 }
  }

  check_promises(core_count, services, background_guarantee)
  Allocator {
    services,
    bounds: services.map(service => service.bounds(core_count)),
    cores: Cores.new(core_count, services.size),
    watch: Watch.new(services.map(service => service.queues)),
    background_guarantee,
    background_demand: core_count,
    line: Line.new(services.size),
    donors: Donors.new(services.size),
    settling: Settling.new(settling_looks, services.size),
  }
}

fn check_promises(core_count: Size, services: [Service], background_guarantee: Size)
    fails InvalidSetup {
  claim succeeds == can_be_kept(services, core_count - background_guarantee)

  var unpromised = core_count
  for index, service in services {
    if not service.can_use(service.guarantee) { fail :limit_below_guarantee(index) }
    if service.guarantee > unpromised { fail :guarantees_exceed_cores }
    unpromised -= service.guarantee
  }

  if background_guarantee > unpromised { fail :guarantees_exceed_cores }
}

// Returns the terms in force.
pub fn Allocator.terms(self) -> Terms {
  claim @has_terms(result)

  Terms { services: @services, background_guarantee: @background_guarantee }
}

// Replaces the terms, between looks. A service above its new limit loses its newest cores at once,
// and `on_grant` is told of each as it becomes idle. All else waits for the next look.
pub fn Allocator.set_terms(edit self, terms: Terms, on_grant: fn(Grant))
    fails InvalidSetup | WrongShape {
  spec before = old self
  spec is_valid = can_be_kept(terms.services, before.owners().size - terms.background_guarantee)

  // The change is made whole or not at all.
  claim succeeds == (is_valid and have_same_shape(terms.services, before.services))
  claim if not is_valid { fails InvalidSetup }
  claim if succeeds { @has_terms(terms) } else { identical(self, before) }

  // Each service loses just its cores above its new limit, and the grants are exactly those.
  claim if succeeds { lists_losses(@grants, from: before.owners(), to: @owners()) }
  claim if succeeds {
    every number, service in @services {
      spec had = before.cores.holdings[number].count
      @cores.holdings[number].count == min(had, service.limit else had)
    }
  }

  // All else carries over, and the same terms again touch no core.
  claim if succeeds { @cores.remembers_services(before.cores) }
  claim identical(@watch, before.watch) and @background_demand == before.background_demand
  claim identical(@settling, before.settling) and @cores.background == before.cores.background
  claim if before.has_terms(terms) { succeeds and identical(@cores, before.cores) }

  core_count = @cores.owners.size
  check_promises(core_count, terms.services, terms.background_guarantee)
  check_shape(terms.services, @services)

  prove terms.services.map(service => service.queues) == @services.map(service => service.queues)
  bounds = terms.services.map(service => service.bounds(core_count))
  @shed_cores(bounds, on_grant)
  (@services, @bounds, @background_guarantee) = (terms.services, bounds, terms.background_guarantee)
  @extras_bound = core_count  // A lower guarantee makes more of a service's cores extra.
}

fn check_shape(services: [Service], current: [Service]) fails WrongShape {
  claim succeeds == have_same_shape(services, current)

  if services.size != current.size { fail :service_count }
  for number, service in services {
    if service.queues != current[number].queues { fail :queue_count(number) }
  }
}

// Brings each service down to its limit in `bounds`.
fn Allocator.shed_cores(edit self, bounds: [Bounds], on_grant: fn(Grant)) {
  proved require bounds.size == @services.size

  claim @has_shed(bounds, bounds.size, old self)

  @grants = proof_only([])
  proof nothing_lost(@cores)
  for service, each in bounds {
    invariant @has_shed(bounds, service, old self) and @is_sound()

    while @cores.holdings[service].count > each.limit {
      invariant @has_shed(bounds, service, old self) and @is_sound()

      grant = Grant { core: @cores.newest(service), from: :service(service), to: :idle }
      spec before = @cores
      @cores.free(grant.core)
      proof core_lost(@grants, grant, old @cores, before, @cores)
      announce(grant, on_grant, edit @grants)
    }
  }
}

// Returns the owner of each core.
pub fn Allocator.owners(self) -> [Owner] { @cores.owners }

// Returns how many cores an owner has.
pub fn Allocator.count(self, owner: Owner) -> Size {
  require if owner is :service(service) { service < @services.size }

  claim result == @owners().count(each => each == owner)

  @cores.count(owner)
}

// Says how many cores background work can use in all. Lowering it takes none away.
pub fn Allocator.set_background_demand(edit self, core_count: Size) {
  claim identical(self, Allocator { ..old self, background_demand: core_count })

  @background_demand = core_count
}

// Gives up a core that has nothing to do. Naming the owner keeps a release that crossed with a
// grant from freeing a core that's now someone else's. But the core may be that owner's again, so
// the caller has to check that it has no request on it.
pub inline fn Allocator.release(edit self, core: Size, owner: Owner) fails NotOwner {
  claim succeeds == (owner != :idle and (old self).owners().get(core) == owner)
  claim if succeeds { @owners() == (old self).owners().with_item_at(core, :idle) }
  claim if succeeds { @cores.remembers_services(old @cores) } else { identical(self, old self) }
  claim identical(@watch, old @watch) and @background_demand == old @background_demand
  claim identical(@settling, old @settling)
  claim if succeeds {
    @cores.background == cores.without_core(old @cores.background, core)
  }

  claim every service in 0..@services.size {
    @surplus_of(service) <= (old self).surplus_of(service)
  }

  is_owner = core < @owners().size and match owner {
    :service(service) => @owners()[core] is :service(holder) and holder == service
    :background => @owners()[core] is :background
    :idle => false
  }

  if not is_owner { fail NotOwner { core } }
  @cores.free(core)
}

// Takes one look, given the counters of every queue. It calls `on_grant` as soon as it has made
// each grant, so that the first needn't wait for the last.
pub fn Allocator.look(edit self, counters: [Counters], on_grant: fn(Grant)) {
  spec before = old self

  // The grants are exactly the changes of owner.
  claim lists_changes(@grants, from: before.owners(), to: @owners())

  // A congested service below its guarantee gets a core, before anyone receives an extra one.
  claim every number in 0..@services.size {
    if before.is_congested(number, counters) and before.surplus_of(number) < 0 {
      any at, grant in @grants {
        grant.to == :service(number) and every earlier in @grants[..at] {
          earlier.to is :service(other) and before.surplus_of(other) < 0
        }
      }
    }
  }

  // Only a congested service is lent a core, and only one that has extras loses one.
  claim every grant in @grants {
    (grant.to is not :service(asker) or before.is_congested(asker, counters))
      and (grant.from is not :service(donor) or before.surplus_of(donor) > 0)
  }

  // No service loses a core while another is spare.
  claim every grant in @grants { grant.from is not :service(_) or @spare_count() == 0 }

  // Background work ends with its floor. Each grant respects that, and is of a warm core if it can
  // be.
  claim @count(:background) >= @background_floor()
  claim are_well_chosen(@grants, before.cores, @cores, @services, @background_floor())

  // Background work keeps the same cores for its floor, and any that it gains come after those.
  claim before.floor_cores().is_prefix_of(@floor_cores())
  claim every core in before.floor_cores() { @owners().get(core) == :background }

  // No service is left without a core while one with several has an extra one.
  claim every grant in @grants {
    if grant.from is :service(donor) and @cores.holdings.get(donor)?.count == 0 {
      @has_only_single_extras()
    }
  }

  // Only a congested service gains a core, and one that's below its guarantee always does.
  claim every number, service in @services {
    spec had = (old self).count(:service(number))
    spec has = @count(:service(number))
    if before.is_congested(number, counters) {
      has <= had + 1 and (had >= service.guarantee or has == had + 1)
    } else {
      has <= had
    }
  }

  // Nobody loses a guaranteed core.
  claim every number, service in @services {
    @count(:service(number)) >= min((old self).count(:service(number)), service.guarantee)
  }

  // A settling service is lent no extra core.
  claim every grant in @grants {
    grant.to is not :service(asker) or not before.is_held_back(asker)
  }

  // A service that gains a core starts to settle, and the look counts for each of the others.
  claim every number in 0..@services.size {
    @looks_to_settle(number)
      == if @surplus_of(number) > before.surplus_of(number) {
        @settling_looks()
      } else {
        max(before.looks_to_settle(number) - 1, 0)
      }
  }

  claim every grant in @grants {
    grant.to is not :service(asker) or @looks_to_settle(asker) == @settling_looks()
  }

  // With no settling time, nobody is held back.
  claim every number in 0..@services.size {
    @settling_looks() > 0 or not before.is_held_back(number)
  }

  // No core is left spare that a congested service could use, unless settling holds it back.
  claim every number, service in @services {
    spec had = (old self).count(:service(number))
    if before.is_congested(number, counters)
        and service.can_use(had + 1)
        and not before.is_held_back(number) {
      @count(:service(number)) == had + 1 or @spare_count() == 0
    }
  }

  // No core is left idle that background work could use, and it's given none that it can't.
  claim @count(:idle) == 0 or @count(:background) >= @background_demand
  claim @count(:background) <= max((old self).count(:background), @background_demand)

  claim @background_demand == old @background_demand

  // The next look will compare with these counters.
  claim congestion.remembers(@watch.added_at_last_look, counters)

  count = @find_askers(counters)
  spec line = @line.services[..count]
  spec start = @cores
  @grants = proof_only([])
  proof nothing_granted(start, @services, @background_floor())

  // No asker can take background work below its floor, so it only needs a turn if it starts short.
  is_short = @cores.background_count < @floor()
  first = if is_short { @meet_guarantees(count, on_grant, proof_only(start)) } else { 0 }
  done = @serve(first, count, on_grant, proof_only(start))

  // The front of the line has been served, as far as the last one that was owed a core at least.
  spec served = line[..done]
  prove @has_served(served, start)
  prove served.size == done and (done == count or @spare_count() == 0)
  prove every at in done..count { @surplus_in(start, line[at]) >= 0 }
  prove every at, number in line {
    if before.surplus_of(number) < 0 or @spare_count() > 0 { at < served.size }
  }

  prove every number in 0..@services.size {
    if before.is_congested(number, counters) and before.surplus_of(number) < 0 {
      served.has(number)
    }
  }

  prove @spare_count() == 0 or (before.spare_count() > 0 and served == line)
  prove every number, service in @services {
    if @spare_count() > 0 and service.can_use(start.holdings[number].count + 1) {
      before.is_below_limit(number)
        and (served.has(number)
          or not before.is_congested(number, counters)
          or before.is_held_back(number))
    }
  }

  @lend_idle_cores(@background_demand, on_grant, proof_only(start))
  prove every at, number in served {
    before.surplus_of(number) >= 0 or @grants[at].to == :service(number)
  }

  prove every at, number in served {
    if before.surplus_of(number) < 0 {
      every earlier in @grants[..at] {
        earlier.to is :service(other) and before.surplus_of(other) < 0
      }
    }
  }

  proof floor_is_kept(start, @cores, @background_floor())
  @settling.count_look(lent: @line.services[..done])
}

// Puts the congested services that may have another core in `line`, in the order that they're to
// be served, and returns how many there are. It leaves out those that have no hope of one, so that
// an overloaded machine doesn't sort them all at every look.
fn Allocator.find_askers(edit self, counters: [Counters]) -> Size {
  claim result <= @line.services.size and @is_fair_line(@line.services[..result], @cores)
  claim every service in @line.services[..result] {
    (old self).is_congested(service, counters)
      and @is_below_limit(service)
      and not @is_held_back(service)
  }

  claim every service in 0..@services.size {
    if (old self).is_congested(service, counters)
        and @is_below_limit(service)
        and not @is_held_back(service)
        and @has_hope(service) {
      @line.services[..result].has(service)
    }
  }

  claim identical(self, Allocator { ..old self, watch: @watch, line: @line })
  claim congestion.remembers(@watch.added_at_last_look, counters)

  prove every service in 0..@services.size {
    if @has_hope(service) and @is_below_limit(service) and not @is_held_back(service) {
      @asks(service)
    }
  } by {
    someone_has_extras(self, service)
  }

  has_spare_core = @count_spare_cores() > 0
  var count = 0
  @watch.look(counters, service => {
    invariant 0 <= count <= @line.askers.size
    invariant @line.askers[..count]
      == @watch.reported.filter(each => (old self).asks(each)).map(each => (old self).asker(each))

    spec found = @line.askers[..count]
    (holding, bounds) = (@cores.holdings[service], @bounds[service])
    surplus = holding.count - bounds.guarantee
    if has_spare_core or fairness.may_take(surplus, @extras_bound) {
      @line.put(count, Asker { service, surplus, last_turn: holding.last_gain })

      // A guarantee is met even while its service is settling.
      is_held_back = @settling.includes(service) and surplus >= 0
      count += Int(holding.count < bounds.limit and not is_held_back)
    }

    prove @line.askers[..count]
      == if (old self).asks(service) { found + [(old self).asker(service)] } else { found }
  })

  // The line has each congested service that asks, just once, and sorting keeps it that way.
  spec askers = @line.askers[..count]
  prove every asker in askers {
    @watch.reported.has(asker.service)
      and (old self).asks(asker.service)
      and asker == (old self).asker(asker.service)
  }

  prove every service in @watch.reported {
    if (old self).asks(service) { askers.has((old self).asker(service)) }
  }

  prove askers.all_distinct(asker => asker.service)
  @line.sort(count)
  prove @line.served.size == count and @line.served.all_distinct(asker => asker.service)
  prove every asker in @line.served {
    @watch.reported.has(asker.service)
      and (old self).asks(asker.service)
      and asker == (old self).asker(asker.service)
  }

  prove every service in @watch.reported {
    if (old self).asks(service) { @line.served.has((old self).asker(service)) }
  }

  prove every service in 0..@services.size {
    if (old self).is_congested(service, counters) { @watch.reported.has(service) }
  }

  prove every asker in @line.served { @line.services[..count].has(asker.service) }

  count
}

// Serves those of the `count` askers that are below their guarantees, and then brings background
// work up to its floor. Returns how many askers it served.
fn Allocator.meet_guarantees(
  edit self,
  count: Size,
  on_grant: fn(Grant),
  start: ProofOnly<Cores>,
) -> Size {
  spec line = (old @line).services[..count]

  proved require count <= @line.services.size and @may_serve(line, start)
  proved require @grants == [] and identical(@cores, start) and @has_served([], start)
  proved require @cores.background_count < @background_floor()

  claim result <= count and @has_served(line[..result], start)
  claim every service in line[result..] { @surplus_in(start, service) >= 0 }
  claim @cores.background_count == @background_floor() and @is_same_look(old self)

  owed = @line.services[..count].find_where(service => @surplus(service) >= 0) else count
  prove every at, service in line { (at < owed) == (@surplus_in(start, service) < 0) }
  _ = @serve(0, owed, on_grant, start)
  prove @grants.size == owed
  prove @has_served(line[..owed], start)
  @lend_idle_cores(@floor(), on_grant, start)
  prove @has_served(line[..owed], start)
  if @cores.background_count < @floor() {
    @reclaim_extra_cores(on_grant, proof_only(line[..owed]), start)
  }

  owed
}

// Gives a core to each of the askers from `first` up to `end`, for as long as there's one to give.
// Returns the place in the line that it got to.
inline fn Allocator.serve(
  edit self,
  first: Size,
  end: Size,
  on_grant: fn(Grant),
  start: ProofOnly<Cores>,
) -> Size {
  spec line = (old @line).services[..end]

  proved require first <= end <= @line.services.size and @is_turn_of(line, first, start)

  claim @has_served_all_it_can(line, first, result, start, old self)

  spare_end = min(end, first + @count_spare_cores())
  @lend_spare_cores(first, spare_end, on_grant, start)
  if spare_end < end { @move_extra_cores(spare_end, end, on_grant, start) } else { end }
}

// Gives a spare core to each of the askers from `first` up to `end`.
inline fn Allocator.lend_spare_cores(
  edit self,
  first: Size,
  end: Size,
  on_grant: fn(Grant),
  start: ProofOnly<Cores>,
) {
  spec line = (old @line).services[..end]

  proved require first <= end <= @line.services.size and end - first <= @spare_count()
  proved require @is_turn_of(line, first, start)

  claim @has_served(line, start) and @grants.size == old @grants.size + (end - first)
  claim @spare_count() == (old self).spare_count() - (end - first)
  claim @has_kept_floor(old self) and @is_same_look(old self)

  if first < end {
    @extras_bound = @cores.owners.size
    spec before = self
    @cores.mark_floor(@floor())
    proof marking_moves_nothing(before, self, line[..first], start)
  }

  for at, service in @line.services[first..end] {
    invariant @has_served(line[..first + at], start) and @grants.size == old @grants.size + at
    invariant @spare_count() == (old self).spare_count() - at
    invariant first == end
      or @cores.floor_count == min(@background_floor(), @cores.background_count)
    invariant @has_kept_floor(old self) and @is_same_look(old self) and @is_sound()

    spec unsearched = self
    (core, is_warm) = @cores.best_spare(service)
    proof marking_moves_nothing(unsearched, self, line[..first + at], start)
    from: Owner = if @cores.owners[core] is :idle { :idle } else { :background }
    grant = Grant { core, from, to: :service(service), is_warm }
    prove service == line[first + at] and not line[..first + at].has(service)
    spec before = self
    proof best_spare_suits(@cores, grant, service, @background_floor())
    @cores.lend(core, service)
    announce(grant, on_grant, edit @grants)
    proof spare_core_granted(before, self, grant, line, first + at, start)
  }
}

// Serves the askers from `first` up to `end`, when no core is spare. Each gets the newest core of
// the service that has the most extras, if it may take that. Returns the place that it got to.
//
// The donors are ranked just once. An asker that's served ends up at most one core ahead of those
// after it, so none of them could take a core from it.
fn Allocator.move_extra_cores(
  edit self,
  first: Size,
  end: Size,
  on_grant: fn(Grant),
  start: ProofOnly<Cores>,
) -> Size {
  spec line = (old @line).services[..end]

  proved require first < end <= @line.services.size and @spare_count() == 0
  proved require @is_turn_of(line, first, start)

  claim @has_served_all_it_can(line, first, result, start, old self)

  least_extras = max(@surplus(@line.services[first]) + 2, 1)
  prove @surplus_of(line[first]) <= @surplus_in(start, line[first])
  @rank_donors(least_extras)
  for index in first..end {
    invariant @has_served(line[..index], start) and @grants.size == old @grants.size + index - first
    invariant @spare_count() == 0 and @has_kept_floor(old self)
    invariant @is_same_look(old self) and @is_sound()
    invariant every service in 0..@services.size {
      @is_ranked_right(service, line[..index], least_extras)
    }

    // If there's no core for this one, there's none for those after it, which have no fewer extras.
    asker = @line.services[index]
    proof someone_has_extras(self, asker)
    donor = @donors.richest() else return index
    if not fairness.may_take(@surplus(asker), donor.extras) { return index }

    prove @surplus_in(start, line[first]) <= @surplus_in(start, line[index])
    proof richest_may_give(self, line, index, start, least_extras, donor)
    core = @cores.newest(donor.service)
    grant = Grant { core, from: :service(donor.service), to: :service(asker) }
    spec before = self
    @cores.free(core)
    spec freed = @cores
    @cores.lend(core, asker)
    @donors.charge_richest(@cores.holdings[donor.service].last_change)
    announce(grant, on_grant, edit @grants)
    proof extra_core_granted(before, freed, self, grant, line[..index], line[..index + 1], start)

    // Without this, the ranking's invariant needs a long search for each of a host's callbacks.
    proof donor_charged(before, self, grant, line[..index], line[..index + 1], least_extras)
  }

  end
}

// Brings background work up to its floor, when no core is idle. Each core that it takes is the
// newest of the service that then has the most extras.
fn Allocator.reclaim_extra_cores(
  edit self,
  on_grant: fn(Grant),
  served: ProofOnly<List<Size>>,
  start: ProofOnly<Cores>,
) {
  proved require @cores.idle_count == 0 and @cores.background_count < @background_floor()
  proved require @has_served(served, start)
    and every service in served { @surplus_in(start, service) < 0 }

  claim @has_served(served, start)
  claim @cores.background_count == @background_floor() and @is_same_look(old self)

  @rank_donors(least_extras: 1)
  for count in @cores.background_count..@floor() {
    invariant @has_served(served, start) and @is_same_look(old self) and @is_sound()
    invariant @cores.idle_count == 0 and @cores.background_count == count
    invariant every service in 0..@services.size { @is_ranked_right(service, [], least_extras: 1) }

    proof floor_can_be_met(self)
    donor = @donors.richest() else panic("the guarantees fit the cores, so a service has extras")
    prove @is_richest(donor.service) and not served.has(donor.service)
    core = @cores.newest(donor.service)
    grant = Grant { core, from: :service(donor.service), to: :background }
    spec before = self
    proof none_is_idle(@cores)
    @cores.free(core)
    spec freed = @cores
    _ = @cores.lend_to_background()  // It's the only idle core.
    @donors.charge_richest(@cores.holdings[donor.service].last_change)
    announce(grant, on_grant, edit @grants)
    proof extra_core_granted(before, freed, self, grant, served, served, start)
  }
}

inline fn Allocator.rank_donors(edit self, least_extras: Int) {
  claim every service, extras in @donors.extras {
    if extras is some(count) {
      least_extras <= count == @surplus_of(service)
    } else {
      @surplus_of(service) < least_extras
    }
  }

  claim every service, guarantee in @donors.guarantees { guarantee == @bounds[service].guarantee }
  claim identical(self, Allocator { ..old self, donors: @donors, extras_bound: @extras_bound })

  @donors.rank(least_extras, service => {
    (holding, guarantee) = (@cores.holdings[service], @bounds[service].guarantee)
    Donor { service, guarantee, extras: holding.count - guarantee, since: holding.last_change }
  })

  @extras_bound = max(@donors.richest()?.extras else 0, least_extras - 1)
}

// Gives background work idle cores, until it has `wanted` cores in all or none is idle.
inline fn Allocator.lend_idle_cores(
  edit self,
  wanted: Size,
  on_grant: fn(Grant),
  start: ProofOnly<Cores>,
) {
  proved require lists_changes(@grants, from: start.owners, to: @cores.owners)
  proved require @has_chosen_well(start)

  claim @has_lent_idle_cores(old self, start)
  claim @cores.idle_count
    == old @cores.idle_count
      - max(min(old @cores.idle_count, wanted - old @cores.background_count), 0)

  for lent in 0..min(@cores.idle_count, wanted - @cores.background_count) {
    invariant @has_lent_idle_cores(old self, start) and @is_sound()
    invariant @cores.idle_count == old @cores.idle_count - lent

    spec before = @cores
    grant = Grant { core: @cores.lend_to_background(), from: :idle, to: :background }
    proof core_granted(@grants, grant, start, before, @cores, @services, @background_floor())
    announce(grant, on_grant, edit @grants)
  }
}

// Every grant goes through here, so that `grants` has just what the callback was given.
inline fn announce(grant: Grant, on_grant: fn(Grant), edit grants: ProofOnly<List<Grant>>) {
  on_grant(grant)
  grants = proof_only(grants + [grant])
}

inline fn Allocator.floor(self) -> Size { min(@background_guarantee, @background_demand) }

inline fn Allocator.count_spare_cores(self) -> Int {
  claim result == @spare_count()

  @cores.idle_count + max(@cores.background_count - @floor(), 0)
}

fn Allocator.surplus(self, service: Size) -> Int {
  @cores.holdings[service].count - @bounds[service].guarantee
}

fn Service.bounds(self, core_count: Size) -> Bounds {
  Bounds { guarantee: @guarantee, limit: @limit else core_count }
}

fn Service.can_use(self, core_count: Int) -> Bool {
  if @limit is some(limit) { core_count <= limit } else { true }
}

// The claims above are written in these terms.

pub spec fn can_be_kept(services: [Service], core_count: Int) -> Bool {
  services.sum(service => service.guarantee) <= core_count
    and services.all(service => service.limit is not some(limit) or limit >= service.guarantee)
}

pub spec fn have_same_shape(a: [Service], b: [Service]) -> Bool {
  a.size == b.size and every number, service in a { service.queues == b[number].queues }
}

pub spec fn Allocator.has_terms(self, terms: Terms) -> Bool {
  @services == terms.services and @background_guarantee == terms.background_guarantee
}

// Whether a look at these counters would find an item lingering in one of a service's queues.
pub spec fn Allocator.is_congested(self, service: Int, counters: [Counters]) -> Bool {
  @watch.finds_congested(service, counters)
}

pub spec fn Allocator.settling_looks(self) -> Int { @settling.looks }

// How many more looks a service is settling for.
pub spec fn Allocator.looks_to_settle(self, service: Int) -> Int { @settling.looks_left(service) }

// Whether a service is settling, and another core would be an extra one.
pub spec fn Allocator.is_held_back(self, service: Int) -> Bool {
  @looks_to_settle(service) > 0 and @surplus_of(service) >= 0
}

// A service's cores, less its guarantee.
pub spec fn Allocator.surplus_of(self, service: Int) -> Int { @surplus_in(@cores, service) }

spec fn Allocator.surplus_in(self, cores: Cores, service: Int) -> Int {
  (cores.holdings.get(service)?.count else 0) - (@services.get(service)?.guarantee else 0)
}

pub spec fn Allocator.background_floor(self) -> Int {
  min(@background_guarantee, @background_demand)
}

// The cores that make up the floor, from the one that background work has had longest.
pub spec fn Allocator.floor_cores(self) -> [Size] { @cores.floor_cores(@background_floor()) }

// Whether every service that has an extra core has just that one.
pub spec fn Allocator.has_only_single_extras(self) -> Bool {
  every service, holding in @cores.holdings { holding.count <= 1 or @surplus_of(service) <= 0 }
}

// How many cores are spare: the idle ones, and those that background work has outside its floor.
pub spec fn Allocator.spare_count(self) -> Int { @spare_in(@cores) }

spec fn Allocator.spare_in(self, cores: Cores) -> Int {
  cores.idle_count + max(cores.background_count - @background_floor(), 0)
}

// Judges each grant by the owners that the grants before it have left.
spec fn are_well_chosen(
  grants: [Grant],
  from: Cores,
  to: Cores,
  services: [Service],
  floor: Int,
) -> Bool {
  opaque

  to.remembers_services(from)
    and to.owners == owners_after(grants, from.owners)
    and every at, grant in grants {
      owners = owners_after(grants[..at], from.owners)
      respects_floor(grant, owners, from, services, floor)
        and is_warm_if_it_can_be(grant, owners, from, floor)
    }
}

// Background work only loses a core above its floor, and has all of that before anyone gets an
// extra.
spec fn respects_floor(
  grant: Grant,
  owners: [Owner],
  start: Cores,
  services: [Service],
  floor: Int,
) -> Bool {
  background = owners.count(owner => owner == :background)
  is_extra = grant.to is :service(service)
    and (start.holdings.get(service)?.count else 0) >= (services.get(service)?.guarantee else 0)

  (grant.from != :background or background > floor) and (not is_extra or background >= floor)
}

// A service only gets a cold core if no warm one is spare, and its grant says which kind it got.
spec fn is_warm_if_it_can_be(grant: Grant, owners: [Owner], start: Cores, floor: Int) -> Bool {
  opaque

  :service(service) = grant.to else return not grant.is_warm
  is_above_floor = owners.count(owner => owner == :background) > floor
  grant.is_warm == (start.last_service(grant.core) == service)
    and (grant.is_warm or every core, owner in owners {
      if owner == :idle
          or (owner == :background and is_above_floor and not start.floor_has(core, floor)) {
        start.last_service(core) != service
      }
    })
}

spec fn owners_after(grants: [Grant], from: [Owner]) -> [Owner] {
  last = grants.last() else return from
  owners = owners_after(grants[..grants.size - 1], from)
  if last.core < owners.size { owners.with_item_at(last.core, last.to) } else { owners }
}

// A look makes no core idle.
pub spec fn lists_changes(grants: [Grant], from: [Owner], to: [Owner]) -> Bool {
  lists_moves(grants, from, to) and every grant in grants { grant.to != :idle }
}

// A change of terms only makes services' cores idle.
pub spec fn lists_losses(grants: [Grant], from: [Owner], to: [Owner]) -> Bool {
  lists_moves(grants, from, to)
    and every grant in grants { grant.from is :service(_) and grant.to == :idle }
}

// Whether there's one grant for each core whose owner has changed, and there are no others.
pub spec fn lists_moves(grants: [Grant], from: [Owner], to: [Owner]) -> Bool {
  from.size == to.size
    and (every grant in grants {
      grant.core < to.size
        and from[grant.core] == grant.from
        and to[grant.core] == grant.to
        and grant.from != grant.to
    })
    and (every core in 0..to.size {
      from[core] == to[core] or any grant in grants { grant.core == core }
    })
    and every j in 0..grants.size {
      every i in 0..j { grants[i].core != grants[j].core }
    }
}
