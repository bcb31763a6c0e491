// A core allocator. At each look it finds the services whose work is lingering in a queue, lends
// each of them one more core, and gives the cores that are left idle to background work.
//
// It only decides. The caller reads the queues' counters, calls `look` every few microseconds and
// carries out the grants.

pub module

import ./congestion { Watch }
import ./cores { Cores }
import ./donors { Donor, Donors }
import ./fairness { Asker, Line }

pub type Counters = congestion.Counters
pub type Owner = cores.Owner

// Services, queues and cores are each numbered from 0. The first service's queues come first.
pub data Service {
  guarantee: Size = 0,  // The cores that it can always get. It doesn't hold them while it's quiet.
  queues: Size = 1,
  limit: Size? = none,  // The most cores that it can use.
}

// A core that changed hands. Whatever `from` was running on it has to be interrupted.
pub data Grant {
  core: Size,
  from: Owner,
  to: Owner,
  is_warm: Bool = false,  // Whether the core goes back to the last service that owned it.
}

pub type InvalidSetup = guarantees_exceed_cores | limit_below_guarantee(Size)

InvalidSetup is Shown {
  fn text(self) -> Text {
    match self {
      :guarantees_exceed_cores => "the guarantees add up to more cores than there are"
      :limit_below_guarantee(service) => "service {service}'s limit is below its guarantee"
    }
  }
}

pub data NotOwner { core: Size }

NotOwner is Shown {
  fn text(self) -> Text { "core {@core} was released by someone who doesn't own it" }
}

// A service's setup, as a look reads it.
type Terms { guarantee: Size, limit: Size }

pub type Allocator {
  pub readonly services: List<Service>,
  terms: List<Terms>,
  cores: Cores,
  watch: Watch,
  background_demand: Size,
  extras_bound: Int = 0,  // No service has more extra cores than this.
  line: Line,
  donors: Donors,
}
  claim @cores.holdings.size == @services.size

// All of the cores start idle, and background work wants as many as it can get.
pub fn Allocator.new(core_count: Size, services: [Service]) -> Allocator fails InvalidSetup {
  // Every promise that's accepted can be kept, and all at once.
  claim succeeds
    == (services.sum(service => service.guarantee) <= core_count
      and services.all(service => service.limit is not some(limit) or limit >= service.guarantee))

  var unpromised = core_count
  for index, service in services {
    if not service.can_use(service.guarantee) { fail :limit_below_guarantee(index) }
    if service.guarantee > unpromised { fail :guarantees_exceed_cores }
    unpromised -= service.guarantee
  }

  Allocator {
    services,
    terms: services.map(each => Terms {
      guarantee: each.guarantee,
      limit: each.limit else core_count,
    }),
    cores: Cores.new(core_count, services.size),
    watch: Watch.new(services.map(service => service.queues)),
    background_demand: core_count,
    line: Line.new(services.size),
    donors: Donors.new(services.size),
  }
}

// Returns the owner of each core.
pub fn Allocator.owners(self) -> [Owner] { @cores.owners }

// Returns how many cores an owner has.
pub fn Allocator.count(self, owner: Owner) -> Size {
  require if owner is :service(service) { service < @services.size }

  claim result == @owners().count(each => each == owner)

  @cores.count(owner)
}

// Says how many cores background work can use in all. Lowering it takes none away.
pub fn Allocator.set_background_demand(edit self, core_count: Size) {
  @background_demand = core_count
}

// Gives up a core that has nothing to do. Naming the owner keeps a release that crossed with a
// grant from freeing a core that's now someone else's.
pub inline fn Allocator.release(edit self, core: Size, owner: Owner) fails NotOwner {
  claim succeeds == (owner != :idle and (old self).owners().get(core) == owner)
  claim if succeeds { @owners() == (old self).owners().with_item_at(core, :idle) }
  claim if fails { identical(self, old self) }

  is_owner = core < @owners().size and match owner {
    :service(service) => @owners()[core] is :service(holder) and holder == service
    :background => @owners()[core] is :background
    :idle => false
  }

  if not is_owner { fail NotOwner { core } }
  @cores.free(core)
}

// Takes one look, given the counters of every queue. It calls `on_grant` as soon as it has made
// each grant, so that the first needn't wait for the last.
pub fn Allocator.look(edit self, counters: [Counters], on_grant: fn(Grant)) {
  // Only a congested service gains a core, and one that's below its guarantee always does.
  tested claim every number, service in @services {
    spec had = (old self).count(:service(number))
    spec has = @count(:service(number))
    if (old @watch).finds_congested(number, counters) {
      has <= had + 1 and (had >= service.guarantee or has == had + 1)
    } else {
      has <= had
    }
  }

  // Nobody loses a guaranteed core.
  tested claim every number, service in @services {
    @count(:service(number)) >= min((old self).count(:service(number)), service.guarantee)
  }

  // No core is left idle that background work could use.
  tested claim @count(:idle) == 0 or @count(:background) >= @background_demand

  @make_grants(@find_askers(counters), on_grant)
}

// The second half of a look, given what `find_askers` has just returned.
internal inline fn Allocator.make_grants(edit self, count: Size, on_grant: fn(Grant)) {
  from_spare = min(count, @cores.spare_count)
  if from_spare > 0 { @extras_bound = @cores.owners.size }
  for service in @line.services[..from_spare] {
    (core, is_warm) = @cores.best_spare(service)
    from: Owner = if @cores.owners[core] is :idle { :idle } else { :background }
    @cores.lend(core, service)
    on_grant(Grant { core, from, to: :service(service), is_warm })
  }

  if from_spare < count { @move_extra_cores(from_spare, count, on_grant) }

  for _ in 0..min(@cores.idle_count, @background_demand - @cores.count(:background)) {
    on_grant(Grant { core: @cores.lend_to_background(), from: :idle, to: :background })
  }
}

// The first half of a look. It puts the congested services that could use another core in `line`,
// in the order that they're to be served, and returns how many there are. It leaves out those that
// have no hope of one, so that an overloaded machine doesn't sort them all at every look.
internal fn Allocator.find_askers(edit self, counters: [Counters]) -> Size {
  has_spare_core = @cores.spare_count > 0
  var count = 0
  @watch.look(counters, service => {
    (holding, terms) = (@cores.holdings[service], @terms[service])
    surplus = holding.count - terms.guarantee
    if has_spare_core or fairness.may_take(surplus, @extras_bound) {
      @line.put(count, Asker { service, surplus, last_turn: holding.last_gain })
      count += Int(holding.count < terms.limit)
    }
  })

  @line.sort(count)
  count
}

fn Service.can_use(self, core_count: Int) -> Bool {
  if @limit is some(limit) { core_count <= limit } else { true }
}

// Serves the askers from `first` up to `end`, when no core is spare. Each gets the newest core of
// the service that has the most extras, if it may take that.
//
// The donors are ranked just once. An asker that's served ends up at most one core ahead of those
// after it, so none of them could take a core from it.
fn Allocator.move_extra_cores(edit self, first: Size, end: Size, on_grant: fn(Grant)) {
  least_extras = max(@surplus(@line.services[first]) + 2, 1)
  @donors.rank(least_extras, service => {
    holding = @cores.holdings[service]
    Donor { service, extras: holding.count - @terms[service].guarantee, since: holding.last_change }
  })

  @extras_bound = max(@donors.richest()?.extras else 0, least_extras - 1)
  for index in first..end {
    // If there's no core for this one, there's none for those after it, which have no fewer extras.
    asker = @line.services[index]
    donor = @donors.richest() else return
    if not fairness.may_take(@surplus(asker), donor.extras) { return }

    core = @cores.newest(donor.service)
    @cores.free(core)
    @cores.lend(core, asker)
    @donors.charge_richest(@cores.holdings[donor.service].last_change)
    on_grant(Grant { core, from: :service(donor.service), to: :service(asker) })
  }
}

fn Allocator.surplus(self, service: Size) -> Int {
  @cores.holdings[service].count - @terms[service].guarantee
}
