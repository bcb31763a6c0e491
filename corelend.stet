// A core allocator. At each look it finds the services whose work is lingering in a queue, lends
// each of them one more core, and gives the cores that are left idle to background work.
//
// It only decides. The caller reads the queues' counters, calls `look` every few microseconds and
// carries out the grants.

pub module

import sorted
import ./congestion { Watch }
import ./cores { Cores }
import ./donors { Donors }
import ./fairness { Asker }

pub type Counters = congestion.Counters
pub type Owner = cores.Owner

// Services, queues and cores are each numbered from 0. The first service's queues come first.
pub data Service {
  guarantee: Size = 0,  // The cores that it can always get. It doesn't hold them while it's quiet.
  queues: Size = 1,
  limit: Size? = none,  // The most cores that it can use.
}

// A core that changed hands. Whatever `from` was running on it has to be interrupted.
pub data Grant {
  core: Size,
  from: Owner,
  to: Owner,
  is_warm: Bool = false,  // Whether the core goes back to the last service that owned it.
}

pub type InvalidSetup = guarantees_exceed_cores | limit_below_guarantee(Size)

InvalidSetup is Shown {
  fn text(self) -> Text {
    match self {
      :guarantees_exceed_cores => "the guarantees add up to more cores than there are"
      :limit_below_guarantee(service) => "service {service}'s limit is below its guarantee"
    }
  }
}

pub data NotOwner { core: Size }

NotOwner is Shown {
  fn text(self) -> Text { "core {@core} was released by someone who doesn't own it" }
}

pub type Allocator {
  pub readonly services: List<Service>,
  cores: Cores,
  donors: Donors,
  watch: Watch,
  background_demand: Size,
  turns: Int = 0,         // How many cores have been granted to services.
  last_turns: List<Int>,  // For each service, what `turns` was after its last grant.
  askers: List<Asker>,    // Scratch space for a look, with room for every service.
}

// All of the cores start idle, and background work wants as many as it can get.
pub fn Allocator.new(core_count: Size, services: [Service]) -> Allocator fails InvalidSetup {
  // Every promise that's accepted can be kept, and all at once.
  claim succeeds
    == (services.sum(service => service.guarantee) <= core_count
      and services.all(service => service.limit is not some(limit) or limit >= service.guarantee))

  var unpromised = core_count
  for index, service in services {
    if not service.can_use(service.guarantee) { fail :limit_below_guarantee(index) }
    if service.guarantee > unpromised { fail :guarantees_exceed_cores }
    unpromised -= service.guarantee
  }

  Allocator {
    services,
    cores: Cores.new(core_count, services.size),
    donors: Donors.new(core_count, services.size),
    watch: Watch.new(services.map(service => service.queues)),
    background_demand: core_count,
    last_turns: List.filled(services.size, 0),
    askers: List.filled(services.size, Asker {}),
  }
}

// Returns the owner of each core.
pub fn Allocator.owners(self) -> [Owner] { @cores.owners }

// Returns how many cores an owner has.
pub fn Allocator.count(self, owner: Owner) -> Size {
  require if owner is :service(service) { service < @services.size }

  claim result == @owners().count(each => each == owner)

  @cores.count(owner)
}

// Says how many cores background work can use in all. Lowering it takes none away.
pub fn Allocator.set_background_demand(edit self, core_count: Size) {
  @background_demand = core_count
}

// Gives up a core that has nothing to do. Naming the owner keeps a release that crossed with a
// grant from freeing a core that's now someone else's.
pub fn Allocator.release(edit self, core: Size, owner: Owner) fails NotOwner {
  claim succeeds == (owner != :idle and (old self).owners().get(core) == owner)
  claim if succeeds { @owners() == (old self).owners().with_item_at(core, :idle) }
  claim if fails { identical(self, old self) }

  if owner == :idle or @owners().get(core) != owner { fail NotOwner { core } }
  @hand_over(core, :idle)
}

// Takes one look, given the counters of every queue. It calls `on_grant` as soon as it has made
// each grant, so that the first needn't wait for the last.
pub fn Allocator.look(edit self, counters: [Counters], on_grant: fn(Grant)) {
  // Only a congested service gains a core, and one that's below its guarantee always does.
  tested claim every number, service in @services {
    spec had = (old self).count(:service(number))
    spec has = @count(:service(number))
    if (old @watch).finds_congested(number, counters) {
      has <= had + 1 and (had >= service.guarantee or has == had + 1)
    } else {
      has <= had
    }
  }

  // Nobody loses a guaranteed core.
  tested claim every number, service in @services {
    @count(:service(number)) >= min((old self).count(:service(number)), service.guarantee)
  }

  // No core is left idle that background work could use.
  tested claim @count(:idle) == 0 or @count(:background) >= @background_demand

  for index in 0..@find_askers(counters) {
    // If there's no core for this one, there's none for those after it, which have no fewer extras.
    on_grant(@lend_core(@askers[index].service) else break)
  }

  while @cores.count(:background) < @background_demand {
    on_grant(@grant(@cores.oldest(:idle) else break, :background))
  }
}

// Puts the congested services that could use another core at the front of `askers`, in the order
// that they're to be served, and returns how many there are. It leaves out those that have no hope
// of one, so that an overloaded machine doesn't sort them all at every look.
fn Allocator.find_askers(edit self, counters: [Counters]) -> Size {
  has_spare_core = @spare_core() is not none
  var count = 0
  @watch.look(counters, service => {
    held = @cores.count(:service(service))
    surplus = held - @services[service].guarantee
    has_hope = has_spare_core or fairness.may_take(surplus, @donors.most_extras)
    if has_hope and @services[service].can_use(held + 1) {
      @askers[count] = Asker { service, surplus, last_turn: @last_turns[service] }
      count += 1
    }
  })

  if count > 1 {
    sorted.sort_unstable(edit @askers[..count], fairness.goes_before)
  }

  count
}

fn Service.can_use(self, core_count: Int) -> Bool {
  if @limit is some(limit) { core_count <= limit } else { true }
}

// Returns none if there's no core for the service.
fn Allocator.lend_core(edit self, service: Size) -> Grant? {
  warm = @cores.warmest(service)
  core = try (warm else @spare_core() else @extra_core_for(service))
  @turns += 1
  @last_turns[service] = @turns
  @grant(core, :service(service), is_warm: warm is not none)
}

// An owner's oldest core is the least likely to be of use to the service that it's warm for.
fn Allocator.spare_core(self) -> Size? { @cores.oldest(:idle) else @cores.oldest(:background) }

// Returns the newest core of the service that has the most extras, if the asker may take it.
fn Allocator.extra_core_for(self, asker: Size) -> Size? {
  if not fairness.may_take(@surplus(asker), @donors.most_extras) { return none }
  @cores.newest(:service(try @donors.richest()))
}

fn Allocator.surplus(self, service: Size) -> Int {
  @cores.count(:service(service)) - @services[service].guarantee
}

fn Allocator.grant(edit self, core: Size, to: Owner, is_warm: Bool = false) -> Grant {
  from = @cores.owners[core]
  @hand_over(core, to)
  Grant { core, from, to, is_warm }
}

fn Allocator.hand_over(edit self, core: Size, to: Owner) {
  from = @cores.owners[core]
  @cores.hand_over(core, to)
  if from is :service(service) { @donors.update(service, @surplus(service)) }
  if to is :service(service) { @donors.update(service, @surplus(service)) }
}
