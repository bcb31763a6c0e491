// A core allocator. At each look it finds the services whose work is lingering in a queue, lends
// each of them one more core, and gives the cores that are left idle to background work.
//
// It only decides. The caller reads the queues' counters, calls `look` every few microseconds and
// carries out the grants.

pub module

import ./congestion { Watch }
import ./cores { Cores }

pub type Counters = congestion.Counters
pub type Owner = cores.Owner

// Services, queues and cores are each numbered from 0. The first service's queues come first.
pub data Service {
  queues: Size = 1,
  limit: Size? = none,  // The most cores that it can use.
}

// A core that changed hands. Whatever `from` was running on it has to be interrupted.
pub data Grant {
  core: Size,
  from: Owner,
  to: Owner,
  is_warm: Bool = false,  // Whether the core goes back to the last service that owned it.
}

pub data NotOwner { core: Size }

NotOwner is Shown {
  fn text(self) -> Text { "core {@core} was released by someone who doesn't own it" }
}

pub type Allocator {
  pub readonly services: List<Service>,
  cores: Cores,
  watch: Watch,
  background_demand: Size,
  askers: List<Size>,  // Scratch space for a look, with room for every service.
}

// All of the cores start idle, and background work wants as many as it can get.
pub fn Allocator.new(core_count: Size, services: [Service]) -> Allocator {
  Allocator {
    services,
    cores: Cores.new(core_count, services.size),
    watch: Watch.new(services.map(service => service.queues)),
    background_demand: core_count,
    askers: List.filled(services.size, 0),
  }
}

// Returns the owner of each core.
pub fn Allocator.owners(self) -> [Owner] { @cores.owners }

// Returns how many cores an owner has.
pub fn Allocator.count(self, owner: Owner) -> Size {
  require if owner is :service(service) { service < @services.size }

  @cores.count(owner)
}

// Says how many cores background work can use in all. Lowering it takes none away.
pub fn Allocator.set_background_demand(edit self, core_count: Size) {
  @background_demand = core_count
}

// Gives up a core that has nothing to do. Naming the owner keeps a release that crossed with a
// grant from freeing a core that's now someone else's.
pub fn Allocator.release(edit self, core: Size, owner: Owner) fails NotOwner {
  claim succeeds == (owner != :idle and (old self).owners().get(core) == owner)
  claim if succeeds { @owners() == (old self).owners().with_item_at(core, :idle) }
  claim if fails { identical(self, old self) }

  if owner == :idle or @owners().get(core) != owner { fail NotOwner { core } }
  @cores.hand_over(core, :idle)
}

// Takes one look, given the counters of every queue. It calls `on_grant` as soon as it has made
// each grant, so that the first needn't wait for the last.
pub fn Allocator.look(edit self, counters: [Counters], on_grant: fn(Grant)) {
  for index in 0..@find_askers(counters) { on_grant(@lend_core(@askers[index]) else break) }

  while @cores.count(:background) < @background_demand {
    on_grant(@grant(@cores.oldest(:idle) else break, :background))
  }
}

// Puts the congested services that could use another core at the front of `askers`, and returns
// how many there are.
fn Allocator.find_askers(edit self, counters: [Counters]) -> Size {
  var count = 0
  @watch.look(counters, service => {
    if @services[service].has_room(@cores.count(:service(service))) {
      @askers[count] = service
      count += 1
    }
  })

  count
}

fn Service.has_room(self, core_count: Size) -> Bool {
  if @limit is some(limit) { core_count < limit } else { true }
}

// Returns none if there's no core for the service.
fn Allocator.lend_core(edit self, service: Size) -> Grant? {
  warm = @cores.warmest(service)
  core = try (warm else @cores.oldest(:idle) else @cores.oldest(:background))
  @grant(core, :service(service), is_warm: warm is not none)
}

fn Allocator.grant(edit self, core: Size, to: Owner, is_warm: Bool = false) -> Grant {
  from = @cores.owners[core]
  @cores.hand_over(core, to)
  Grant { core, from, to, is_warm }
}
