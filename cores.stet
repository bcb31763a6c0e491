// Keeps who owns each core, and which spare cores each service used recently. It has no policy.
import ./chains { Chains }

// A service is known by its position in the allocator's list of services.
pub type Owner = idle | background | service(Size)

// A core is spare if no service owns it. A spare core is warm for the last service that did, since
// its caches may still hold that service's data.
pub type Cores {
  pub readonly owners: List<Owner>,
  counts: List<Size>,  // How many cores each owner has, by `slot`.
  owned: Chains,       // Each owner's cores, by `slot`, in the order that it got them.
  warm: Chains,        // Each service's warm cores, in the order that it gave them up.
}
  // Each core is counted for its one owner, and for nobody else.
  claim every at, count in @counts { count == @owners.count(owner => slot(owner) == at) }

fn slot(owner: Owner) -> Int {
  match owner {
    :idle => 0
    :background => 1
    :service(service) => 2 + service
  }
}

// All of the cores start idle.
pub fn Cores.new(cores: Size, services: Size) -> Cores {
  slots = slot(:service(services))
  var counts = List<Size>.filled(slots, 0), owned = Chains.new(cores, slots)
  counts[slot(:idle)] = cores
  for core in 0..cores { owned.move_to(slot(:idle), core) }
  Cores { owners: List.filled(cores, Owner.idle), counts, owned, warm: Chains.new(cores, services) }
}

pub fn Cores.count(self, owner: Owner) -> Size {
  claim result == @owners.count(each => each == owner)

  @counts[slot(owner)]
}

// Returns the core that an owner has had for the longest.
pub fn Cores.oldest(self, owner: Owner) -> Size? { @owned.oldest(slot(owner)) }

// Returns the core that an owner got last.
pub fn Cores.newest(self, owner: Owner) -> Size? { @owned.newest(slot(owner)) }

// Of the cores that are warm for a service, returns the one that it gave up last.
pub fn Cores.warmest(self, service: Size) -> Size? { @warm.newest(service) }

// This is the only way that a core changes hands.
pub fn Cores.hand_over(edit self, core: Size, to: Owner) {
  claim @owners == (old @owners).with_item_at(core, to)

  from = @owners[core]
  @owners[core] = to
  @counts[slot(from)] -= 1
  @counts[slot(to)] += 1
  @owned.move_to(slot(to), core)
  if to is :service(_) {
    @warm.remove(core)
  } else if from is :service(service) {
    @warm.move_to(service, core)
  }
}
