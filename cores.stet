// Keeps who owns each core, and which spare cores each service used recently. It has no policy.
import ./chains { Chains, Place, no_list }

part proofs/cores

// A service is known by its position in the allocator's list of services.
pub type Owner = idle | background | service(Size)

// A service's cores. The times are by a clock that ticks whenever a service gains or loses one.
pub data Holding {
  count: Int = 0,
  last_gain: Int,  // These start in the services' order, so no two are ever equal.
  last_change: Int = 0,
}

// Here a core is spare if no service owns it, and it's up to the caller to reserve background
// work's floor. A spare core is warm for the last service that owned it, since its caches may still
// hold that service's data.
pub type Cores {
  pub readonly owners: List<Owner>,
  pub readonly holdings: List<Holding>,
  pub readonly idle_count: Int,
  pub readonly spare_count: Int,
  clock: Int = 0,

  // One list has background work's cores and then the idle ones, each in the order that they came.
  // So giving the oldest idle core to background work only has to move `oldest_idle`.
  spare: Chains,
  oldest_idle: Size = 0,  // This means nothing while no core is idle.

  // The reserved cores are background work's oldest, and can't be lent.
  is_reserved: List<Bool>,
  pub readonly reserved_count: Int = 0,
  newest_reserved: Size = 0,  // This means nothing while no core is reserved.

  // The version goes up whenever the reserved cores change. Each service has the last one at which
  // all of its warm cores turned out to be reserved, so that they aren't searched again.
  version: Int = 0,
  searched_at: List<Int>,

  // Each service has two lists: its cores in the order that it got them, and its warm ones in the
  // order that it gave them up.
  used: Chains,

  // For claims: background work's cores, in the order that it got them.
  pub readonly background: ProofOnly<List<Size>> = proof_only([]),
}
  // Each core is counted for its one owner, and for nobody else.
  claim @idle_count == @owners.count(owner => owner == :idle)
  claim @spare_count - @idle_count == @owners.count(owner => owner == :background)
  claim every service, holding in @holdings {
    holding.count == @owners.count(owner => owner == :service(service))
  }
  claim @holdings.sum(holding => holding.count) == @owners.size - @spare_count

  // Each core is in its owner's list.
  claim @spare.items == @owners.size and @spare.list_count() == 1
  claim @used.items == @owners.size and @used.list_count() == 2 * @holdings.size
  claim every core, owner in @owners {
    list = @used.places[core].list
    @used.can_remove(core)
      and if owner is :service(service) {
        list == 2 * service and @spare.places[core].list == no_list
      } else {
        (list == no_list or list % 2 == 1) and @spare.places[core].list == 0
      }
  }

  // The idle cores are those from `oldest_idle` on.
  claim @idle_count == 0 or @owners.get(@oldest_idle) == :idle
  claim every core, owner in @owners {
    if @idle_count > 0 and core != @oldest_idle and owner is not :service(_) {
      (rank, first_rank) = (@spare.places[core].rank, @spare.places[@oldest_idle].rank)
      if owner is :idle { rank > first_rank } else { rank < first_rank }
    }
  }

  // `background` agrees with the list of spare cores, and the reserved cores are at its front.
  claim @background.size == @spare_count - @idle_count and @is_reserved.size == @owners.size
  claim lists_background(@background, @owners, @spare.places)
  claim 0 <= @reserved_count <= @background.size
  claim @reserved_count == 0 or @background[@reserved_count - 1] == @newest_reserved
  claim flags_front(@is_reserved, @background, @reserved_count)
  claim @searched_at.size == @holdings.size and @remembers_searches()
  claim every method {
    @owners.size == old @owners.size and @holdings.size == old @holdings.size
  }
  claim every method { @remembers_services(old self) }

fn owned_list(service: Size) -> Int { 2 * service }
fn warm_list(service: Size) -> Int { 2 * service + 1 }

// All of the cores start idle.
pub fn Cores.new(cores: Size, services: Size) -> Cores {
  claim result.owners.size == cores and every owner in result.owners { owner == :idle }
  claim result.holdings.size == services and every holding in result.holdings { holding.count == 0 }
  claim every core in 0..cores { result.last_service(core) is none }

  var spare = Chains.new(cores, 1)
  for core in 0..cores {
    invariant every each in 0..cores {
      spare.places[each].list == if each < core { 0 } else { no_list }
    }

    spare.add(0, core)
  }

  Cores {
    owners: List.filled(cores, Owner.idle),
    holdings: List.filled_by(services, service => Holding { last_gain: service - services }),
    idle_count: cores,
    spare_count: cores,
    spare,
    is_reserved: List.filled(cores, false),
    searched_at: List.filled(services, 0),
    used: Chains.new(cores, 2 * services),
  }
}

pub inline fn Cores.count(self, owner: Owner) -> Int {
  require if owner is :service(service) { service < @holdings.size }

  claim result == @owners.count(each => each == owner)
  claim never panics

  match owner {
    :idle => @idle_count
    :background => @spare_count - @idle_count
    :service(service) => @holdings[service].count
  }
}

// Reserves the `floor` cores that background work has had longest, or all of them if it has fewer.
// That takes a step for each core that's newly reserved, or no longer is.
pub inline fn Cores.reserve(edit self, floor: Size) {
  claim @reserved_count == min(floor, @background.size) and @has_same_cores(old self)

  wanted = min(floor, @count(:background))
  while @reserved_count != wanted {
    if @reserved_count < wanted { @reserve_one() } else { @unreserve_one() }
  }
}

fn Cores.reserve_one(edit self) {
  proved require @reserved_count < @background.size

  claim @reserved_count == old @reserved_count + 1 and @has_same_cores(old self)

  @newest_reserved = @oldest_unreserved()
  @is_reserved[@newest_reserved] = true
  @reserved_count += 1
  @version += 1
}

fn Cores.unreserve_one(edit self) {
  proved require @reserved_count > 0

  claim @reserved_count == old @reserved_count - 1 and @has_same_cores(old self)

  proof newest_reserved_leaves(self, @newest_reserved)
  @is_reserved[@newest_reserved] = false
  @newest_reserved = @spare.before(@newest_reserved)
  @reserved_count -= 1
  @version += 1
}

inline fn Cores.oldest_unreserved(self) -> Size {
  claim @reserved_count == @background.size or result == @background[@reserved_count]

  if @reserved_count > 0 { @spare.after(@newest_reserved) } else { @spare.oldest(0) }
}

// Returns the unreserved spare core that suits a service best, and whether it's warm. That's the
// warm one that it gave up last, or else the oldest idle one, or else background work's oldest. An
// old core is the least likely to be of use to the service that it's warm for.
pub inline fn Cores.best_spare(edit self, service: Size) -> (Size, Bool) {
  proved require service < @holdings.size and @spare_count > @reserved_count

  claim @owners.get(result.0) is some(owner) and owner is not :service(_)
  claim not @reserved().has(result.0)
  claim result.1 == (@last_service(result.0) == service) and (result.1 or @has_none_warm(service))
  claim @has_same_cores(old self) and @reserved_count == old @reserved_count

  (warmest, oldest) = if @reserved_count > 0 {
    (@warmest_unreserved(service), @oldest_unreserved())
  } else {
    (@used.newest(warm_list(service)), @spare.oldest(0))
  }

  cold = if @idle_count > 0 { @oldest_idle } else { oldest }
  is_warm = warmest < @owners.size
  (if is_warm { warmest } else { cold }, is_warm)
}

// Returns a number that's too large for a core, if there's none.
fn Cores.warmest_unreserved(edit self, service: Size) -> Size {
  proved require service < @holdings.size

  claim if result < @owners.size {
    @used.places[result].list == warm_list(service) and not @is_reserved[result]
  } else {
    every core, is_reserved in @is_reserved {
      is_reserved or @used.places[core].list != warm_list(service)
    }
  }

  claim identical(self, Cores { ..old self, searched_at: @searched_at })

  var warm = @used.newest(warm_list(service))
  while warm < @owners.size and @is_reserved[warm] {
    invariant warm >= @owners.size or @used.places[warm].list == warm_list(service)
    invariant every core, is_reserved in @is_reserved {
      if not is_reserved and @used.places[core].list == warm_list(service) {
        warm < @owners.size and @used.places[core].rank <= @used.places[warm].rank
      }
    }

    // Any that it has given up since that search are newer than those that it found.
    if @searched_at[service] == @version { return @owners.size }
    warm = @used.before(warm)
  }

  if warm >= @owners.size { @searched_at[service] = @version }
  warm
}

// Returns the core that a service got last.
pub fn Cores.newest(self, service: Size) -> Size {
  proved require service < @holdings.size and @holdings[service].count > 0

  claim @owners.get(result) == :service(service)

  @used.newest(owned_list(service))
}

// Gives a spare core to a service.
pub inline fn Cores.lend(edit self, core: Size, service: Size) {
  require @owners[core] is not :service(_)
  proved require not @reserved().has(core)

  claim (old @owners)[core] == :background or @background == old @background
  claim @background == without_core(old @background, core)
    and @reserved_count == old @reserved_count
  claim @owners == (old @owners).with_item_at(core, :service(service))
  claim @spare_count == old @spare_count - 1
  claim @idle_count == old @idle_count - Int((old @owners)[core] == :idle)
  claim every each, holding in @holdings {
    holding.count == (old @holdings)[each].count + Int(each == service)
  }

  @idle_count -= Int(@owners[core] is :idle)
  @spare_count -= 1
  @owners[core] = :service(service)
  @clock += 1
  edit holding = @holdings[service]
  holding = Holding { count: holding.count + 1, last_gain: @clock, last_change: @clock }

  next = @spare.after(core)
  @oldest_idle = if core == @oldest_idle { next } else { @oldest_idle }
  @spare.remove(core)
  @used.move_to(owned_list(service), core)
  @background = proof_only(without_core(@background, core))
  proof core_leaves(old self, core, @owners, @spare.places, @is_reserved)
}

// Makes a core idle.
pub inline fn Cores.free(edit self, core: Size) {
  require @owners[core] is not :idle

  claim @owners == (old @owners).with_item_at(core, :idle)
  claim @spare_count == old @spare_count + Int((old @owners)[core] is :service(_))
  claim @idle_count == old @idle_count + 1 and @background == without_core(old @background, core)
  claim (old @owners)[core] == :background or @background == old @background
  claim every each, holding in @holdings {
    holding.count == (old @holdings)[each].count - Int((old @owners)[core] == :service(each))
  }

  proof newest_reserved_leaves(self, core)
  if @owners[core] is :service(service) {
    @clock += 1
    @holdings[service].count -= 1
    @holdings[service].last_change = @clock
    @spare_count += 1
    @used.move_to(warm_list(service), core)
  } else {
    if @is_reserved[core] {
      if core == @newest_reserved { @newest_reserved = @spare.before(core) }
      @is_reserved[core] = false
      @reserved_count -= 1
      @version += 1
    }

    @spare.remove(core)
  }

  @owners[core] = :idle
  @spare.add(0, core)
  @oldest_idle = if @idle_count == 0 { core } else { @oldest_idle }
  @idle_count += 1
  @background = proof_only(without_core(@background, core))
  proof core_leaves(old self, core, @owners, @spare.places, @is_reserved)
}

// Gives the oldest idle core to background work, and returns it.
pub inline fn Cores.lend_to_background(edit self) -> Size {
  proved require @idle_count > 0

  claim (old @owners).get(result) == :idle
    and @owners == (old @owners).with_item_at(result, :background)
  claim @idle_count == old @idle_count - 1
    and @spare_count == old @spare_count
    and @holdings == old @holdings
  claim @background == old @background + [result]

  core = @oldest_idle
  @owners[core] = :background
  @oldest_idle = @spare.after(core)
  @idle_count -= 1
  @background = proof_only(@background + [core])
  core
}

// The claims above are written in these terms.

// The service that owns a core, or else the last one that did.
pub spec fn Cores.last_service(self, core: Int) -> Int? {
  opaque

  list = @used.places.get(core)?.list else no_list
  if list == no_list { none } else { list / 2 }
}

pub spec fn Cores.remembers_services(self, before: Cores) -> Bool {
  opaque

  every core, owner in @owners {
    if owner is :service(service) {
      @last_service(core) == service
    } else {
      @last_service(core) == before.last_service(core)
    }
  }
}

pub spec fn Cores.has_none_warm(self, service: Int) -> Bool {
  opaque

  every core, owner in @owners {
    owner is :service(_)
      or @is_among_oldest(core, @reserved_count)
      or @last_service(core) != service
  }
}

pub spec fn Cores.reserved(self) -> [Size] { @oldest_background(@reserved_count) }

// The `count` cores that background work has had longest, or all of them if it has fewer.
pub spec fn Cores.oldest_background(self, count: Int) -> [Size] {
  @background[..min(max(count, 0), @background.size)]
}

pub spec fn Cores.is_among_oldest(self, core: Int, count: Int) -> Bool {
  any each in @oldest_background(count) { each == core }
}

// Whether nothing has changed but which cores are reserved.
pub spec fn Cores.has_same_cores(self, before: Cores) -> Bool {
  @owners == before.owners
    and @holdings == before.holdings
    and @idle_count == before.idle_count
    and @spare_count == before.spare_count
    and @background == before.background
    and identical(@used, before.used)
}

pub spec fn without_core(cores: [Size], core: Size) -> [Size] {
  opaque

  if cores.find_where(each => each == core) is some(at) { cores.without(at) } else { cores }
}

// Whether a list has just background work's cores, in the order of their places.
spec fn lists_background(cores: [Size], owners: [Owner], places: [Place]) -> Bool {
  opaque

  (every core in cores { owners.get(core) == :background })
    and (every core, owner in owners {
      owner != :background or any each in cores { each == core }
    })
    and every j in 0..cores.size {
      every i in 0..j {
        (places.get(cores[i])?.rank else 0) < (places.get(cores[j])?.rank else 0)
      }
    }
}

// Whether just the first `count` of those cores are flagged.
spec fn flags_front(flags: [Bool], cores: [Size], count: Int) -> Bool {
  opaque

  (every at, core in cores { flags.get(core) == (at < count) }) and every core, flag in flags {
    not flag or any each in cores { each == core }
  }
}

// Whether each service that has been searched at this version has its reserved warm cores first.
spec fn Cores.remembers_searches(self) -> Bool {
  opaque

  (every version in @searched_at { version <= @version })
    and every newer, is_reserved in @is_reserved {
      place = @used.places.get(newer) else Place {}
      if is_reserved and place.list != no_list and @searched_at.get(place.list / 2) == @version {
        every older, is_also_reserved in @is_reserved {
          other = @used.places.get(older) else Place {}
          is_also_reserved or other.list != place.list or other.rank > place.rank
        }
      }
    }
}
