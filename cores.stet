// Keeps who owns each core, and chooses which core a service or background work gets. Who gets one,
// and when, is up to the Allocator.
//
// Background work's floor is the cores that it has had longest. A core is spare if it's idle, or is
// background work's and outside the floor. It's warm for the last service that owned it, since its
// caches may still hold that service's data.
import ./chains { Chains, Place, no_list }

part proofs/cores

// A service is known by its position in the allocator's list of services.
pub type Owner = idle | background | service(Size)

// A service's cores. The times are by a clock that ticks whenever a service gains or loses one.
pub data Holding {
  count: Int = 0,
  last_gain: Int,  // These start in the services' order, so no two are ever equal.
  last_change: Int = 0,
}

pub type Cores {
  pub readonly owners: List<Owner>,
  pub readonly holdings: List<Holding>,
  pub readonly idle_count: Int,
  clock: Int = 0,

  // The cores that no service owns, in one list: background work's and then the idle ones, each in
  // the order that they came. So giving the oldest idle core to background work only has to move
  // `oldest_idle`.
  pool: Chains,
  pool_size: Int,
  oldest_idle: Size = 0,  // This means nothing while no core is idle.

  // The floor as `mark_floor` last marked it, less any cores released since. So the marks may be on
  // too few or too many cores, though always on those that background work has had longest. That's
  // safe because only `best_spare` chooses by them, and a look marks the floor again before it
  // calls that. Everything else works the floor's size out from the terms and the demand.
  is_in_floor: List<Bool>,
  pub readonly floor_count: Int = 0,
  floor_end: Size = 0,  // The newest marked core. This means nothing while none is marked.

  // The version goes up whenever the marks change. Each service has the last one at which all of
  // its warm cores turned out to be in the floor, so that they aren't searched again.
  version: Int = 0,
  searched_at: List<Int>,

  // Each service has two lists: its cores in the order that it got them, and its warm ones in the
  // order that it gave them up.
  used: Chains,

  // For claims: background work's cores, in the order that it got them.
  pub readonly background: ProofOnly<List<Size>> = proof_only([]),
}
  // Each core is counted for its one owner, and for nobody else.
  claim @idle_count == @owners.count(owner => owner == :idle)
  claim @background_count() == @owners.count(owner => owner == :background)
  claim every service, holding in @holdings {
    holding.count == @owners.count(owner => owner == :service(service))
  }
  claim @holdings.sum(holding => holding.count) == @owners.size - @pool_size

  // Each core is in its owner's list.
  claim @pool.items == @owners.size and @pool.list_count() == 1
  claim @used.items == @owners.size and @used.list_count() == 2 * @holdings.size
  claim every core, owner in @owners {
    list = @used.places[core].list
    @used.can_remove(core)
      and if owner is :service(service) {
        list == 2 * service and @pool.places[core].list == no_list
      } else {
        (list == no_list or list % 2 == 1) and @pool.places[core].list == 0
      }
  }

  // The idle cores are those from `oldest_idle` on.
  claim @idle_count == 0 or @owners.get(@oldest_idle) == :idle
  claim every core, owner in @owners {
    if @idle_count > 0 and core != @oldest_idle and owner is not :service(_) {
      (rank, first_rank) = (@pool.places[core].rank, @pool.places[@oldest_idle].rank)
      if owner is :idle { rank > first_rank } else { rank < first_rank }
    }
  }

  // `background` agrees with the pool, and the marked cores are at its front.
  claim @background.size == @background_count() and @is_in_floor.size == @owners.size
  claim lists_background(@background, @owners, @pool.places)
  claim 0 <= @floor_count <= @background.size
  claim @floor_count == 0 or @background[@floor_count - 1] == @floor_end
  claim flags_front(@is_in_floor, @background, @floor_count)
  claim @searched_at.size == @holdings.size and @remembers_searches()
  claim every method {
    @owners.size == old @owners.size and @holdings.size == old @holdings.size
  }
  claim every method { @remembers_services(old self) }

fn owned_list(service: Size) -> Int { 2 * service }
fn warm_list(service: Size) -> Int { 2 * service + 1 }

// All of the cores start idle.
pub fn Cores.new(cores: Size, services: Size) -> Cores {
  claim result.owners.size == cores and every owner in result.owners { owner == :idle }
  claim result.holdings.size == services and every holding in result.holdings { holding.count == 0 }
  claim every core in 0..cores { result.last_service(core) is none }

  var pool = Chains.new(cores, 1)
  for core in 0..cores {
    invariant every each in 0..cores {
      pool.places[each].list == if each < core { 0 } else { no_list }
    }

    pool.add(0, core)
  }

  Cores {
    owners: List.filled(cores, Owner.idle),
    holdings: List.filled_by(services, service => Holding { last_gain: service - services }),
    idle_count: cores,
    pool,
    pool_size: cores,
    is_in_floor: List.filled(cores, false),
    searched_at: List.filled(services, 0),
    used: Chains.new(cores, 2 * services),
  }
}

pub inline fn Cores.count(self, owner: Owner) -> Int {
  require if owner is :service(service) { service < @holdings.size }

  claim result == @owners.count(each => each == owner)
  claim never panics

  match owner {
    :idle => @idle_count
    :background => @pool_size - @idle_count
    :service(service) => @holdings[service].count
  }
}

// Counts the spare cores, given the floor's size. This doesn't go by the marks.
pub inline fn Cores.spare_count(self, floor: Size) -> Int {
  claim result == @idle_count + max(@background_count() - floor, 0)

  max(@pool_size - floor, @idle_count)
}

// Marks the `floor` cores that background work has had longest, or all of them if it has fewer.
// That takes a step for each core that joins or leaves the floor, so it waits until the marks are
// needed.
pub inline fn Cores.mark_floor(edit self, floor: Size) {
  claim @floor_count == min(floor, @background.size) and @has_same_cores(old self)

  wanted = min(floor, @count(:background))
  while @floor_count != wanted {
    if @floor_count < wanted { @grow_floor() } else { @shrink_floor() }
  }
}

fn Cores.grow_floor(edit self) {
  proved require @floor_count < @background.size

  claim @floor_count == old @floor_count + 1 and @has_same_cores(old self)

  @floor_end = @first_after_floor()
  @is_in_floor[@floor_end] = true
  @floor_count += 1
  @version += 1
}

fn Cores.shrink_floor(edit self) {
  proved require @floor_count > 0

  claim @floor_count == old @floor_count - 1 and @has_same_cores(old self)

  proof floor_end_leaves(self, @floor_end)
  @is_in_floor[@floor_end] = false
  @floor_end = @pool.before(@floor_end)
  @floor_count -= 1
  @version += 1
}

inline fn Cores.first_after_floor(self) -> Size {
  claim @floor_count == @background.size or result == @background[@floor_count]

  if @floor_count > 0 { @pool.after(@floor_end) } else { @pool.oldest(0) }
}

// Returns the spare core that suits a service best, and whether it's warm. That's the warm one that
// it gave up last, or else the one that has been idle longest, or else background work's first
// after the floor. An old core is the least likely to be of use to the service that it's warm for.
//
// This goes by the marks, so call `mark_floor` first.
pub inline fn Cores.best_spare(edit self, service: Size) -> (Size, Bool) {
  proved require service < @holdings.size and @idle_count + @background_count() > @floor_count

  claim @owners.get(result.0) is some(owner) and owner is not :service(_)
  claim not @marked_floor().has(result.0)
  claim result.1 == (@last_service(result.0) == service) and (result.1 or @has_none_warm(service))
  claim @has_same_cores(old self) and @floor_count == old @floor_count

  (warmest, first) = if @floor_count > 0 {
    (@warmest_spare(service), @first_after_floor())
  } else {
    (@used.newest(warm_list(service)), @pool.oldest(0))
  }

  cold = if @idle_count > 0 { @oldest_idle } else { first }
  is_warm = warmest < @owners.size
  (if is_warm { warmest } else { cold }, is_warm)
}

// Returns a number that's too large for a core, if there's none.
fn Cores.warmest_spare(edit self, service: Size) -> Size {
  proved require service < @holdings.size

  claim if result < @owners.size {
    @used.places[result].list == warm_list(service) and not @is_in_floor[result]
  } else {
    every core, is_in_floor in @is_in_floor {
      is_in_floor or @used.places[core].list != warm_list(service)
    }
  }

  claim identical(self, Cores { ..old self, searched_at: @searched_at })

  var warm = @used.newest(warm_list(service))
  while warm < @owners.size and @is_in_floor[warm] {
    invariant warm >= @owners.size or @used.places[warm].list == warm_list(service)
    invariant every core, is_in_floor in @is_in_floor {
      if not is_in_floor and @used.places[core].list == warm_list(service) {
        warm < @owners.size and @used.places[core].rank <= @used.places[warm].rank
      }
    }

    // Any that it has given up since that search are newer than those that it found.
    if @searched_at[service] == @version { return @owners.size }
    warm = @used.before(warm)
  }

  if warm >= @owners.size { @searched_at[service] = @version }
  warm
}

// Returns the core that a service got last.
pub fn Cores.newest(self, service: Size) -> Size {
  proved require service < @holdings.size and @holdings[service].count > 0

  claim @owners.get(result) == :service(service)

  @used.newest(owned_list(service))
}

// Gives a spare core to a service.
pub inline fn Cores.lend(edit self, core: Size, service: Size) {
  require @owners[core] is not :service(_)
  proved require not @marked_floor().has(core)

  claim (old @owners)[core] == :background or @background == old @background
  claim @background == without_core(old @background, core) and @floor_count == old @floor_count
  claim @owners == (old @owners).with_item_at(core, :service(service))
  claim @background_count()
    == (old self).background_count() - Int((old @owners)[core] == :background)
  claim @idle_count == old @idle_count - Int((old @owners)[core] == :idle)
  claim every each, holding in @holdings {
    holding.count == (old @holdings)[each].count + Int(each == service)
  }

  @idle_count -= Int(@owners[core] is :idle)
  @pool_size -= 1
  @owners[core] = :service(service)
  @clock += 1
  edit holding = @holdings[service]
  holding = Holding { count: holding.count + 1, last_gain: @clock, last_change: @clock }

  next = @pool.after(core)
  @oldest_idle = if core == @oldest_idle { next } else { @oldest_idle }
  @pool.remove(core)
  @used.move_to(owned_list(service), core)
  @background = proof_only(without_core(@background, core))
  proof core_leaves(old self, core, @owners, @pool.places, @is_in_floor)
}

// Makes a core idle.
pub inline fn Cores.free(edit self, core: Size) {
  require @owners[core] is not :idle

  claim @owners == (old @owners).with_item_at(core, :idle)
  claim @background_count()
    == (old self).background_count() - Int((old @owners)[core] == :background)
  claim @idle_count == old @idle_count + 1 and @background == without_core(old @background, core)
  claim (old @owners)[core] == :background or @background == old @background
  claim every each, holding in @holdings {
    holding.count == (old @holdings)[each].count - Int((old @owners)[core] == :service(each))
  }

  proof floor_end_leaves(self, core)
  if @owners[core] is :service(service) {
    @clock += 1
    @holdings[service].count -= 1
    @holdings[service].last_change = @clock
    @pool_size += 1
    @used.move_to(warm_list(service), core)
  } else {
    if @is_in_floor[core] {
      if core == @floor_end { @floor_end = @pool.before(core) }
      @is_in_floor[core] = false
      @floor_count -= 1
      @version += 1
    }

    @pool.remove(core)
  }

  @owners[core] = :idle
  @pool.add(0, core)
  @oldest_idle = if @idle_count == 0 { core } else { @oldest_idle }
  @idle_count += 1
  @background = proof_only(without_core(@background, core))
  proof core_leaves(old self, core, @owners, @pool.places, @is_in_floor)
}

// Gives the oldest idle core to background work, and returns it.
pub inline fn Cores.lend_to_background(edit self) -> Size {
  proved require @idle_count > 0

  claim (old @owners).get(result) == :idle
    and @owners == (old @owners).with_item_at(result, :background)
  claim @idle_count == old @idle_count - 1
    and @background_count() == (old self).background_count() + 1
    and @holdings == old @holdings
  claim @background == old @background + [result]

  core = @oldest_idle
  @owners[core] = :background
  @oldest_idle = @pool.after(core)
  @idle_count -= 1
  @background = proof_only(@background + [core])
  core
}

// Passes a service's core straight to another service, or to background work.
pub inline fn Cores.pass_on(edit self, core: Size, to: Owner) {
  proved require @idle_count == 0 and @owners.get(core) is some(:service(_)) and to != :idle

  claim @owners == (old @owners).with_item_at(core, to)
  claim (old @background).is_prefix_of(@background)
  claim every each, holding in @holdings {
    holding.count
      == (old @holdings)[each].count
        + Int(to == :service(each))
        - Int((old @owners)[core] == :service(each))
  }

  @free(core)
  if to is :service(service) {
    @lend(core, service)
  } else {
    _ = @lend_to_background()  // It's the only idle core.
  }
}

// The claims above are written in these terms.

pub spec fn Cores.background_count(self) -> Int { @pool_size - @idle_count }

// The service that owns a core, or else the last one that did.
pub spec fn Cores.last_service(self, core: Int) -> Int? {
  opaque

  list = @used.places.get(core)?.list else no_list
  if list == no_list { none } else { list / 2 }
}

pub spec fn Cores.remembers_services(self, before: Cores) -> Bool {
  opaque

  every core, owner in @owners {
    if owner is :service(service) {
      @last_service(core) == service
    } else {
      @last_service(core) == before.last_service(core)
    }
  }
}

pub spec fn Cores.has_none_warm(self, service: Int) -> Bool {
  opaque

  every core, owner in @owners {
    owner is :service(_) or @floor_has(core, @floor_count) or @last_service(core) != service
  }
}

pub spec fn Cores.marked_floor(self) -> [Size] { @floor_cores(@floor_count) }

// The cores of a floor of `count`: those that background work has had longest, or all that it has.
pub spec fn Cores.floor_cores(self, count: Int) -> [Size] {
  @background[..min(max(count, 0), @background.size)]
}

pub spec fn Cores.floor_has(self, core: Int, count: Int) -> Bool {
  any each in @floor_cores(count) { each == core }
}

// Whether nothing has changed but the floor's marks.
pub spec fn Cores.has_same_cores(self, before: Cores) -> Bool {
  @owners == before.owners
    and @holdings == before.holdings
    and @idle_count == before.idle_count
    and @background_count() == before.background_count()
    and @background == before.background
    and identical(@used, before.used)
}

pub spec fn without_core(cores: [Size], core: Size) -> [Size] {
  opaque

  if cores.find_where(each => each == core) is some(at) { cores.without(at) } else { cores }
}

// Whether a list has just background work's cores, in the order of their places.
spec fn lists_background(cores: [Size], owners: [Owner], places: [Place]) -> Bool {
  opaque

  (every core in cores { owners.get(core) == :background })
    and (every core, owner in owners {
      owner != :background or any each in cores { each == core }
    })
    and every j in 0..cores.size {
      every i in 0..j {
        (places.get(cores[i])?.rank else 0) < (places.get(cores[j])?.rank else 0)
      }
    }
}

// Whether just the first `count` of those cores are flagged.
spec fn flags_front(flags: [Bool], cores: [Size], count: Int) -> Bool {
  opaque

  (every at, core in cores { flags.get(core) == (at < count) }) and every core, flag in flags {
    not flag or any each in cores { each == core }
  }
}

// Whether each service that has been searched at this version has its marked warm cores first.
spec fn Cores.remembers_searches(self) -> Bool {
  opaque

  (every version in @searched_at { version <= @version })
    and every newer, is_in_floor in @is_in_floor {
      place = @used.places.get(newer) else Place {}
      if is_in_floor and place.list != no_list and @searched_at.get(place.list / 2) == @version {
        every older, is_also_in_floor in @is_in_floor {
          other = @used.places.get(older) else Place {}
          is_also_in_floor or other.list != place.list or other.rank > place.rank
        }
      }
    }
}
