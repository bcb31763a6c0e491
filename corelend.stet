// A core allocator. At each look it finds the services whose work is lingering in a queue, lends
// each of them one more core, and gives the cores that are left idle to background work. That may
// have a guarantee too. Its floor is as much of the guarantee as it can use, and is never lent out.
//
// It only decides. The caller reads the queues' counters, calls `look` every few microseconds and
// carries out the grants.
//
// This file has the public calls and their claims. allocator/ has the steps that they take, and the
// words that the claims are written in.

pub module

import ./congestion { Watch }
import ./cores { Cores }
import ./donors { Donor, Donors }
import ./fairness { Asker, Line }
import ./settling { Settling }

part allocator/look, allocator/terms, allocator/vocabulary
part proofs/progress, proofs/look, proofs/terms

pub type Counters = congestion.Counters
pub type Owner = cores.Owner

// Services, queues and cores are each numbered from 0. The first service's queues come first.
pub data Service {
  guarantee: Size = 0,  // The cores that it can always get. It doesn't hold them while it's quiet.
  queues: Size = 1,
  limit: Size? = none,  // The most cores that it can use.
}

// What the services and background work are promised, and how much each service may have.
pub data Terms { services: List<Service>, background_guarantee: Size = 0 }

// A core that changed hands. Whatever `from` was running on it has to be interrupted.
pub data Grant {
  core: Size,
  from: Owner,
  to: Owner,
  is_warm: Bool = false,  // Whether the core goes back to the last service that owned it.
}

pub type InvalidSetup = guarantees_exceed_cores | limit_below_guarantee(Size)

InvalidSetup is Shown {
  fn text(self) -> Text {
    match self {
      :guarantees_exceed_cores => "the guarantees add up to more cores than there are"
      :limit_below_guarantee(service) => "service {service}'s limit is below its guarantee"
    }
  }
}

// New terms that are for another machine. These aren't cases of InvalidSetup, since setup can't
// fail with them, and callers' matches on that would have to name them.
pub type WrongShape = service_count | queue_count(Size)

WrongShape is Shown {
  fn text(self) -> Text {
    match self {
      :service_count => "the number of services can't change"
      :queue_count(service) => "service {service}'s number of queues can't change"
    }
  }
}

pub data NotOwner { core: Size }

NotOwner is Shown {
  fn text(self) -> Text { "core {@core} was released by someone who doesn't own it" }
}

// A service's setup, as a look reads it.
type Bounds { guarantee: Size, limit: Size }

pub type Allocator {
  pub readonly services: List<Service>,
  bounds: List<Bounds>,
  cores: Cores,
  internal readonly watch: Watch,
  background_guarantee: Size,
  background_demand: Size,
  line: Line,
  donors: Donors,
  settling: Settling,

  // No service has more extra cores than this, so `find_askers` can tell who has no hope of taking
  // one. Keeping it exact would slow every grant. So `rank_donors` tightens it, since it has just
  // counted them all, and anything that could raise the most extras first calls
  // `loosen_extras_bound`.
  extras_bound: Int = 0,

  // For claims: what the latest look or change passed to its callback, in order, as proved.stet
  // shows.
  pub readonly grants: ProofOnly<List<Grant>> = proof_only([]),
}
  claim @bounds.size == @settling.ends.size == @services.size
  claim @services.sum(service => service.guarantee) + @background_guarantee <= @cores.owners.size
  claim @watch.services == congestion.services_of_queues(@services.map(service => service.queues))
  claim every number, service in @services {
    Bounds { guarantee, limit } = @bounds[number]
    guarantee == service.guarantee
      and guarantee <= limit
      and limit == (service.limit else @cores.owners.size)
  }
  claim @is_within_bounds()
  claim every method {
    @services.size == old @services.size and @cores.owners.size == old @cores.owners.size
  }
  claim every method { @settling_looks() == (old self).settling_looks() }
  claim every method except [set_terms] {
    @services == old @services and @background_guarantee == old @background_guarantee
  }

// All of the cores start idle, and background work wants as many as it can get. A service that's
// lent a core settles for the next `settling_looks` looks, and is lent no extra core at them.
pub fn Allocator.new(
  core_count: Size,
  services: [Service],
  background_guarantee: Size = 0,
  settling_looks: Size = 0,
) -> Allocator fails InvalidSetup {
  // Every promise that's accepted can be kept, and all at once.
  claim succeeds == can_be_kept(services, core_count - background_guarantee)

  claim if succeeds {
    result.services == services
      and result.owners().size == core_count
      and result.background_guarantee == background_guarantee
      and result.background_demand == core_count
      and result.settling_looks() == settling_looks
      and (every service in 0..services.size { result.looks_to_settle(service) == 0 })
      and (every owner in result.owners() { owner == :idle })
      and (every core in 0..core_count { result.cores.last_service(core) is none })
      and every added in result.watch.added_at_last_look { added == 0 }
  }

  check_promises(core_count, services, background_guarantee)
  Allocator {
    services,
    bounds: services.map(service => service.bounds(core_count)),
    cores: Cores.new(core_count, services.size),
    watch: Watch.new(services.map(service => service.queues)),
    background_guarantee,
    background_demand: core_count,
    line: Line.new(services.size),
    donors: Donors.new(services.size),
    settling: Settling.new(settling_looks, services.size),
  }
}

// Returns the terms in force.
pub fn Allocator.terms(self) -> Terms {
  claim @has_terms(result)

  Terms { services: @services, background_guarantee: @background_guarantee }
}

// Replaces the terms, between looks. A service above its new limit loses its newest cores at once,
// and `on_grant` is told of each as it becomes idle. All else waits for the next look.
pub fn Allocator.set_terms(edit self, terms: Terms, on_grant: fn(Grant))
    fails InvalidSetup | WrongShape {
  spec before = old self
  spec is_valid = can_be_kept(terms.services, before.owners().size - terms.background_guarantee)

  // The change is made whole or not at all.
  claim succeeds == (is_valid and have_same_shape(terms.services, before.services))
  claim if not is_valid { fails InvalidSetup }
  claim if succeeds { @has_terms(terms) } else { identical(self, before) }

  // Each service loses just its cores above its new limit, and the grants are exactly those.
  claim if succeeds { lists_losses(@grants, from: before.owners(), to: @owners()) }
  claim if succeeds {
    every number, service in @services {
      spec had = before.cores.holdings[number].count
      @cores.holdings[number].count == min(had, service.limit else had)
    }
  }

  // All else carries over, and the same terms again touch no core.
  claim if succeeds { @cores.remembers_services(before.cores) }
  claim identical(@watch, before.watch) and @background_demand == before.background_demand
  claim identical(@settling, before.settling) and @cores.background == before.cores.background
  claim if before.has_terms(terms) { succeeds and identical(@cores, before.cores) }

  core_count = @cores.owners.size
  check_promises(core_count, terms.services, terms.background_guarantee)
  check_shape(terms.services, @services)

  prove terms.services.map(service => service.queues) == @services.map(service => service.queues)
  bounds = terms.services.map(service => service.bounds(core_count))
  @shed_cores(bounds, on_grant)
  @loosen_extras_bound()  // A lower guarantee makes more of a service's cores extra.
  (@services, @bounds, @background_guarantee) = (terms.services, bounds, terms.background_guarantee)
}

// Returns the owner of each core.
pub fn Allocator.owners(self) -> [Owner] { @cores.owners }

// Returns how many cores an owner has.
pub fn Allocator.count(self, owner: Owner) -> Size {
  require if owner is :service(service) { service < @services.size }

  claim result == @owners().count(each => each == owner)

  @cores.count(owner)
}

// Says how many cores background work can use in all. Lowering it takes none away.
pub fn Allocator.set_background_demand(edit self, core_count: Size) {
  claim identical(self, Allocator { ..old self, background_demand: core_count })

  @background_demand = core_count
}

// Gives up a core that has nothing to do. Naming the owner keeps a release that crossed with a
// grant from freeing a core that's now someone else's. But the core may be that owner's again, so
// the caller has to check that it has no request on it.
pub inline fn Allocator.release(edit self, core: Size, owner: Owner) fails NotOwner {
  claim succeeds == (owner != :idle and (old self).owners().get(core) == owner)
  claim if succeeds { @owners() == (old self).owners().with_item_at(core, :idle) }
  claim if succeeds { @cores.remembers_services(old @cores) } else { identical(self, old self) }
  claim identical(@watch, old @watch) and @background_demand == old @background_demand
  claim identical(@settling, old @settling)
  claim if succeeds {
    @cores.background == cores.without_core(old @cores.background, core)
  }

  claim every service in 0..@services.size {
    @surplus_of(service) <= (old self).surplus_of(service)
  }

  is_owner = core < @owners().size and match owner {
    :service(service) => @owners()[core] is :service(holder) and holder == service
    :background => @owners()[core] is :background
    :idle => false
  }

  if not is_owner { fail NotOwner { core } }
  @cores.free(core)
}

// Takes one look, given the counters of every queue. It calls `on_grant` as soon as it has made
// each grant, so that the first needn't wait for the last.
pub fn Allocator.look(edit self, counters: [Counters], on_grant: fn(Grant)) {
  spec before = old self

  // The grants are exactly the changes of owner.
  claim lists_changes(@grants, from: before.owners(), to: @owners())

  // A congested service below its guarantee gets a core, before anyone receives an extra one.
  claim every number in 0..@services.size {
    if before.is_congested(number, counters) and before.surplus_of(number) < 0 {
      any at, grant in @grants {
        grant.to == :service(number) and every earlier in @grants[..at] {
          earlier.to is :service(other) and before.surplus_of(other) < 0
        }
      }
    }
  }

  // Only a congested service gains a core, and one that's below its guarantee always does.
  claim every number, service in @services {
    spec had = (old self).count(:service(number))
    spec has = @count(:service(number))
    if before.is_congested(number, counters) {
      has <= had + 1 and (had >= service.guarantee or has == had + 1)
    } else {
      has <= had
    }
  }

  // No core is left spare that a congested service could use, unless settling holds it back.
  claim every number, service in @services {
    spec had = (old self).count(:service(number))
    if before.is_congested(number, counters)
        and service.can_use(had + 1)
        and not before.is_held_back(number) {
      @count(:service(number)) == had + 1 or @spare_count() == 0
    }
  }

  // Only a congested service is lent a core, and only one that has extras loses one.
  claim every grant in @grants {
    (grant.to is not :service(asker) or before.is_congested(asker, counters))
      and (grant.from is not :service(donor) or before.surplus_of(donor) > 0)
  }

  // Nobody loses a guaranteed core.
  claim every number, service in @services {
    @count(:service(number)) >= min((old self).count(:service(number)), service.guarantee)
  }

  // No service loses a core while another is spare.
  claim every grant in @grants { grant.from is not :service(_) or @spare_count() == 0 }

  // No service is left without a core while one with several has an extra one.
  claim every grant in @grants {
    if grant.from is :service(donor) and @cores.holdings.get(donor)?.count == 0 {
      @has_only_single_extras()
    }
  }

  // Background work ends with its floor. Each grant respects that, and is of a warm core if it can
  // be.
  claim @count(:background) >= @background_floor()
  claim are_well_chosen(@grants, before.cores, @cores, @services, @background_floor())

  // Background work keeps the same cores for its floor, and any that it gains come after those.
  claim before.floor_cores().is_prefix_of(@floor_cores())
  claim every core in before.floor_cores() { @owners().get(core) == :background }

  // No core is left idle that background work could use, and it's given none that it can't.
  claim @count(:idle) == 0 or @count(:background) >= @background_demand
  claim @count(:background) <= max((old self).count(:background), @background_demand)
  claim @background_demand == old @background_demand

  // A settling service is lent no extra core.
  claim every grant in @grants {
    grant.to is not :service(asker) or not before.is_held_back(asker)
  }

  // A service that gains a core starts to settle, and the look counts for each of the others.
  claim every number in 0..@services.size {
    @looks_to_settle(number)
      == if @surplus_of(number) > before.surplus_of(number) {
        @settling_looks()
      } else {
        max(before.looks_to_settle(number) - 1, 0)
      }
  }

  claim every grant in @grants {
    grant.to is not :service(asker) or @looks_to_settle(asker) == @settling_looks()
  }

  // With no settling time, nobody is held back.
  claim every number in 0..@services.size {
    @settling_looks() > 0 or not before.is_held_back(number)
  }

  // The next look will compare with these counters.
  claim congestion.remembers(@watch.added_at_last_look, counters)

  asker_count = @find_askers(counters)
  spec line = @line.services[..asker_count]
  served = @serve_line(asker_count, on_grant)
  spec midway = self
  @lend_idle_cores(@background_demand, on_grant, start: proof_only(before.cores))
  @settling.count_look(lent: @line.services[..served])

  proof nobody_is_passed_over(before, midway, line, served, counters)
  proof guarantees_come_first(before, midway, line, served, @grants)
  proof floor_is_kept(before.cores, @cores, @background_floor())
}

// Every grant goes through here, so that `grants` has just what the callback was given.
inline fn announce(grant: Grant, on_grant: fn(Grant), edit grants: ProofOnly<List<Grant>>) {
  on_grant(grant)
  grants = proof_only(grants + [grant])
}

inline fn Allocator.loosen_extras_bound(edit self) {
  claim identical(self, Allocator { ..old self, extras_bound: @cores.owners.size })

  @extras_bound = @cores.owners.size
}
