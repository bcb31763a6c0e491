// Plain cases for the Allocator, by subject. tests/allocator.tests runs it through random
// histories.
import ./tests/grants { grants_of_change, grants_of_look }

// Takes a look at which just the given services are congested, if each has one queue and this
// isn't the first look.
fn Allocator.look_with(edit self, congested: [Int]) -> List<Grant> {
  counters = List.filled_by(@services.size, service => {
    Counters { added: 1, taken: if congested.has(service) { 0 } else { 1 } }
  })

  grants_of_look(edit self, counters)
}

// Takes the looks numbered `first` to `last`, and returns each grant with its look's number.
fn Allocator.looks_with(edit self, congested: [Int], first: Int, last: Int) -> List<(Int, Grant)> {
  var grants = List<(Int, Grant)>()
  for look in first..=last {
    for grant in @look_with(congested) { grants.push((look, grant)) }
  }

  grants
}

fn Allocator.change_to(
  edit self,
  services: [Service],
  background_guarantee: Size = 0,
) -> List<Grant> {
  grants_of_change(edit self, Terms { services, background_guarantee })
}

fn loan(core: Size, to: Size, from: Owner = :background, is_warm: Bool = false) -> Grant {
  Grant { core, from, to: :service(to), is_warm }
}

fn to_background(core: Size, from: Owner = :idle) -> Grant { Grant { core, from, to: :background } }

// Returns an allocator after look 1, at which background work got all of the cores in order.
fn started(
  core_count: Size,
  services: [Service],
  background_guarantee: Size = 0,
  settling_looks: Size = 0,
) -> Allocator {
  var allocator = Allocator.new(core_count, services, background_guarantee, settling_looks)
  expect allocator.look_with([]) == List.filled_by(core_count, core => to_background(core))
  allocator
}

// Setting up.

test "guarantees that can't be kept are refused" {
  expect Allocator.new(3, [
    Service { guarantee: 2 },
    Service { guarantee: 2 },
  ]) fails :guarantees_exceed_cores
  expect Allocator.new(3, [
    Service {},
    Service { guarantee: 2, limit: 1 },
  ]) fails :limit_below_guarantee(1)
}

test "background work's guarantee has to fit beside the services'" {
  services = [Service { guarantee: 2 }]
  expect Allocator.new(3, services, background_guarantee: 1).count(:idle) == 3
  expect Allocator.new(3, services, background_guarantee: 2) fails :guarantees_exceed_cores
  expect Allocator.new(0, [], background_guarantee: 1) fails :guarantees_exceed_cores
}

test "an allocator with no cores or no services has little to do" {
  var no_cores = started(0, [Service {}])
  expect no_cores.look_with([0]) == []
  expect started(2, []).owners() == [:background, :background]
}

test "each refusal says what was wrong" {
  expect "{NotOwner { core: 3 }}" == "core 3 was released by someone who doesn't own it"
  expect "{InvalidSetup.limit_below_guarantee(2)}" == "service 2's limit is below its guarantee"
  expect "{InvalidSetup.guarantees_exceed_cores}"
    == "the guarantees add up to more cores than there are"
  expect "{WrongShape.service_count}" == "the number of services can't change"
  expect "{WrongShape.queue_count(1)}" == "service 1's number of queues can't change"
}

// Lending and releasing.

test "lingering work takes one core from background work at each look" {
  var allocator = Allocator.new(3, [Service {}])
  expect allocator.look_with([0]).map(grant => grant.to) == List.filled(3, Owner.background)
  expect allocator.look_with([0]) == [loan(0, to: 0)]
  expect allocator.look_with([0]) == [loan(1, to: 0)]
  expect allocator.look_with([]) == []
  expect allocator.owners() == [:service(0), :service(0), :background]
}

test "a service gets no more cores than its limit" {
  var allocator = started(4, [Service { limit: 2 }])
  for _ in 0..4 { _ = allocator.look_with([0]) }
  expect allocator.count(:service(0)) == 2
}

test "a service gets back the core that it used most recently" {
  var allocator = started(4, [Service {}])
  for _ in 0..2 { _ = allocator.look_with([0]) }
  for core in [0, 1] { allocator.release(core, :service(0)) }
  _ = allocator.look_with([])
  for (core, is_warm) in [(1, true), (0, true), (2, false)] {
    expect allocator.look_with([0]) == [loan(core, to: 0, is_warm: is_warm)]
  }
}

test "with no warm core, an idle one is used before background work is interrupted" {
  var allocator = started(3, [Service {}])
  allocator.release(2, :background)
  expect allocator.look_with([0]) == [loan(2, to: 0, from: :idle)]
}

test "a released core goes back to background work, as far as that can use it" {
  var allocator = started(3, [Service {}])
  for _ in 0..2 { _ = allocator.look_with([0]) }
  for core in [0, 1] { allocator.release(core, :service(0)) }
  allocator.set_background_demand(2)
  expect allocator.look_with([]) == [to_background(0)]
  expect allocator.count(:idle) == 1
}

test "a release that comes after the core was taken away is refused" {
  var allocator = started(1, [Service {}])
  _ = allocator.look_with([0])
  expect allocator.release(0, :background) fails NotOwner { core: 0 }
  expect allocator.release(1, :service(0)) fails NotOwner { core: 1 }
  expect allocator.owners() == [:service(0)]
}

test "an idle core has no owner to release it" {
  var allocator = Allocator.new(1, [])
  expect allocator.release(0, :idle) fails NotOwner { core: 0 }
}

// Sharing the cores when none is spare.

test "the last spare core goes to the service that's below its guarantee" {
  var allocator = started(1, [Service {}, Service { guarantee: 1 }])
  expect allocator.look_with([0, 1]) == [loan(0, to: 1)]
}

test "a guarantee is met from another service's extra cores, and no further" {
  var allocator = started(3, [Service { guarantee: 1 }, Service { guarantee: 2 }])
  for _ in 0..3 { _ = allocator.look_with([0]) }
  for core in [2, 1] {
    expect allocator.look_with([0, 1]) == [loan(core, to: 1, from: :service(0))]
  }

  expect allocator.look_with([0, 1]) == [] and allocator.look_with([1]) == []
}

test "a service gets one core at a look, so another may get an extra one while it's still short" {
  var allocator = started(4, [Service { guarantee: 3 }, Service {}])
  expect allocator.look_with([0, 1]) == [loan(0, to: 0), loan(1, to: 1)]
  expect allocator.look_with([0, 1]) == [loan(2, to: 0), loan(3, to: 1)]
  expect allocator.looks_with([0, 1], 4, 20) == [(4, loan(3, to: 0, from: :service(1)))]
}

test "services that stay congested share the extra cores, and then stop trading them" {
  var allocator = started(6, [Service { guarantee: 1 }, Service {}])
  for _ in 0..6 { _ = allocator.look_with([0]) }
  for _ in 0..2 { expect allocator.look_with([0, 1]).size == 1 }
  expect allocator.look_with([0, 1]) == []
  expect allocator.count(:service(0)) == 4 and allocator.count(:service(1)) == 2
}

test "services with an equal claim on one core take turns" {
  var allocator = started(1, List.filled(3, Service {}))
  for turn in 0..6 {
    expect allocator.look_with([0, 1, 2]).map(grant => grant.to) == [:service(turn % 3)]
    allocator.release(0, :service(turn % 3))
  }
}

// Service 0 has no guarantee, and has core 0. Service 1 has the next two, one of them an extra one.
fn with_one_extra_each(background_guarantee: Size, last: Service) -> Allocator {
  var allocator =
    Allocator.new(3, [Service {}, Service { guarantee: 1 }, last], background_guarantee)
  allocator.set_background_demand(0)
  expect allocator.looks_with([0], 1, 2) == [(2, loan(0, to: 0, from: :idle))]
  expect allocator.look_with([]) == []
  expect allocator.looks_with([1], 4, 5)
    == [(4, loan(1, to: 1, from: :idle)), (5, loan(2, to: 1, from: :idle))]
  expect allocator.look_with([]) == []
  allocator
}

test "among services with equally many extras, one with a single core loses it last" {
  var allocator = with_one_extra_each(background_guarantee: 0, Service { guarantee: 1 })
  expect allocator.looks_with([2], 7, 20) == [(7, loan(2, to: 2, from: :service(1)))]
}

test "background work's floor takes a service's only core last too, even within one look" {
  var allocator = with_one_extra_each(background_guarantee: 2, Service {})
  allocator.set_background_demand(2)
  expect allocator.look_with([])
    == [to_background(2, from: :service(1)), to_background(0, from: :service(0))]
}

test "a guarantee still takes a service's only core, if nobody else has an extra one" {
  var allocator = Allocator.new(2, [Service {}, Service { guarantee: 2 }])
  allocator.set_background_demand(0)
  expect allocator.looks_with([0], 1, 2) == [(2, loan(0, to: 0, from: :idle))]
  expect allocator.look_with([]) == []
  expect allocator.looks_with([1], 4, 20)
    == [(4, loan(1, to: 1, from: :idle)), (5, loan(0, to: 1, from: :service(0)))]
}

// Background work's floor.

// Four cores after five looks, of which a congested service has all that background work can spare.
fn down_to_the_floor() -> Allocator {
  var allocator = started(4, [Service { guarantee: 1 }], background_guarantee: 2)
  expect allocator.count(:background) == 4
  for core in [2, 3] { expect allocator.look_with([0]) == [loan(core, to: 0)] }

  for _ in 0..2 { expect allocator.look_with([0]) == [] }
  allocator
}

// The same, but background work has no demand, so the service has every core.
fn all_lent_out() -> Allocator {
  var allocator = Allocator.new(4, [Service { guarantee: 1 }], background_guarantee: 2)
  allocator.set_background_demand(0)
  expect allocator.look_with([0]) == []
  for core in 0..4 {
    expect allocator.look_with([0]) == [loan(core, to: 0, from: :idle)]
  }

  allocator
}

test "background work keeps its floor" { expect down_to_the_floor().count(:background) == 2 }

test "background work's floor is the cores that it has had longest" {
  var allocator = Allocator.new(4, [Service { guarantee: 1 }], background_guarantee: 2)
  expect allocator.look_with([0]) == List.filled_by(4, core => to_background(core))
  expect allocator.looks_with([0], 2, 20) == [(2, loan(2, to: 0)), (3, loan(3, to: 0))]
}

test "when background work releases one of the floor's cores, its next oldest joins the floor" {
  var allocator = started(4, [Service { guarantee: 1 }], background_guarantee: 2)
  allocator.release(0, :background)
  allocator.set_background_demand(3)
  expect allocator.looks_with([0], 2, 20) == [(2, loan(0, to: 0, from: :idle)), (3, loan(3, to: 0))]
}

test "the floor shrinks and grows with demand, and its newest cores become spare first" {
  var allocator = started(4, [Service { guarantee: 1 }], background_guarantee: 3)
  expect allocator.looks_with([0], 2, 3) == [(2, loan(3, to: 0))]
  allocator.set_background_demand(1)
  expect allocator.looks_with([0], 4, 6) == [(4, loan(1, to: 0)), (5, loan(2, to: 0))]
  allocator.set_background_demand(4)
  expect allocator.look_with([0])
    == [to_background(2, from: :service(0)), to_background(1, from: :service(0))]
  allocator.set_background_demand(2)
  expect allocator.looks_with([0], 8, 20) == [(8, loan(1, to: 0, is_warm: true))]
}

test "a warm core isn't spare while background work is at its floor" {
  var allocator = started(2, [Service {}], background_guarantee: 1)
  _ = allocator.look_with([0])
  allocator.release(1, :service(0))
  _ = allocator.look_with([])
  allocator.release(0, :background)
  expect allocator.look_with([0]) == [loan(0, to: 0, from: :idle)]
}

test "one of the floor's cores isn't spare, even if it's warm and background work has others" {
  var allocator = Allocator.new(2, List.filled(2, Service {}), background_guarantee: 1)
  allocator.set_background_demand(0)
  expect allocator.looks_with([0, 1], 1, 2)
    == [(2, loan(0, to: 0, from: :idle)), (2, loan(1, to: 1, from: :idle))]
  for core in 0..2 { allocator.release(core, :service(core)) }
  allocator.set_background_demand(2)
  expect allocator.looks_with([], 3, 4) == List.filled_by(2, core => (3, to_background(core)))
  expect allocator.looks_with([0], 5, 20) == [(5, loan(1, to: 0))]
}

test "a guarantee that background work can't use is lent out, and comes back with its demand" {
  var allocator = all_lent_out()
  for (demand, core) in [(1, 3), (4, 2)] {
    allocator.set_background_demand(demand)
    expect allocator.look_with([0]) == [to_background(core, from: :service(0))]
  }

  expect allocator.look_with([0]) == []
}

test "a service below its guarantee goes first, and then background work gets its whole floor" {
  var allocator =
    Allocator.new(6, List.filled(2, Service { guarantee: 1 }), background_guarantee: 2)
  allocator.set_background_demand(0)
  for look in 1..=6 {
    allocator.look([Counters { added: 1 }, Counters { added: u64(Int(look == 6)) }], _ => {})
  }

  expect allocator.owners() == List.filled(5, Owner.service(0)) + [Owner.idle]
  allocator.set_background_demand(6)
  expect allocator.look_with([0, 1]) == [
    loan(5, to: 1, from: :idle),
    to_background(4, from: :service(0)),
    to_background(3, from: :service(0)),
  ]
}

test "background work's floor goes before an extra core, even a warm one" {
  var allocator = all_lent_out()
  allocator.release(1, :service(0))
  allocator.set_background_demand(2)
  expect allocator.look_with([0]) == [to_background(1), to_background(3, from: :service(0))]
}

// Changing the terms.

test "new guarantees have to fit, and move no core until the next look" {
  var allocator = down_to_the_floor()
  services: List<Service> = [Service { guarantee: 3 }]
  expect allocator.change_to(services, background_guarantee: 2) fails :guarantees_exceed_cores
  expect allocator.look_with([0]) == []
  expect allocator.change_to(services, background_guarantee: 1) == []
  expect allocator.terms() == Terms { services, background_guarantee: 1 }
  expect allocator.look_with([0]) == [loan(1, to: 0)]
  expect allocator.look_with([0]) == []
}

test "a lower limit takes a service's newest cores at once, and they stay warm" {
  var allocator = all_lent_out()
  expect allocator.change_to([Service { guarantee: 1, limit: 2 }], background_guarantee: 2) == [
    Grant { core: 3, from: :service(0), to: :idle },
    Grant { core: 2, from: :service(0), to: :idle },
  ]

  expect allocator.look_with([0]) == []
  expect allocator.change_to([Service { guarantee: 1 }], background_guarantee: 2) == []
  expect allocator.look_with([0]) == [loan(2, to: 0, from: :idle, is_warm: true)]
}

test "the lowest-numbered service loses its cores first, and a paused one gets none" {
  var allocator = started(2, List.filled(2, Service {}))
  for service in [1, 0] { _ = allocator.look_with([service]) }
  expect allocator.change_to(List.filled(2, Service { limit: 0 })).map(grant => grant.core)
    == [1, 0]
  expect allocator.look_with([0, 1]).map(grant => grant.to) == [:background, :background]
}

test "a core that's no longer guaranteed can be taken, even on a machine that had no extras" {
  var allocator = started(1, [Service { guarantee: 1 }, Service {}])
  for _ in 0..2 { _ = allocator.look_with([0, 1]) }
  expect allocator.change_to([Service {}, Service { guarantee: 1 }]) == []
  expect allocator.look_with([0, 1]) == [loan(0, to: 1, from: :service(0))]
}

test "a lower guarantee doesn't restart the time that breaks a tie for the most extras" {
  others = List.filled(2, Service { guarantee: 1 })
  for (is_lowered, core, loser) in [(true, 1, 0), (false, 3, 1)] {
    var allocator = Allocator.new(4, [Service { guarantee: 2 }] + others)
    allocator.set_background_demand(0)
    expect allocator.looks_with([0], 1, 3)
      == [(2, loan(0, to: 0, from: :idle)), (3, loan(1, to: 0, from: :idle))]
    expect allocator.look_with([]) == []
    expect allocator.looks_with([1], 5, 6)
      == [(5, loan(2, to: 1, from: :idle)), (6, loan(3, to: 1, from: :idle))]
    if is_lowered {
      expect allocator.change_to([Service { guarantee: 1 }] + others) == []
    }

    expect allocator.look_with([]) == []
    expect allocator.looks_with([2], 8, 20) == [(8, loan(core, to: 2, from: :service(loser)))]
  }
}

test "refused terms change nothing, even if they begin with a limit that would take a core" {
  var allocator = started(2, List.filled(2, Service {}), background_guarantee: 1)
  _ = allocator.look_with([0])
  (terms, paused) = (allocator.terms(), Service { limit: 0 })
  expect allocator.change_to([
    paused,
    Service { guarantee: 1, limit: 0 },
  ]) fails :limit_below_guarantee(1)
  expect allocator.change_to(
    [paused, paused],
    background_guarantee: 3,
  ) fails :guarantees_exceed_cores
  expect allocator.change_to([paused]) fails :service_count
  expect allocator.change_to([paused, paused, paused]) fails :service_count
  expect allocator.change_to([paused, Service { queues: 2 }]) fails :queue_count(1)
  expect allocator.change_to([Service { queues: 0 }, Service { queues: 2 }]) fails :queue_count(0)

  // Terms with both kinds of fault get the error that setup would give.
  expect allocator.change_to([Service { guarantee: 3 }]) fails :guarantees_exceed_cores
  expect allocator.terms() == terms and allocator.owners() == [:background, :service(0)]
}

// Settling.

test "a service that's lent a core is lent no extra one while it settles" {
  for (settling_looks, looks) in [(2, [2, 5, 8, 11]), (0, [2, 3, 4, 5])] {
    var allocator = started(4, [Service { guarantee: 1 }], settling_looks: settling_looks)
    expect allocator.looks_with([0], 2, 20)
      == List.filled_by(4, core => (looks[core], loan(core, to: 0)))
  }
}

test "each service settles on its own" {
  var allocator = started(4, List.filled(2, Service {}), settling_looks: 2)
  expect allocator.look_with([0]) == [loan(0, to: 0)]
  expect allocator.looks_with([0, 1], 3, 20)
    == [(3, loan(1, to: 1)), (5, loan(2, to: 0)), (6, loan(3, to: 1))]
}

test "looks count toward settling while the service is quiet" {
  var allocator = started(2, [Service {}], settling_looks: 2)
  expect allocator.look_with([0]) == [loan(0, to: 0)]
  expect allocator.looks_with([], 3, 4) == []
  expect allocator.look_with([0]) == [loan(1, to: 0)]
}

test "a release doesn't end settling, and the core goes to background work meanwhile" {
  var allocator = started(2, [Service {}], settling_looks: 3)
  expect allocator.look_with([0]) == [loan(0, to: 0)]
  allocator.release(0, :service(0))
  expect allocator.looks_with([0], 3, 6)
    == [(3, to_background(0)), (6, loan(0, to: 0, is_warm: true))]
}

test "a change of terms doesn't end or restart settling" {
  var allocator = started(4, [Service { guarantee: 1 }], settling_looks: 2)
  expect allocator.looks_with([0], 2, 3) == [(2, loan(0, to: 0))]
  expect allocator.change_to([Service { guarantee: 1, limit: 2 }]) == []
  expect allocator.looks_with([0], 4, 20) == [(5, loan(1, to: 0))]
}

test "a settling service loses extra cores, and the one that takes them settles too" {
  var allocator = started(4, List.filled(2, Service {}), settling_looks: 1)
  expect allocator.looks_with([0], 2, 8)
    == List.filled_by(4, core => (2 + 2 * core, loan(core, to: 0)))
  expect allocator.looks_with([0, 1], 9, 20)
    == [(9, loan(3, to: 1, from: :service(0))), (11, loan(2, to: 1, from: :service(0)))]
}

test "a settling service below its guarantee still goes first, and then settles afresh" {
  var allocator = started(4, [Service { guarantee: 2 }, Service { limit: 1 }], settling_looks: 2)
  expect allocator.look_with([0]) == [loan(0, to: 0)]
  expect allocator.looks_with([0, 1], 3, 20)
    == [(3, loan(1, to: 0)), (3, loan(2, to: 1)), (6, loan(3, to: 0))]
}

test "even the longest settling time doesn't keep a service from its guarantee" {
  var allocator = started(3, [Service { guarantee: 1 }], settling_looks: 1 << 56)
  expect allocator.looks_with([0], 2, 9) == [(2, loan(0, to: 0))]
  allocator.release(0, :service(0))
  expect allocator.looks_with([0], 10, 19) == [(10, loan(0, to: 0, from: :idle, is_warm: true))]
  expect allocator.change_to([Service { guarantee: 2 }]) == []
  expect allocator.looks_with([0], 20, 29) == [(20, loan(1, to: 0))]
}
