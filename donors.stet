// Ranks the services that have extra cores, for a look that has run out of spare ones. Most looks
// never do, so the ranking is made when it's needed, and isn't kept up as cores change hands.

pub data Donor {
  service: Size = 0,
  guarantee: Size = 0,
  extras: Int = 0,
  since: Int = 0,  // When it came to have that many, by any clock.
}

// The first `count` donors are a binary heap, with the richest at the top. It has room for every
// service from the start, so that a look never allocates.
pub type Donors {
  heap: List<Donor>,
  count: Size = 0,
  pub readonly extras: ProofOnly<List<Int?>>,  // Each service's, or none if it isn't ranked.
  pub readonly guarantees: ProofOnly<List<Size>>,
}
  claim @count <= @heap.size == @extras.size and @guarantees.size == @extras.size
  claim is_heap(@heap[..@count], from: 0)

  // The heap has each ranked service once.
  claim every donor in @heap[..@count] {
    donor.service < @extras.size
      and @extras[donor.service] == donor.extras
      and @guarantees[donor.service] == donor.guarantee
  }
  claim every service, extras in @extras {
    @heap[..@count].count(donor => donor.service == service) == Int(extras is not none)
  }
  claim every method { @extras.size == old @extras.size }

const no_extras: Int? = none

pub fn Donors.new(service_count: Size) -> Donors {
  claim result.extras.size == service_count

  Donors {
    heap: List.filled(service_count, Donor {}),
    extras: proof_only(range_list(0, service_count).map(_ => no_extras)),
    guarantees: proof_only(range_list(0, service_count).map(_ => 0)),
  }
}

// Starts afresh, with the services that have at least `least_extras`.
pub fn Donors.rank(edit self, least_extras: Int, donor_at: fn(Size) -> Donor) {
  proved require every service in 0..@extras.size { donor_at(service).service == service }

  claim every service, extras in @extras { extras == donor_at(service).extras_if(least_extras) }
  claim every service, guarantee in @guarantees { guarantee == donor_at(service).guarantee }

  var count = 0
  for service in 0..@heap.size {
    invariant every each in 0..service { @extras[each] == donor_at(each).extras_if(least_extras) }

    // The heap has only the services so far, with their true extras.
    invariant every donor in @heap[..count] {
      donor.service < service
        and @extras[donor.service] == donor.extras
        and @guarantees[donor.service] == donor.guarantee
    }

    // Each service so far is in the heap once if it's ranked, and otherwise isn't there.
    invariant every each in 0..service {
      @heap[..count].count(donor => donor.service == each) == Int(@extras[each] is not none)
    }

    donor = donor_at(service)
    @heap[count] = donor
    count += Int(donor.extras >= least_extras)
    @extras = proof_only(@extras.with_item_at(service, donor.extras_if(least_extras)))
    @guarantees = proof_only(@guarantees.with_item_at(service, donor.guarantee))
  }

  @count = count
  spec unordered = @heap[..count]
  make_heap(edit @heap[..count])
  prove every each in 0..@extras.size {
    @heap[..count].count(donor => donor.service == each)
      == unordered.count(donor => donor.service == each)
  } by {
    same_entries(@heap[..count], unordered, each)
  }
}

// Of the services with the most extra cores, returns the one that has had that many for longest.
// But one with a single core comes last, since its work would stop without that.
pub fn Donors.richest(self) -> Donor? {
  claim result?.service == @top()
  claim if result is some(donor) {
    donor.service < @extras.size
      and @extras[donor.service] == donor.extras
      and @guarantees[donor.service] == donor.guarantee
  }

  claim every service, extras in @extras {
    if extras is some(count) {
      result is some(donor) and wealth(count, @guarantees[service]) <= donor.wealth()
    }
  }

  proof top_is_richest(@heap[..@count])
  if @count > 0 { @heap[0] } else { none }
}

// Call this when the richest has just lost a core.
pub fn Donors.charge_richest(edit self, now: Int) {
  proved require @top() is not none

  claim @guarantees == old @guarantees
  claim every service, extras in @extras {
    was = (old @extras)[service]
    if service == (old self).top() {
      was is some(had) and extras is some(has) and has == had - 1
    } else {
      extras == was
    }
  }

  poorer = Donor { ..@heap[0], extras: @heap[0].extras - 1, since: now }
  spec ranked = @heap[..@count].with_item_at(0, poorer)
  @extras = proof_only(@extras.with_item_at(poorer.service, poorer.extras))
  sink(edit @heap[..@count], 0, poorer)
  prove is_permutation(@heap[..@count], ranked)
}

fn make_heap(edit donors: [Donor]) {
  claim is_heap(donors, from: 0) and is_permutation(donors, old donors)

  for at in reverse 0..donors.size / 2 {
    // The heap grows from its leaves toward the top.
    invariant is_heap(donors, from: at) and is_permutation(donors, old donors)

    sink(edit donors, at, donors[at])
  }
}

// Replaces the donor at `from`, and moves the new one down to where it belongs.
fn sink(edit heap: [Donor], from: Size, donor: Donor) {
  proved require from < heap.size and is_heap(heap, from: from + 1)

  claim is_heap(heap, from) and is_permutation(heap, (old heap).with_item_at(from, donor))

  var at = from
  while 2 * at + 1 < heap.size {
    // `at` is a gap, which the new donor will fill.
    invariant is_permutation(heap.with_item_at(at, donor), (old heap).with_item_at(from, donor))
    invariant if at == from {
      is_heap(heap, from: from + 1)
    } else {
      is_heap(heap, from) and heap[at].wealth() >= donor.wealth()
    }

    left = 2 * at + 1
    child = left + Int(left + 1 < heap.size and is_richer(heap[left + 1], heap[left]))
    if not is_richer(heap[child], donor) { break }
    heap[at] = heap[child]
    at = child
  }

  heap[at] = donor
}

fn is_richer(a: Donor, b: Donor) -> Bool {
  (b.extras, b.has_several(), a.since) < (a.extras, a.has_several(), b.since)
}

fn Donor.has_several(self) -> Bool { @extras > 1 - @guarantee }

// The claims above are written in these terms.

// The service that `richest` returns.
pub spec fn Donors.top(self) -> Size? {
  if @count > 0 { @heap[0].service } else { none }
}

pub spec fn Donor.extras_if(self, least: Int) -> Int? {
  if @extras >= least { @extras } else { none }
}

// This orders services by their extras, and then by whether they have several cores.
pub spec fn wealth(extras: Int, guarantee: Int) -> Int { 2 * extras + Int(guarantee + extras > 1) }

pub spec fn Donor.wealth(self) -> Int { wealth(@extras, @guarantee) }

// Whether no donor at `from` or after it is poorer than its children.
spec fn is_heap(heap: [Donor], from: Int) -> Bool {
  every child in 1..heap.size {
    parent = (child - 1) / 2
    parent < from or heap[child].wealth() <= heap[parent].wealth()
  }
}

proof fn top_is_richest(heap: [Donor]) {
  require is_heap(heap, from: 0)
  claim every at in 0..heap.size { heap[at].wealth() <= heap[0].wealth() }
}

proof fn same_entries(a: [Donor], b: [Donor], service: Int) {
  require is_permutation(a, b)
  claim a.count(donor => donor.service == service) == b.count(donor => donor.service == service)
}
