// Ranks the services that have extra cores, for a look that has run out of spare ones. Most looks
// never do, so the ranking is made when it's needed, and isn't kept up as cores change hands.

pub data Donor {
  service: Size = 0,
  guarantee: Size = 0,
  extras: Int = 0,
  since: Int = 0,  // When it came to have that many, by any clock.
}

// The first `count` donors are a binary heap, with the richest at the top. It has room for every
// service from the start, so that a look never allocates.
pub type Donors {
  heap: List<Donor>,
  count: Size = 0,
  pub readonly ranked: ProofOnly<List<Donor?>>,  // Each service's entry, or none if it has none.
}
  claim @count <= @heap.size == @ranked.size and is_heap(@heap[..@count], from: 0)

  // The heap has each ranked service once.
  claim every donor in @heap[..@count] { @has_entry(donor) }
  claim every service, entry in @ranked {
    @heap[..@count].count(donor => donor.service == service) == Int(entry is not none)
  }
  claim every method { @ranked.size == old @ranked.size }

const no_entry: Donor? = none

pub fn Donors.new(service_count: Size) -> Donors {
  claim result.ranked.size == service_count

  Donors {
    heap: List.filled(service_count, Donor {}),
    ranked: proof_only(range_list(0, service_count).map(_ => no_entry)),
  }
}

// Starts afresh, with the services that have at least `least_extras`.
pub fn Donors.rank(edit self, least_extras: Int, donor_at: fn(Size) -> Donor) {
  proved require every service in 0..@ranked.size { donor_at(service).service == service }

  claim every service, entry in @ranked { entry == donor_at(service).entry_if(least_extras) }

  var count = 0
  for service in 0..@heap.size {
    invariant every each in 0..service { @ranked[each] == donor_at(each).entry_if(least_extras) }

    // The heap has only the entries of the services so far.
    invariant every donor in @heap[..count] {
      donor.service < service and @ranked[donor.service] == donor
    }

    // Each service so far is in the heap once if it's ranked, and otherwise isn't there.
    invariant every each in 0..service {
      @heap[..count].count(donor => donor.service == each) == Int(@ranked[each] is not none)
    }

    donor = donor_at(service)
    @heap[count] = donor
    count += Int(donor.extras >= least_extras)
    @ranked = proof_only(@ranked.with_item_at(service, donor.entry_if(least_extras)))
  }

  @count = count
  spec unordered = @heap[..count]
  make_heap(edit @heap[..count])
  prove every each in 0..@ranked.size {
    @heap[..count].count(donor => donor.service == each)
      == unordered.count(donor => donor.service == each)
  } by {
    same_entries(@heap[..count], unordered, each)
  }
}

// Of the services with the most extra cores, returns the one that has had that many for longest.
// But one with a single core comes last, since its work would stop without that.
pub fn Donors.richest(self) -> Donor? {
  claim result == @top()
  claim if result is some(donor) {
    @has_at_top(donor)
  } else {
    every entry in @ranked { entry is none }
  }

  proof top_is_richest(@heap[..@count])
  if @count > 0 { @heap[0] } else { none }
}

// Call this when the richest has just lost a core.
pub fn Donors.charge_richest(edit self, now: Int) {
  proved require @top() is not none

  claim (old self).top() is some(richest) and @has_charged(richest.service, old self)

  poorer = Donor { ..@heap[0], extras: @heap[0].extras - 1, since: now }
  spec unordered = @heap[..@count].with_item_at(0, poorer)
  @ranked = proof_only(@ranked.with_item_at(poorer.service, poorer))
  sink(edit @heap[..@count], 0, poorer)
  prove is_permutation(@heap[..@count], unordered)
}

fn make_heap(edit donors: [Donor]) {
  claim is_heap(donors, from: 0) and is_permutation(donors, old donors)

  for at in reverse 0..donors.size / 2 {
    // The heap grows from its leaves toward the top.
    invariant is_heap(donors, from: at) and is_permutation(donors, old donors)

    sink(edit donors, at, donors[at])
  }
}

// Replaces the donor at `from`, and moves the new one down to where it belongs.
fn sink(edit heap: [Donor], from: Size, donor: Donor) {
  proved require from < heap.size and is_heap(heap, from: from + 1)

  claim is_heap(heap, from) and is_permutation(heap, (old heap).with_item_at(from, donor))

  var at = from
  while 2 * at + 1 < heap.size {
    // `at` is a gap, which the new donor will fill.
    invariant is_permutation(heap.with_item_at(at, donor), (old heap).with_item_at(from, donor))
    invariant if at == from {
      is_heap(heap, from: from + 1)
    } else {
      is_heap(heap, from) and heap[at].wealth() >= donor.wealth()
    }

    left = 2 * at + 1
    child = left + Int(left + 1 < heap.size and is_richer(heap[left + 1], heap[left]))
    if not is_richer(heap[child], donor) { break }
    heap[at] = heap[child]
    at = child
  }

  heap[at] = donor
}

// Compares extras, then whether each has several cores, and then how long it has had that many. The
// earlier `since` wins, so those two swap sides. Negating them would take a test for overflow.
fn is_richer(a: Donor, b: Donor) -> Bool {
  (b.extras, b.has_several(), a.since) < (a.extras, a.has_several(), b.since)
}

// This is `@guarantee + @extras > 1`, rearranged so that it needs no test for overflow.
fn Donor.has_several(self) -> Bool { @extras > 1 - @guarantee }

// The claims above are written in these terms.

// What `richest` returns.
pub spec fn Donors.top(self) -> Donor? {
  if @count > 0 { @heap[0] } else { none }
}

pub spec fn Donors.has_entry(self, donor: Donor) -> Bool {
  donor.service < @ranked.size and @ranked[donor.service] == donor
}

// Whether a donor is ranked, and no other is wealthier.
pub spec fn Donors.has_at_top(self, donor: Donor) -> Bool {
  @has_entry(donor)
    and every entry in @ranked { entry is not some(other) or other.wealth() <= donor.wealth() }
}

// Whether one service is ranked with an extra core fewer, and the others are as they were.
pub spec fn Donors.has_charged(self, loser: Int, before: Donors) -> Bool {
  @ranked.size == before.ranked.size and every service, entry in @ranked {
    if service == loser {
      before.ranked[service] is some(was)
        and entry is some(donor)
        and donor.extras == was.extras - 1
        and donor.guarantee == was.guarantee
    } else {
      entry == before.ranked[service]
    }
  }
}

pub spec fn Donor.entry_if(self, least_extras: Int) -> Donor? {
  if @extras >= least_extras { self } else { none }
}

// This orders services by their extras, and then by whether they have several cores.
pub spec fn Donor.wealth(self) -> Int { 2 * @extras + Int(@guarantee + @extras > 1) }

// Whether no donor at `from` or after it is poorer than its children.
spec fn is_heap(heap: [Donor], from: Int) -> Bool {
  every child in 1..heap.size {
    parent = (child - 1) / 2
    parent < from or heap[child].wealth() <= heap[parent].wealth()
  }
}

proof fn top_is_richest(heap: [Donor]) {
  require is_heap(heap, from: 0)
  claim every at in 0..heap.size { heap[at].wealth() <= heap[0].wealth() }
}

proof fn same_entries(a: [Donor], b: [Donor], service: Int) {
  require is_permutation(a, b)
  claim a.count(donor => donor.service == service) == b.count(donor => donor.service == service)
}
