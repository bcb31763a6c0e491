// Ranks the services that have extra cores, for a look that has run out of spare ones. Most looks
// never do, so the ranking is made when it's needed, and isn't kept up as cores change hands.

pub data Donor {
  service: Size = 0,
  extras: Int = 0,
  since: Int = 0,  // When it came to have that many, by any clock.
}

// The first `count` donors are a binary heap, with the richest at the top. It has room for every
// service from the start, so that a look never allocates.
pub type Donors { heap: List<Donor>, count: Size = 0 }

pub fn Donors.new(service_count: Size) -> Donors {
  Donors { heap: List.filled(service_count, Donor {}) }
}

// Starts afresh, with the services that have at least `least_extras`.
pub fn Donors.rank(edit self, least_extras: Int, donor_at: fn(Size) -> Donor) {
  var count = 0
  for service in 0..@heap.size {
    donor = donor_at(service)
    @heap[count] = donor
    count += Int(donor.extras >= least_extras)
  }

  @count = count
  for at in reverse 0..count / 2 { @sink(at, @heap[at]) }
}

// Of the services with the most extra cores, returns the one that has had that many for longest.
pub fn Donors.richest(self) -> Donor? {
  if @count > 0 { @heap[0] } else { none }
}

// Call this when the richest has just lost a core.
pub fn Donors.charge_richest(edit self, now: Int) {
  @sink(0, Donor { ..@heap[0], extras: @heap[0].extras - 1, since: now })
}

fn Donors.sink(edit self, from: Size, donor: Donor) {
  var at = from
  while 2 * at + 1 < @count {
    left = 2 * at + 1
    child = left + Int(left + 1 < @count and is_richer(@heap[left + 1], @heap[left]))
    if not is_richer(@heap[child], donor) { break }
    @heap[at] = @heap[child]
    at = child
  }

  @heap[at] = donor
}

fn is_richer(a: Donor, b: Donor) -> Bool { (b.extras, a.since) < (a.extras, b.since) }
