// Who goes first, and who may lose a core, when there aren't enough for everyone.
//
// Both go by a service's surplus, which is its cores less its guarantee. That's negative while the
// service is below its guarantee, and counts its extra cores when it's above.
import sorted

// A congested service that could use another core.
pub data Asker {
  service: Size = 0,
  surplus: Int = 0,
  last_turn: Int = 0,  // Grows with the time of its last grant, and differs from every other's.
}

pub inline fn goes_before(a: Asker, b: Asker) -> Bool {
  // Nobody is served an extra core ahead of a service that's below its guarantee.
  claim if a.surplus < 0 <= b.surplus { result }
  claim if b.surplus < 0 <= a.surplus { not result }

  // This compares surpluses and then last turns, so that equals take turns, but has no branch.
  a.surplus - Int(a.last_turn < b.last_turn) < b.surplus
}

// Most looks have very few askers. Up to this many are put in order without a branch.
const few = 4

// The services that are asking for a core at one look. It has room for all of them from the start,
// and for some padding, so that a look never allocates.
pub type Line {
  askers: List<Asker>,
  pub readonly services: List<Size>,  // After a sort, the askers in order.
}

pub fn Line.new(service_count: Size) -> Line {
  Line {
    askers: List.filled(service_count + few, Asker {}),
    services: List.filled(service_count + few, 0),
  }
}

pub inline fn Line.put(edit self, at: Size, asker: Asker) { @askers[at] = asker }

// Puts the first `count` askers in the order that they're to be served.
pub inline fn Line.sort(edit self, count: Size) {
  if count == 0 { return }
  if count > few { return @sort_many(count) }

  // The line is padded with askers that go last. Each one's place is how many go before it.
  edit padding = @askers[count..count + few]
  for k in 0..few { padding[k].surplus = Int.max_value() }
  askers = @askers[..few]
  (a, b, c, d) = (askers[0], askers[1], askers[2], askers[3])
  (ba, ca, da) = (Int(goes_before(b, a)), Int(goes_before(c, a)), Int(goes_before(d, a)))
  (cb, db, dc) = (Int(goes_before(c, b)), Int(goes_before(d, b)), Int(goes_before(d, c)))
  edit services = @services[..few]
  services[ba + ca + da] = a.service
  services[1 - ba + cb + db] = b.service
  services[2 - ca - cb + dc] = c.service
  services[3 - da - db - dc] = d.service
}

fn Line.sort_many(edit self, count: Size) {
  sorted.sort_unstable(edit @askers[..count], goes_before)
  for place in 0..count { @services[place] = @askers[place].service }
}

// Whether a congested service may take a core from another service, if none is spare.
pub fn may_take(asker_surplus: Int, donor_surplus: Int) -> Bool {
  // A guaranteed core is never taken.
  claim if result { donor_surplus > 0 }

  // An extra core always gives way to a guarantee.
  claim if asker_surplus < 0 < donor_surplus { result }

  // The donor isn't left behind the asker, so the two can't pass a core back and forth.
  claim if result { donor_surplus - 1 >= asker_surplus + 1 }

  donor_surplus > 0 and asker_surplus < donor_surplus - 1
}
