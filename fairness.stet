// Who goes first, and who may lose a core, when there aren't enough for everyone.
//
// Both go by a service's surplus, which is its cores less its guarantee. That's negative while the
// service is below its guarantee, and counts its extra cores when it's above.

// A congested service that could use another core.
pub data Asker {
  service: Size = 0,
  surplus: Int = 0,
  last_turn: Int = 0,  // Grows with the time of its last grant, so that equals take turns.
}

pub fn goes_before(a: Asker, b: Asker) -> Bool {
  // Nobody is served an extra core ahead of a service that's below its guarantee.
  claim if a.surplus < 0 <= b.surplus { result }
  claim if b.surplus < 0 <= a.surplus { not result }

  (a.surplus, a.last_turn, a.service) < (b.surplus, b.last_turn, b.service)
}

// Whether a congested service may take a core from another service, if none is spare.
pub fn may_take(asker_surplus: Int, donor_surplus: Int) -> Bool {
  // A guaranteed core is never taken.
  claim if result { donor_surplus > 0 }

  // An extra core always gives way to a guarantee.
  claim if asker_surplus < 0 < donor_surplus { result }

  // The donor isn't left behind the asker, so the two can't pass a core back and forth.
  claim if result { donor_surplus - 1 >= asker_surplus + 1 }

  donor_surplus > 0 and asker_surplus < donor_surplus - 1
}
