// Knows which service has the most extra cores, without a search.
import ./chains { Chains }

// List n of `levels` has the services with n extra cores, in the order that they came to have that
// many. A service with none is in no list.
pub type Donors { levels: Chains, pub readonly most_extras: Size = 0 }

pub fn Donors.new(core_count: Size, service_count: Size) -> Donors {
  Donors { levels: Chains.new(service_count, core_count + 1) }
}

// Of the services with the most extra cores, returns the one that has had that many for longest.
pub fn Donors.richest(self) -> Size? { @levels.oldest(@most_extras) }

// Call this each time that a service gains or loses one core.
pub fn Donors.update(edit self, service: Size, surplus: Int) {
  if surplus > 0 { @levels.move_to(surplus, service) } else { @levels.remove(service) }
  if surplus > @most_extras {
    @most_extras = surplus
  } else if @most_extras > 0 and @richest() is none {
    @most_extras -= 1  // The service has just come down to that level.
  }
}
