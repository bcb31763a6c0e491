// Counts the looks that each service still has to settle for, since it was last lent a core.

pub type Settling {
  pub readonly looks: Size,  // The settling time.

  // Keeping when each service will have settled saves counting them all down at every look.
  looks_taken: Int = 0,
  ends: List<Int>,
}

pub fn Settling.new(looks: Size, service_count: Size) -> Settling {
  Settling { looks, ends: List.filled(service_count, 0) }
}

pub inline fn Settling.includes(self, service: Size) -> Bool {
  @looks > 0 and @looks_taken < @ends[service]
}

// Counts a look that has just ended, given the services that it lent a core.
pub inline fn Settling.count_look(edit self, lent: [Size]) {
  if @looks == 0 { return }
  @looks_taken += 1
  for service in lent { @ends[service] = @looks_taken + @looks }
}
