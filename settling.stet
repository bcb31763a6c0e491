// Counts the looks that each service still has to settle for, since it was last lent a core.

pub type Settling {
  pub readonly looks: Size,  // The settling time.

  // Keeping when each service will have settled saves counting them all down at every look.
  looks_taken: Int = 0,
  pub readonly ends: List<Int>,
}
  claim every end in @ends { end <= @looks_taken + @looks }
  claim every method { @looks == old @looks and @ends.size == old @ends.size }

pub fn Settling.new(looks: Size, service_count: Size) -> Settling {
  claim result.looks == looks and result.ends.size == service_count
  claim every service in 0..service_count { result.looks_left(service) == 0 }

  Settling { looks, ends: List.filled(service_count, 0) }
}

pub inline fn Settling.includes(self, service: Size) -> Bool {
  claim result == (@looks_left(service) > 0)

  @looks > 0 and @looks_taken < @ends[service]
}

// Counts a look that has just ended, given the services that it lent a core.
pub inline fn Settling.count_look(edit self, lent: [Size]) {
  proved require every service in lent { service < @ends.size }

  claim every service in 0..@ends.size {
    @looks_left(service)
      == if lent.has(service) { @looks } else { max((old self).looks_left(service) - 1, 0) }
  }

  if @looks == 0 { return }
  @looks_taken += 1
  for service in lent { @ends[service] = @looks_taken + @looks }
}

// The claims above are written in these terms.

pub spec fn Settling.looks_left(self, service: Int) -> Int {
  claim 0 <= result <= @looks

  if @ends.get(service) is some(end) { max(end - @looks_taken, 0) } else { 0 }
}
