// The steps of `Allocator.look`, in the order that it takes them. Their `start` is the cores as the
// look found them, and is only for proofs.
part of corelend

// Puts the congested services that may have another core in `line`, in the order that they're to
// be served, and returns how many there are. It leaves out those that have no hope of one, so that
// an overloaded machine doesn't sort them all at every look.
fn Allocator.find_askers(edit self, counters: [Counters]) -> Size {
  claim result <= @line.services.size and (old self).is_line_for(@line.services[..result], counters)
  claim identical(self, Allocator { ..old self, watch: @watch, line: @line })
  claim congestion.remembers(@watch.added_at_last_look, counters)

  has_spare_core = @cores.spare_count(@floor()) > 0
  var count = 0
  @watch.look(counters, service => {
    // The line has each service that asks, of those that the watch has reported so far.
    invariant 0 <= count <= @line.askers.size
      and @line.askers[..count] == (old self).askers_among(@watch.reported)

    spec found = @line.askers[..count]
    (holding, bounds) = (@cores.holdings[service], @bounds[service])
    surplus = holding.count - bounds.guarantee
    if has_spare_core or fairness.may_take(surplus, @extras_bound) {
      @line.put(count, Asker { service, surplus, last_turn: holding.last_gain })

      // A guarantee is met even while its service is settling.
      is_held_back = @settling.includes(service) and surplus >= 0
      count += Int(holding.count < bounds.limit and not is_held_back)
    }

    prove @line.askers[..count]
      == if (old self).asks(service) { found + [(old self).asker(service)] } else { found }
  })

  spec askers = @line.askers[..count]
  @line.sort(count)
  proof sorted_askers_are_the_line(old self, @watch.reported, askers, @line, counters)
  count
}

// Makes the look's first grants: to the `count` askers, for as long as there's a core for the next,
// and to background work if it's short of its floor. Returns how many askers it served.
inline fn Allocator.serve_line(edit self, count: Size, on_grant: fn(Grant)) -> Size {
  spec line = (old @line).services[..count]

  proved require count <= @line.services.size and @may_serve(line, @cores)

  claim @has_served_line(line, result, old @cores) and @has_only_moved_cores(old self)
  claim @cores.background_count() >= @background_floor()

  spec start = @cores
  @grants = proof_only([])
  proof nothing_granted(start, @services, @background_floor())

  // No asker can take background work below its floor, so it only needs a turn if it starts short.
  is_short = @cores.count(:background) < @floor()
  first = if is_short { @meet_guarantees(count, on_grant, proof_only(start)) } else { 0 }
  served = @serve(first, count, on_grant, proof_only(start))
  prove @has_served_line(line, served, start)
  served
}

// Serves those of the `count` askers that are below their guarantees, and then brings background
// work up to its floor. Returns how many askers it served.
fn Allocator.meet_guarantees(
  edit self,
  count: Size,
  on_grant: fn(Grant),
  start: ProofOnly<Cores>,
) -> Size {
  spec line = (old @line).services[..count]

  proved require count <= @line.services.size and @may_serve(line, start)
  proved require @grants == [] and identical(@cores, start) and @is_partway([], start)
  proved require @cores.background_count() < @background_floor()

  claim result <= count and @is_partway(line[..result], start)
  claim every service in line[result..] { @surplus_in(start, service) >= 0 }
  claim @cores.background_count() == @background_floor() and @has_only_moved_cores(old self)

  owed = @line.services[..count].find_where(service => @surplus(service) >= 0) else count
  prove every at, service in line { (at < owed) == (@surplus_in(start, service) < 0) }
  _ = @serve(0, owed, on_grant, start)
  prove @grants.size == owed
  spec before = self
  @lend_idle_cores(@floor(), on_grant, start)
  proof idle_cores_fill_floor(before, self, line[..owed], start)
  if @cores.count(:background) < @floor() {
    @reclaim_extra_cores(on_grant, proof_only(line[..owed]), start)
  }

  owed
}

// Gives a core to each of the askers from `first` up to `end`, for as long as there's one to give.
// Returns the place in the line that it got to.
inline fn Allocator.serve(
  edit self,
  first: Size,
  end: Size,
  on_grant: fn(Grant),
  start: ProofOnly<Cores>,
) -> Size {
  spec line = (old @line).services[..end]

  proved require first <= end <= @line.services.size and @is_turn_of(line, first, start)

  claim @has_served_all_it_can(line, first, result, start, old self)

  spare_end = min(end, first + @cores.spare_count(@floor()))
  @lend_spare_cores(first, spare_end, on_grant, start)
  if spare_end < end { @move_extra_cores(spare_end, end, on_grant, start) } else { end }
}

// Gives a spare core to each of the askers from `first` up to `end`.
inline fn Allocator.lend_spare_cores(
  edit self,
  first: Size,
  end: Size,
  on_grant: fn(Grant),
  start: ProofOnly<Cores>,
) {
  spec line = (old @line).services[..end]

  proved require first <= end <= @line.services.size and end - first <= @spare_count()
  proved require @is_turn_of(line, first, start)

  claim @is_partway(line, start) and @grants.size == old @grants.size + (end - first)
  claim @spare_count() == (old self).spare_count() - (end - first)
  claim @has_kept_floor(old self) and @has_only_moved_cores(old self)

  if first < end {
    @loosen_extras_bound()  // A spare core may go to the service that has the most extras already.
    spec before = self
    @cores.mark_floor(@floor())
    proof marking_moves_nothing(before, self, line[..first], start)
  }

  for at, service in @line.services[first..end] {
    invariant @is_partway(line[..first + at], start) and @grants.size == old @grants.size + at
    invariant @spare_count() == (old self).spare_count() - at
    invariant first == end
      or @cores.floor_count == min(@background_floor(), @cores.background_count())
    invariant @has_kept_floor(old self) and @has_only_moved_cores(old self) and @is_within_bounds()

    spec unsearched = self
    (core, is_warm) = @cores.best_spare(service)
    proof marking_moves_nothing(unsearched, self, line[..first + at], start)
    from: Owner = if @cores.owners[core] is :idle { :idle } else { :background }
    grant = Grant { core, from, to: :service(service), is_warm }

    prove service == line[first + at]
    proof next_asker_has_room(self, line, first + at, start)
    proof best_spare_suits(@cores, grant, service, @background_floor())
    spec before = self
    @cores.lend(core, service)
    announce(grant, on_grant, edit @grants)
    proof spare_core_granted(before, self, grant, line, first + at, start)
  }
}

// Serves the askers from `first` up to `end`, when no core is spare. Each gets the newest core of
// the service that has the most extras, if it may take that. Returns the place that it got to.
//
// The donors are ranked just once. An asker that's served ends up at most one core ahead of those
// after it, so none of them could take a core from it.
fn Allocator.move_extra_cores(
  edit self,
  first: Size,
  end: Size,
  on_grant: fn(Grant),
  start: ProofOnly<Cores>,
) -> Size {
  spec line = (old @line).services[..end]

  proved require first < end <= @line.services.size and @spare_count() == 0
  proved require @is_turn_of(line, first, start)

  claim @has_served_all_it_can(line, first, result, start, old self)

  least_extras = max(@surplus(@line.services[first]) + 2, 1)
  proof next_asker_has_room(self, line, first, start)
  @rank_donors(least_extras)
  for index in first..end {
    invariant @is_partway(line[..index], start) and @grants.size == old @grants.size + index - first
    invariant @spare_count() == 0 and @has_kept_floor(old self)
    invariant @has_only_moved_cores(old self) and @is_within_bounds()
    invariant every service in 0..@services.size {
      @is_ranked_right(service, line[..index], least_extras)
    }

    // If there's no core for this one, there's none for those after it, which have no fewer extras.
    asker = @line.services[index]
    prove @surplus_in(start, line[first]) <= @surplus_in(start, line[index])
    proof line_may_stop(self, line, index, start, least_extras)
    donor = @donors.richest() else return index
    if not fairness.may_take(@surplus(asker), donor.extras) { return index }

    proof richest_may_give(self, line, index, start, least_extras, donor)
    spec before = self
    @take_extra_core(donor, to: :service(asker), on_grant)

    spec served = line[..index]
    spec now_served = line[..index + 1]
    proof extra_core_granted(before, self, donor, :service(asker), served, now_served, start)
    proof donor_charged(before, self, donor.service, asker, served, now_served, least_extras)
  }

  end
}

// Brings background work up to its floor, when no core is idle. Each core that it takes is the
// newest of the service that then has the most extras.
fn Allocator.reclaim_extra_cores(
  edit self,
  on_grant: fn(Grant),
  served: ProofOnly<List<Size>>,
  start: ProofOnly<Cores>,
) {
  proved require @cores.idle_count == 0 and @cores.background_count() < @background_floor()
  proved require @is_partway(served, start)
    and every service in served { @surplus_in(start, service) < 0 }

  claim @is_partway(served, start)
  claim @cores.background_count() == @background_floor() and @has_only_moved_cores(old self)

  @rank_donors(least_extras: 1)
  for count in @cores.count(:background)..@floor() {
    invariant @is_partway(served, start) and @has_only_moved_cores(old self) and @is_within_bounds()
    invariant @cores.idle_count == 0 and @cores.background_count() == count
    invariant every service in 0..@services.size { @is_ranked_right(service, [], least_extras: 1) }

    proof floor_can_be_met(self)
    donor = @donors.richest() else panic("the guarantees fit the cores, so a service has extras")
    prove @is_richest(donor.service) and not served.has(donor.service)
    spec before = self
    @take_extra_core(donor, to: :background, on_grant)
    proof extra_core_granted(before, self, donor, :background, served, served, start)
  }
}

// Ranks the services that have at least `least_extras`.
inline fn Allocator.rank_donors(edit self, least_extras: Int) {
  claim every service, entry in @donors.ranked {
    if entry is some(donor) {
      least_extras <= donor.extras == @surplus_of(service)
        and donor.guarantee == @bounds[service].guarantee
    } else {
      @surplus_of(service) < least_extras
    }
  }

  claim identical(self, Allocator { ..old self, donors: @donors, extras_bound: @extras_bound })

  @donors.rank(least_extras, service => {
    (holding, guarantee) = (@cores.holdings[service], @bounds[service].guarantee)
    Donor { service, guarantee, extras: holding.count - guarantee, since: holding.last_change }
  })

  // A service that isn't ranked has fewer than `least_extras`.
  @extras_bound = max(@donors.richest()?.extras else 0, least_extras - 1)
}

// Gives the richest donor's newest core to an asker or to background work.
inline fn Allocator.take_extra_core(edit self, donor: Donor, to: Owner, on_grant: fn(Grant)) {
  proved require @cores.idle_count == 0
    and @donors.top() == donor
    and @surplus_of(donor.service) > 0
  proved require to == :background
    or (to is :service(asker) and @is_below_limit(asker) and @surplus_of(asker) < @extras_bound)

  claim @has_taken_extra_core(donor.service, to, old self)

  core = @cores.newest(donor.service)
  @cores.pass_on(core, to)
  @donors.charge_richest(@cores.holdings[donor.service].last_change)
  announce(Grant { core, from: :service(donor.service), to }, on_grant, edit @grants)
}

// Gives background work idle cores, until it has `wanted` cores in all or none is idle.
inline fn Allocator.lend_idle_cores(
  edit self,
  wanted: Size,
  on_grant: fn(Grant),
  start: ProofOnly<Cores>,
) {
  proved require @has_granted_well(start)

  claim @has_lent_idle_cores(old self, start)
  claim @cores.idle_count
    == old @cores.idle_count
      - max(min(old @cores.idle_count, wanted - (old @cores).background_count()), 0)

  for lent in 0..min(@cores.idle_count, wanted - @cores.count(:background)) {
    invariant @has_lent_idle_cores(old self, start) and @is_within_bounds()
    invariant @cores.idle_count == old @cores.idle_count - lent

    spec before = self
    grant = Grant { core: @cores.lend_to_background(), from: :idle, to: :background }
    announce(grant, on_grant, edit @grants)
    proof idle_core_granted(before, self, grant, start)
  }
}

inline fn Allocator.floor(self) -> Size { min(@background_guarantee, @background_demand) }

fn Allocator.surplus(self, service: Size) -> Int {
  @cores.holdings[service].count - @bounds[service].guarantee
}
