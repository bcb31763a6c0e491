// What's true partway through a change of terms, and the lemmas that carry it along.
part of corelend

// Whether the services before `done` are within their new limits, and none has lost more than that
// takes.
spec fn Allocator.has_shed(self, bounds: [Bounds], done: Int, before: Allocator) -> Bool {
  lists_losses(@grants, from: before.cores.owners, to: @cores.owners)
    and @cores.remembers_services(before.cores)
    and @cores.background == before.cores.background
    and @has_only_moved_cores(before)
    and bounds.size == @cores.holdings.size == before.cores.holdings.size
    and (every service, each in bounds {
      (had, has) = (before.cores.holdings[service].count, @cores.holdings[service].count)
      min(had, each.limit) <= has <= had and (service >= done or has <= each.limit)
    })
    and (identical(@cores, before.cores)
      or any service, each in bounds { before.cores.holdings[service].count > each.limit })
}

// These two carry `has_shed`'s first two parts from one lost core to the next.
proof fn nothing_lost(start: Cores) { claim start.remembers_services(start) }

proof fn core_lost(grants: [Grant], grant: Grant, start: Cores, before: Cores, after: Cores) {
  require lists_losses(grants, from: start.owners, to: before.owners)
  require grant.from is :service(_)
    and grant.to == :idle
    and before.owners.get(grant.core) == grant.from
  require after.owners == before.owners.with_item_at(grant.core, :idle)
  require before.remembers_services(start) and after.remembers_services(before)

  claim lists_losses(grants + [grant], from: start.owners, to: after.owners)
  claim after.remembers_services(start)
}
