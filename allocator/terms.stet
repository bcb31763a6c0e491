// The steps of `Allocator.new` and `Allocator.set_terms`.
part of corelend

fn check_promises(core_count: Size, services: [Service], background_guarantee: Size)
    fails InvalidSetup {
  claim succeeds == can_be_kept(services, core_count - background_guarantee)

  var unpromised = core_count
  for index, service in services {
    if not service.can_use(service.guarantee) { fail :limit_below_guarantee(index) }
    if service.guarantee > unpromised { fail :guarantees_exceed_cores }
    unpromised -= service.guarantee
  }

  if background_guarantee > unpromised { fail :guarantees_exceed_cores }
}

fn check_shape(services: [Service], current: [Service]) fails WrongShape {
  claim succeeds == have_same_shape(services, current)

  if services.size != current.size { fail :service_count }
  for number, service in services {
    if service.queues != current[number].queues { fail :queue_count(number) }
  }
}

// Brings each service down to its limit in `bounds`.
fn Allocator.shed_cores(edit self, bounds: [Bounds], on_grant: fn(Grant)) {
  proved require bounds.size == @services.size

  claim @has_shed(bounds, bounds.size, old self)

  @grants = proof_only([])
  proof nothing_lost(@cores)
  for service, each in bounds {
    invariant @has_shed(bounds, service, old self) and @is_within_bounds()

    while @cores.holdings[service].count > each.limit {
      invariant @has_shed(bounds, service, old self) and @is_within_bounds()

      grant = Grant { core: @cores.newest(service), from: :service(service), to: :idle }
      spec before = @cores
      @cores.free(grant.core)
      proof core_lost(@grants, grant, old @cores, before, @cores)
      announce(grant, on_grant, edit @grants)
    }
  }
}

fn Service.bounds(self, core_count: Size) -> Bounds {
  Bounds { guarantee: @guarantee, limit: @limit else core_count }
}

fn Service.can_use(self, core_count: Int) -> Bool {
  if @limit is some(limit) { core_count <= limit } else { true }
}
