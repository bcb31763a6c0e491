// A slow, plain allocator, written from README.md and NOTES.md. It looks at the queues' items and
// not their counters, searches every core for each choice, and calls none of the real code.
import corelend { Grant, Owner, Service, Terms }

data PlainCore { owner: Owner = :idle, since: Int = 0, last_service: Int? = none, left_at: Int = 0 }

pub type Plain {
  services: List<Service>,
  background_guarantee: Int,
  settling_looks: Size,
  cores: List<PlainCore>,
  last_grants: List<Int>,
  last_changes: List<Int>,
  past_looks: List<List<Grant>> = [],
  seen: Set<Int> = Set(),
  clock: Int = 0,
  pub demand: Int,
}

pub fn Plain.new(
  core_count: Size,
  services: [Service],
  background_guarantee: Int,
  settling_looks: Size,
) -> Plain {
  Plain {
    services,
    background_guarantee,
    settling_looks,
    cores: List.filled(core_count, PlainCore {}),
    last_grants: List.filled(services.size, 0),
    last_changes: List.filled(services.size, 0),
    demand: core_count,
  }
}

pub fn Plain.owners(self) -> List<Owner> { @cores.map(core => core.owner) }

// Takes the ids of all the items that each service has waiting.
pub fn Plain.congested(self, waiting: [List<Int>]) -> List<Int> {
  numbers(waiting.size).filter(service => waiting[service].any(item => @seen.has(item)))
}

// Whether one of the last `settling_looks` looks lent a service a core.
fn Plain.is_settling(self, service: Int) -> Bool {
  @past_looks.last_items(@settling_looks)
    .any(grants => grants.any(grant => grant.to == :service(service)))
}

pub fn Plain.floor(self) -> Int { min(@background_guarantee, @demand) }

pub fn Plain.floor_cores(self) -> List<Int> { copy @cores_of(:background).first_items(@floor()) }

pub fn Plain.look(edit self, waiting: [List<Int>]) -> List<Grant> {
  congested = @congested(waiting)
  owed = congested.filter(service => @extras(service) < 0)
  var grants = @serve(owed)
  while @cores_of(:background).size < @floor() {
    core = (@cores_of(:idle) + @cores_to_take(leaving: 0))[0]
    grants.push(Grant { core, from: @move(core, :background), to: :background })
  }

  grants += @serve(congested.filter(service => not owed.has(service) and not @is_settling(service)))
  for core in @cores_of(:idle) {
    if @cores_of(:background).size >= @demand { break }
    grants.push(Grant { core, from: @move(core, :background), to: :background })
  }

  @seen = Set.of(waiting.flat_map(items => items))
  @past_looks.push(grants)
  grants
}

fn Plain.serve(edit self, askers: [Int]) -> List<Grant> {
  var grants = List<Grant>()
  for service in askers.sorted_by(each => (@extras(each), @last_grants[each])) {
    if @services[service].limit == @cores_of(:service(service)).size { continue }
    floor_cores = @floor_cores()
    spare = @cores_of(:idle) + @cores_of(:background).filter(core => not floor_cores.has(core))
    warm = spare
      .filter(core => @cores[core].last_service == service)
      .sorted_by(core => -@cores[core].left_at)

    choices = warm + spare + @cores_to_take(leaving: @extras(service) + 1)
    core = choices.first() else continue
    from = @move(core, :service(service))
    grants.push(Grant { core, from, to: :service(service), is_warm: warm.has(core) })
    @last_grants[service] = @clock
  }

  grants
}

pub fn Plain.set_terms(edit self, terms: Terms) -> List<Grant> {
  (@services, @background_guarantee) = (terms.services, terms.background_guarantee)
  var grants = List<Grant>()
  for number, service in terms.services {
    limit = service.limit else continue
    held = @cores_of(:service(number))
    for core in held.last_items(max(held.size - limit, 0)).reversed() {
      grants.push(Grant { core, from: @move(core, :idle), to: :idle })
    }
  }

  grants
}

// Returns the core's last owner.
pub fn Plain.move(edit self, number: Int, to: Owner) -> Owner {
  edit core = @cores[number]
  for owner in [core.owner, to] {
    @clock += 1
    if owner is :service(service) { @last_changes[service] = @clock }
  }

  if core.owner is :service(_) { core.left_at = @clock }
  if to is :service(service) { core.last_service = service }
  core.since = @clock
  replace(edit core.owner, to)
}

// `leaving` is the fewest extras that a donor may be left with.
fn Plain.cores_to_take(self, leaving: Int) -> List<Int> {
  numbers(@services.size)
    .filter(donor => @extras(donor) >= 1 and @extras(donor) - 1 >= leaving)
    .sorted_by(
      donor => (-@extras(donor), @cores_of(:service(donor)).size == 1, @last_changes[donor])
    )
    .flat_map(donor => @cores_of(:service(donor)).reversed())
}

fn Plain.extras(self, service: Int) -> Int {
  @cores_of(:service(service)).size - @services[service].guarantee
}

// The oldest comes first.
fn Plain.cores_of(self, owner: Owner) -> List<Int> {
  numbers(@cores.size)
    .filter(core => @cores[core].owner == owner)
    .sorted_by(core => @cores[core].since)
}

fn numbers(count: Size) -> List<Int> { List.filled_by(count, number => number) }
