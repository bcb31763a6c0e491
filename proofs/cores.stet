// What becomes of background work's order, and of the floor's marks, when a core changes hands.
part of cores

proof fn core_leaves(before: Cores, core: Size, owners: [Owner], places: [Place], flags: [Bool]) {
  spec cores = without_core(before.background, core)
  spec count = before.floor_count - Int(before.is_in_floor.get(core) == true)

  require core < before.owners.size == owners.size and owners.size <= places.size
  require owners[core] != :background and owners == before.owners.with_item_at(core, owners[core])
  require every other in 0..owners.size {
    other == core or places[other] == before.pool.places[other]
  }

  require flags == before.is_in_floor.with_item_at(core, false)

  claim cores.size == before.background.size - Int(before.owners[core] == :background)
  claim before.owners[core] == :background or cores == before.background
  claim lists_background(cores, owners, places)
  claim flags_front(flags, cores, count) and 0 <= count <= cores.size
  claim before.is_in_floor[core] == before.marked_floor().has(core)
  claim count == 0
    or cores[count - 1]
      == before.background[count - Int(not before.is_in_floor[core] or core == before.floor_end)]
}

// The core before the floor's newest is the next newest.
proof fn floor_end_leaves(cores: Cores, core: Size) {
  claim if cores.floor_count > 1 and core == cores.floor_end {
    cores.pool.before(core) == cores.background[cores.floor_count - 2]
  }
}
