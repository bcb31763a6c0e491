// What becomes of background work's order, and of the reserved cores, when a core changes hands.
part of cores

proof fn core_leaves(before: Cores, core: Size, owners: [Owner], places: [Place], flags: [Bool]) {
  spec cores = without_core(before.background, core)
  spec count = before.reserved_count - Int(before.is_reserved.get(core) == true)

  require core < before.owners.size == owners.size and owners.size <= places.size
  require owners[core] != :background and owners == before.owners.with_item_at(core, owners[core])
  require every other in 0..owners.size {
    other == core or places[other] == before.spare.places[other]
  }

  require flags == before.is_reserved.with_item_at(core, false)

  claim cores.size == before.background.size - Int(before.owners[core] == :background)
  claim before.owners[core] == :background or cores == before.background
  claim lists_background(cores, owners, places)
  claim flags_front(flags, cores, count) and 0 <= count <= cores.size
  claim before.is_reserved[core] == before.reserved().has(core)
  claim count == 0
    or cores[count - 1]
      == before.background[
        count - Int(not before.is_reserved[core] or core == before.newest_reserved)
      ]
}

// The core before the newest reserved one is the next newest.
proof fn newest_reserved_leaves(cores: Cores, core: Size) {
  claim if cores.reserved_count > 1 and core == cores.newest_reserved {
    cores.spare.before(core) == cores.background[cores.reserved_count - 2]
  }
}
