test "a core stays warm through background work, until another service gets it" {
  var cores = Cores.new(3, 2)
  for core in [0, 1] { cores.lend(core, 0) }
  expect cores.best_spare(0) == (2, false)
  for core in [1, 0] { cores.free(core) }
  for core in [2, 1, 0] { expect cores.lend_to_background() == core }
  expect cores.best_spare(0) == (0, true)
  cores.lend(0, 1)
  expect cores.best_spare(0) == (1, true) and cores.best_spare(1) == (2, false)
}

test "the best spare core may have been given up before a warm one that's in the floor" {
  var cores = Cores.new(4, 2)
  for core in 0..3 { cores.lend(core, 0) }
  for core in 0..3 { cores.free(core) }
  for _ in 0..4 { _ = cores.lend_to_background() }
  for core in [3, 1, 0] { cores.free(core) }
  expect cores.best_spare(0) == (2, true)
  cores.mark_floor(1)
  expect cores.best_spare(0) == (1, true) and cores.best_spare(1) == (3, false)
}

type Core = Int where 0 <= it < 4
type Choice = Int where 0 <= it < 4

const all_owners: List<Owner> = [:idle, :background, :service(0), :service(1)]

fn make_newest(edit by_age: List<Size>, core: Size) {
  by_age.retain(other => other != core)
  by_age.push(core)
}

test "the counts and lists agree with who owns each core" (moves: List<(Core, Choice)>) {
  var cores = Cores.new(4, 2), by_age: List<Size> = [0, 1, 2, 3]
  for (picked, choice) in moves {
    if cores.owners[picked] != :idle {
      cores.free(picked)
      make_newest(edit by_age, picked)
    }

    if all_owners[choice] is :service(service) {
      cores.lend(picked, service)
      expect cores.newest(service) == picked and cores.owners[picked] == :service(service)
    } else if all_owners[choice] is :background {
      oldest_idle = by_age.filter(core => cores.owners[core] == :idle)[0]
      expect cores.lend_to_background() == oldest_idle and cores.owners[oldest_idle] == :background
      make_newest(edit by_age, oldest_idle)
    }

    for owner in all_owners {
      expect cores.count(owner) == cores.owners.count(each => each == owner)
    }

    spare = all_owners[..2].flat_map(owner => by_age.filter(core => cores.owners[core] == owner))
    for service in 0..2 {
      if spare.is_empty() { break }
      (best, is_warm) = cores.best_spare(service)
      expect if is_warm { spare.has(best) } else { best == spare[0] }
    }
  }
}

test "a search that found only the floor's cores doesn't hide one that has left the floor" {
  var cores = Cores.new(4, 1)
  for core in 0..3 { cores.lend(core, 0) }
  for core in 0..3 { cores.free(core) }
  for _ in 0..4 { _ = cores.lend_to_background() }
  cores.free(3)
  cores.mark_floor(3)
  for _ in 0..2 { expect cores.best_spare(0) == (3, false) }
  if each(false, true) {
    cores.free(0)
    expect cores.best_spare(0) == (0, true)
  } else {
    cores.mark_floor(2)
    expect cores.best_spare(0) == (2, true)
  }
}
