import random

fn Timers.due(self, core: Size) -> Due { @blocks[core >> 6].dues[core & 63] }

fn random_due(edit rng: random.Rng, now: Int) -> Int {
  if rng.below(4) == 0 { unset } else { now + rng.below(1 << rng.below(12)) }
}

fn compare_with_a_search(seed: Int, core_count: Size, steps: Size) {
  var rng = random.new(seed), timers = Timers.new(core_count), now = 0
  var model = List.filled(core_count, unset)
  for _ in 0..steps {
    for _ in 0..rng.below(4) {
      core = rng.below(core_count)
      model[core] = random_due(edit rng, now)
      timers.set(core, model[core])
    }

    now += rng.below(1 << rng.below(12))
    timers.run(now, (core, due) => {
      expect due <= now and due == model.min() and core == model.find(due)
      model[core] = random_due(edit rng, due)
      model[core]
    })

    expect model.all(due => due > now)
  }

  for core, due in model { expect timers.due(core) == due }
}

type Count = Int where 1 <= it <= 200

test "timers go off in the order that a search finds them" (seed: Int, count: Count) {
  compare_with_a_search(seed, count, 30)
}

test "the timers of thousands of cores go off in the order that a search finds them" {
  compare_with_a_search(each(1, 2, 3), 9000, 100)
}

test "time passes with no cores" {
  var timers = Timers.new(0), count = 0
  timers.run(1 << 60, (_, _) => {
    count += 1
    unset
  })

  expect count == 0
}
